// Carries facts about one period of a mode over to all of its periods.

part of scales

proof fn degree_splits(mode: Mode, periods: Int, within: Int) {
  require 0 <= within <= mode.scale.size

  spec degree = periods * mode.scale.size + within
  claim if Int.min_value() <= degree <= Int.max_value() {
    mode.degree_pitch(degree) == periods * mode.scale.stack.period + mode.height(within)
  }
}

proof fn no_note_inside_a_step(mode: Mode, degree: Int, height: Int) {
  require 0 <= degree < mode.scale.size, mode.height(degree) <= height < mode.height(degree + 1)
  claim is_note(mode.scale, (mode.root() + height) % mode.scale.stack.period)
    == (height == mode.height(degree))

  period = mode.scale.stack.period
  sum = mode.root() + height
  pitch = if sum < period { sum } else { sum - period }
  prove sum % period == pitch
}

proof fn listed_exactly_when_a_note(mode: Mode, pitch: Int) {
  require 0 <= pitch < mode.scale.stack.period
  claim mode.pitches().has(pitch) == has_pitch(mode, pitch)

  period = mode.scale.stack.period
  notes_fill_a_period(mode.scale, mode.notes)

  sum = mode.root() + pitch
  prove sum % period == if sum < period { sum } else { sum - period }
  if mode.notes.find(sum % period) is some(at) {
    degree = if at >= mode.start { at - mode.start } else { at - mode.start + mode.scale.size }
    prove mode.pitches()[degree] == pitch
  }
}

// Each step is at least one division.
proof fn heights_rise(mode: Mode, low: Int, high: Int) {
  require 0 <= low <= high <= mode.scale.size
  decreases high - low
  claim mode.height(high) - mode.height(low) >= high - low

  if low < high { heights_rise(mode, low + 1, high) }
}

// A degree is nearer to 0 than its pitch is, so it and the next one fit in an Int.
proof fn degree_fits(mode: Mode, periods: Int, within: Int, height: Int) {
  require 0 <= within < mode.scale.size, mode.height(within) <= height < mode.height(within + 1)
  require Int.min_value() <= periods * mode.scale.stack.period + height <= Int.max_value()
  claim Int.min_value() <= periods * mode.scale.size + within < Int.max_value()

  // On either side of the step, there are at least as many divisions as degrees.
  heights_rise(mode, 0, within)
  heights_rise(mode, within + 1, mode.scale.size)
}

proof fn degree_is_a_note(mode: Mode, degree: Int) {
  require Int.min_value() <= degree <= Int.max_value()
  claim has_pitch(mode, mode.degree_pitch(degree))

  period = mode.scale.stack.period
  within = degree.floor_mod(mode.scale.size)
  remainder_is_unique(
    mode.degree_pitch(degree),
    period,
    degree.floor_div(mode.scale.size),
    mode.height(within),
  )
}

proof fn remainder_is_unique(pitch: Int, period: Int, periods: Int, height: Int) {
  require 0 <= height < period, pitch == periods * period + height
  claim (pitch % period + period) % period == height
}

proof fn degrees_rise(mode: Mode, low: Int, high: Int) {
  require low <= high
  claim pitch_of_degree(mode, low) + Int(low < high) <= pitch_of_degree(mode, high)

  size = mode.scale.size
  if low.floor_div(size) == high.floor_div(size) {
    heights_rise(mode, low.floor_mod(size), high.floor_mod(size))
  } else {
    heights_rise(mode, low.floor_mod(size), size)
    heights_rise(mode, 0, high.floor_mod(size))
  }
}

proof fn spelling_is_from_a_neighbor(mode: Mode, pitch: Int, below: Int, note: Note) {
  require pitch_of_degree(mode, below) <= pitch < pitch_of_degree(mode, below + 1)
  require is_spelling(mode, pitch, note)
  claim note.degree == below or note.degree == below + 1

  if note.degree < below {
    degrees_rise(mode, note.degree, below)
    degrees_rise(mode, note.degree + 1, below)
  } else if note.degree > below + 1 {
    degrees_rise(mode, below + 1, note.degree)
    degrees_rise(mode, below + 1, note.degree - 1)
  }
}
