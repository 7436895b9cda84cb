// Shows that repeating one period's keys gives the same keyboard as walking from the root.

part of scales

// The same place, some periods higher.
spec fn raised(mode: Mode, place: Place, periods: Int) -> Place {
  Place { degree: periods * mode.scale.size + place.degree, is_black: place.is_black }
}

// The notes are those of the keys from the root up to the next root, which is left out.
spec fn is_cycle(mode: Mode, layout: Layout, flats: [Int], cycle: [Note]) -> Bool {
  cycle.size >= 2
    and key_place(mode, layout, 0, cycle.size) == Place { degree: mode.scale.size, is_black: false }
    and every i in 0..cycle.size {
      is_note_at(mode, flats, key_place(mode, layout, 0, i), cycle[i])
        and 0 <= key_place(mode, layout, 0, i).degree < mode.scale.size
    }
}

// Each key has the note and the pitch that walking from the root key reaches.
spec fn are_keys(
  mode: Mode,
  layout: Layout,
  flats: [Int],
  period_number: Int,
  root_key: Int,
  notes: [Note],
  pitches: [Int],
) -> Bool {
  notes.size == key_count and pitches.size == key_count and every key in 0..key_count {
    place = key_place(mode, layout, period_number, key - root_key)
    is_note_at(mode, flats, place, notes[key]) and pitches[key] == pitch_at(mode, flats, place)
  }
}

// The heights are those of the keys from the root up to the next root, which is left out.
spec fn are_heights(mode: Mode, layout: Layout, flats: [Int], heights: [Int]) -> Bool {
  heights.size >= 2
    and heights[0] == 0
    and key_place(mode, layout, 0, heights.size) == key_place(mode, layout, 1, 0)
    and every i, height in heights {
      height == pitch_at(mode, flats, key_place(mode, layout, 0, i))
        and 0 <= height < mode.scale.stack.period
    }
}

proof fn first_period(mode: Mode, degree: Int) {
  require 0 <= degree <= mode.scale.size
  claim pitch_of_degree(mode, degree) == mode.height(degree)

  notes_fill_a_period(mode.scale, mode.notes)
}

proof fn degrees_repeat(mode: Mode, degree: Int, periods: Int) {
  spec size = mode.scale.size
  claim (periods * size + degree).floor_mod(size) == degree.floor_mod(size)
  claim pitch_of_degree(mode, periods * size + degree)
    == periods * mode.scale.stack.period + pitch_of_degree(mode, degree)

  degree_divides(size, periods + degree.floor_div(size), degree.floor_mod(size))
}

proof fn black_keys_repeat(mode: Mode, layout: Layout, degree: Int, periods: Int) {
  claim has_black_key(mode, layout, periods * mode.scale.size + degree)
    == has_black_key(mode, layout, degree)

  degrees_repeat(mode, degree, periods)
  degrees_repeat(mode, degree + 1, periods)
}

proof fn pitches_repeat(mode: Mode, flats: [Int], place: Place, periods: Int) {
  claim plays_flat(mode, flats, raised(mode, place, periods)) == plays_flat(mode, flats, place)
  claim pitch_at(mode, flats, raised(mode, place, periods))
    == periods * mode.scale.stack.period + pitch_at(mode, flats, place)

  degrees_repeat(mode, place.degree, periods)
  degrees_repeat(mode, place.degree + 1, periods)
}

// A step down undoes a step up, so the rule for going up also holds below the root.
proof fn next_place(mode: Mode, layout: Layout, period: Int, keys: Int) {
  spec below = key_place(mode, layout, period, keys)
  spec above = key_place(mode, layout, period, keys + 1)
  claim above.is_black == (not below.is_black and has_black_key(mode, layout, below.degree))
  claim above.degree == if above.is_black { below.degree } else { below.degree + 1 }
}

// The keys around any root are laid out as those around the root of period 0 are.
proof fn walks_agree(mode: Mode, layout: Layout, period: Int, start: Int, reached: Int, keys: Int) {
  require key_place(mode, layout, period, start) == key_place(mode, layout, reached, 0)
  decreases magnitude(keys)
  claim key_place(mode, layout, period, start + keys)
    == raised(mode, key_place(mode, layout, 0, keys), reached)

  if keys != 0 {
    lower = if keys > 0 { keys - 1 } else { keys }
    walks_agree(mode, layout, period, start, reached, if keys > 0 { keys - 1 } else { keys + 1 })
    black_keys_repeat(mode, layout, key_place(mode, layout, 0, lower).degree, reached)
  }
}

proof fn roots_repeat(mode: Mode, layout: Layout, size: Int, period: Int, periods: Int) {
  require key_place(mode, layout, 0, size) == Place { degree: mode.scale.size, is_black: false }
  decreases magnitude(periods)
  claim key_place(mode, layout, period, periods * size)
    == key_place(mode, layout, period + periods, 0)

  if periods > 0 {
    roots_repeat(mode, layout, size, period, periods - 1)
    walks_agree(mode, layout, period, (periods - 1) * size, period + periods - 1, size)
  } else if periods < 0 {
    roots_repeat(mode, layout, size, period, periods + 1)
    walks_agree(mode, layout, 0, size, 1, -size)
    walks_agree(mode, layout, period, (periods + 1) * size, period + periods + 1, -size)
  }
}

proof fn places_repeat(mode: Mode, layout: Layout, size: Int, period: Int, keys: Int) {
  require size > 0
  require key_place(mode, layout, 0, size) == Place { degree: mode.scale.size, is_black: false }
  claim key_place(mode, layout, period, keys)
    == raised(mode, key_place(mode, layout, 0, keys.floor_mod(size)), period + keys.floor_div(size))

  periods = keys.floor_div(size)
  roots_repeat(mode, layout, size, period, periods)
  walks_agree(mode, layout, period, periods * size, period + periods, keys.floor_mod(size))
}

// A chroma is less than a large step, so a black key is strictly inside its step.
proof fn key_is_in_its_step(mode: Mode, layout: Layout, flats: [Int], place: Place) {
  require not place.is_black or has_black_key(mode, layout, place.degree)
  claim pitch_of_degree(mode, place.degree) + Int(place.is_black) <= pitch_at(mode, flats, place)
  claim pitch_at(mode, flats, place) < pitch_of_degree(mode, place.degree + 1)

  degrees_rise(mode, place.degree, place.degree + 1)
}

proof fn keys_rise(mode: Mode, layout: Layout, flats: [Int], period: Int, low: Int, high: Int) {
  require low < high
  decreases high - low
  claim pitch_at(mode, flats, key_place(mode, layout, period, low))
    < pitch_at(mode, flats, key_place(mode, layout, period, high))

  if low + 1 < high { keys_rise(mode, layout, flats, period, low + 1, high) }
  key_is_in_its_step(mode, layout, flats, key_place(mode, layout, period, low))
}

proof fn cycle_fills_a_period(mode: Mode, layout: Layout, flats: [Int], cycle: [Note]) {
  require is_cycle(mode, layout, flats, cycle)
  claim pitch_of(mode, cycle[0]) == 0
  claim every i in 0..cycle.size {
    pitch_of(mode, cycle[i]) == pitch_at(mode, flats, key_place(mode, layout, 0, i))
      and 0 <= pitch_of(mode, cycle[i]) < mode.scale.stack.period
  } by {
    if i > 0 { keys_rise(mode, layout, flats, 0, 0, i) }
    keys_rise(mode, layout, flats, 0, i, cycle.size)
  }

  first_period(mode, mode.scale.size)
}

// A degree is no further from 0 than a pitch in its step is.
proof fn place_fits(mode: Mode, degree: Int, pitch: Int) {
  require fits_in_int(pitch)
  require pitch_of_degree(mode, degree) <= pitch < pitch_of_degree(mode, degree + 1)
  claim fits_in_int(degree) and fits_in_int(degree + 1)

  (periods, within) = (degree.floor_div(mode.scale.size), degree.floor_mod(mode.scale.size))
  first_period(mode, within)
  degrees_repeat(mode, within + 1, periods)
  degree_fits(mode, periods, within, pitch - periods * mode.scale.stack.period)
}

// What the keyboard's loop needs to know of one key.
proof fn key_from_cycle(
  mode: Mode,
  layout: Layout,
  flats: [Int],
  cycle: [Note],
  period: Int,
  keys: Int,
) {
  require is_cycle(mode, layout, flats, cycle)

  spec place = key_place(mode, layout, period, keys)
  spec periods = period + keys.floor_div(cycle.size)
  spec first = cycle[keys.floor_mod(cycle.size)]
  spec degree = periods * mode.scale.size + first.degree
  claim pitch_at(mode, flats, place) == periods * mode.scale.stack.period + pitch_of(mode, first)
  claim if fits_in_int(pitch_at(mode, flats, place)) {
    fits_in_int(degree) and is_note_at(mode, flats, place, Note { ..first, degree })
  }

  places_repeat(mode, layout, cycle.size, period, keys)
  pitches_repeat(mode, flats, key_place(mode, layout, 0, keys.floor_mod(cycle.size)), periods)
  key_is_in_its_step(mode, layout, flats, place)
  if fits_in_int(pitch_at(mode, flats, place)) {
    place_fits(mode, place.degree, pitch_at(mode, flats, place))
  }
}

// Walking up the keys passes over no degree.
proof fn degree_has_a_key(
  mode: Mode,
  layout: Layout,
  flats: [Int],
  period: Int,
  root_key: Int,
  notes: [Note],
  last: Int,
  degree: Int,
) {
  require 0 <= last < notes.size, fits_in_int(degree)
  require every key in 0..notes.size {
    is_note_at(mode, flats, key_place(mode, layout, period, key - root_key), notes[key])
  }

  require pitch_of(mode, notes[0]) <= pitch_of_degree(mode, degree) <= pitch_of(mode, notes[last])
  decreases last
  claim notes.has(Note { degree })

  place = key_place(mode, layout, period, last - root_key)
  key_is_in_its_step(mode, layout, flats, place)
  if degree > place.degree {
    degrees_rise(mode, place.degree + 1, degree)
  } else if degree < place.degree or place.is_black {
    // It isn't the last key's note, so it's no higher than the key before.
    degrees_rise(mode, degree, place.degree)
    below = key_place(mode, layout, period, last - 1 - root_key)
    degrees_rise(mode, degree, below.degree)
    degree_has_a_key(mode, layout, flats, period, root_key, notes, last - 1, degree)
  }
}

// What a Keyboard claims of its notes and pitches.
proof fn keys_are_in_order(
  mode: Mode,
  layout: Layout,
  flats: [Int],
  period_number: Int,
  root_key: Int,
  notes: [Note],
  pitches: [Int],
) {
  require are_keys(mode, layout, flats, period_number, root_key, notes, pitches)
  claim every key in 0..key_count { pitches[key] == pitch_of(mode, notes[key]) }
  claim every high in 0..key_count {
    every low in 0..high { pitches[low] < pitches[high] }
  } by {
    keys_rise(mode, layout, flats, period_number, low - root_key, high - root_key)
  }

  claim every degree in Int.min_value()..=Int.max_value() {
    if pitches[0] <= pitch_of_degree(mode, degree) <= pitches[key_count - 1] {
      notes.has(Note { degree })
    }
  } by {
    degree_has_a_key(mode, layout, flats, period_number, root_key, notes, key_count - 1, degree)
  }
}

// How far the rounded cents of a height are from the exact ones, in millionths times the divisions.
spec fn rounding_of(stack: Stack, height: Int) -> Int {
  millionths_in(stack, height) * stack.divisions - height * 1200 * 1_000_000
}

// A key has the rounding of its own line, and that of the period once for each period on the way.
proof fn scala_height_is_rounded(keyboard: Keyboard, key: MidiKey) {
  spec stack = keyboard.mode.scale.stack
  spec keys = key - keyboard.root_key
  spec size = keyboard.heights.size
  claim scala_height(scala_degrees(keyboard), keyboard.root_key, key) * stack.divisions
      - (keyboard.pitches[key] - keyboard.pitches[keyboard.root_key]) * 1200 * 1_000_000
    == keys.floor_div(size) * rounding_of(stack, stack.period)
      + rounding_of(stack, keyboard.heights[keys.floor_mod(size)])
}

// A period has at least two keys, so two keys are at most 64 periods apart.
proof fn rounding_adds_up(stack: Stack, size: Int, keys: Int, other: Int) {
  require size >= 2, magnitude(keys - other) <= 127

  spec periods = keys.floor_div(size) - other.floor_div(size)
  claim magnitude(periods * rounding_of(stack, stack.period)) <= 32 * stack.divisions

  prove magnitude(periods) <= 64
}
