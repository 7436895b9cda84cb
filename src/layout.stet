// Works out which note is on each key, by repeating one period's keys up and down from the root.

part of scales

// In the plain layout, each key plays the next degree. With black keys, every large step also has
// one key inside it, as on a piano.
pub type Layout = plain | black_keys

// The heights above the root of one period's keys, and the notes and pitches of keys 0 to 127.
data Keys { heights: List<Int>, notes: List<Note>, pitches: List<Int> }

// Refuses the first listed degree that has no flat to play.
fn Mode.check_flats(self, layout: Layout, flats: [Int]) fails BadKeyboard {
  claim succeeds == every degree in flats { can_be_flat(self, layout, degree) }

  for degree in flats {
    if not (0 <= degree < @scale.size) { fail :no_such_degree(degree) }
    below = (degree - 1).floor_mod(@scale.size)
    if not @has_black_key_above(below, layout) { fail :no_black_key_below(degree) }
  }
}

// The number of the period whose root is on the root key.
fn Stack.period_number(self, given: Int?) -> i128 {
  if given is some(number) { i128(number) } else { @default_root_period() }
}

// The period whose root is nearest to four octaves above pitch 0, or the lower of two that tie. Its
// number may not fit in an Int.
fn Stack.default_root_period(self) -> i128 {
  claim is_nearest_root(self, 4 * @divisions, result * @period)

  (4 * i128(@divisions) + (@period - 1) / 2) / @period
}

// Puts the root of this period on the root key, and refuses a key whose pitch is out of range.
fn Mode.lay_out(self, layout: Layout, flats: [Int], root_key: MidiKey, period_number: i128) -> Keys
    fails BadKeyboard {
  // So the sums below fit in an i128.
  proved require magnitude(period_number * @scale.stack.period) <= 1 << 126
  claim succeeds == every key in 0..key_count {
    fits_in_int(pitch_at(self, flats, key_place(self, layout, period_number, key - root_key)))
  }

  claim if succeeds {
    are_keys(self, layout, flats, period_number, root_key, result.notes, result.pitches)
      and are_heights(self, layout, flats, result.heights)
  }

  claim if succeeds {
    every key in 0..key_count {
      result.pitches[key]
        == (period_number + (key - root_key).floor_div(result.heights.size)) * @scale.stack.period
          + result.heights[(key - root_key).floor_mod(result.heights.size)]
    }
  }

  cycle = @key_cycle(layout, flats)
  proof cycle_fills_a_period(self, layout, flats, cycle)
  heights = cycle.map(note => Int(@wide_pitch(note)))

  var notes = List<Note>(), pitches = List<Int>()
  for key in 0..key_count {
    invariant notes.size == key and pitches.size == key
    invariant every done in 0..key {
      is_note_at(self, flats, key_place(self, layout, period_number, done - root_key), notes[done])
    }

    invariant every done in 0..key {
      pitches[done]
        == pitch_at(self, flats, key_place(self, layout, period_number, done - root_key))
    }

    invariant every done in 0..key {
      pitches[done]
        == (period_number + (done - root_key).floor_div(cycle.size)) * @scale.stack.period
          + heights[(done - root_key).floor_mod(cycle.size)]
    }

    proof key_from_cycle(self, layout, flats, cycle, period_number, key - root_key)
    periods = period_number + (key - root_key).floor_div(cycle.size)
    within = (key - root_key).floor_mod(cycle.size)
    pitch =
      Int.of(periods * @scale.stack.period + heights[within]) else fail :pitch_out_of_range(key)
    degree = Int(periods * @scale.size + cycle[within].degree)
    notes.push(Note { ..cycle[within], degree })
    pitches.push(pitch)
  }

  Keys { heights, notes, pitches }
}

// Returns the notes of one period's keys, from the root up. The last may be the next root's flat.
fn Mode.key_cycle(self, layout: Layout, flats: [Int]) -> List<Note> {
  claim is_cycle(self, layout, flats, result)

  listed = Set.of(flats)
  var cycle = List<Note>()
  for degree in 0..@scale.size {
    invariant key_place(self, layout, 0, cycle.size) == Place { degree, is_black: false }
    invariant every i in 0..cycle.size {
      is_note_at(self, flats, key_place(self, layout, 0, i), cycle[i])
        and 0 <= key_place(self, layout, 0, i).degree < degree
    }

    proof next_place(self, layout, 0, cycle.size)
    cycle.push(Note { degree })
    if not @has_black_key_above(degree, layout) { continue }
    if listed.has((degree + 1) % @scale.size) {
      cycle.push(Note { degree: degree + 1, accidental: :flat })
    } else {
      cycle.push(Note { degree, accidental: :sharp })
    }
  }

  cycle
}

fn Mode.has_black_key_above(self, degree: Int, layout: Layout) -> Bool {
  require 0 <= degree < @scale.size
  claim result == has_black_key(self, layout, degree)

  proof first_period(self, degree)
  layout == :black_keys and @height(degree + 1) - @height(degree) == @scale.large_step
}
