import scales { Keyboard, Layout, NoSuchKey, Notation, Note, Stack }
import ./model
import ./samples { as_note, major, model_pitches, nine_in_a_twelfth, small_modes }

fn names(keyboard: Keyboard, root: Str, keys: [Int]) -> Text {
  notation = Notation.lettered(keyboard.mode, root)
  keys.map(key => notation.write(keyboard.note(key))).join(" ")
}

test "in the plain layout, each key plays the next degree" {
  keyboard = Keyboard(major(12, 7))
  expect names(keyboard, "C", [59, 60, 61, 67, 69]) == "B3 C4 D4 C5 E5"
  expect keyboard.keys_per_period() == 7
}

test "the root may be on any key and in any period, which needn't be an octave" {
  keyboard = Keyboard(nine_in_a_twelfth(), root_key: 48, root_period: 0)
  expect names(keyboard, "A", [47, 49, 57]) == "I-1 B0 A1"
  expect keyboard.pitch(57) == 65
}

test "major in 12 divisions with black keys is a piano" {
  piano = Keyboard(major(12, 7), :black_keys)
  keys = [0, 60, 61, 69, 127]
  expect names(piano, "C", keys) == "C-1 C4 C#4 A4 G9"
  expect keys.map(key => piano.pitch(key)) == [-12, 48, 49, 57, 115]
  expect piano.keys_per_period() == 12
}

test "a listed degree's flat takes the place of a sharp, whatever the list's order and repeats" {
  flats: List<Int> = each([2, 6], [6, 2, 6])
  keyboard = Keyboard(major(31, 18), :black_keys, flats)
  expect names(keyboard, "C", List.filled_by(13, i => 60 + i))
    == "C4 C#4 D4 Eb4 E4 F4 F#4 G4 G#4 A4 Bb4 B4 C5"
}

test "the root's flat is the last key of the period before" {
  mode = Stack(19, 11).scale(7).modes()[2]
  expect mode.pattern() == "LLsLLsL"

  flat = Keyboard(mode, :black_keys, flats: [0], root_key: 67)
  expect names(flat, "G", [65, 66, 67, 68, 69, 78]) == "F3 Gb4 G4 G#4 A4 Gb5"
  expect [65, 66, 67, 68, 69].map(key => flat.pitch(key)) == [73, 75, 76, 77, 79]

  sharp = Keyboard(mode, :black_keys, root_key: 67)
  expect names(sharp, "G", [66]) == "F#3" and sharp.pitch(66) == 74
}

test "every small mode has the model's keys, with no flats, some or all" {
  (root_key, root_period) = each((60, 4), (0, -1), (127, 0))
  for mode in small_modes(11) {
    (pitches, period) = (model_pitches(mode), mode.scale.stack.period)
    all = model.above_large_steps(pitches, period)
    choices: List<(Layout, List<Int>)> = [
      (:plain, []),
      (:black_keys, []),
      (:black_keys, all.filter(degree => degree % 2 == 0)),
      (:black_keys, all),
    ]

    for (layout, flats) in choices {
      keyboard = Keyboard(mode, layout, flats, root_key, root_period)
      is_black = layout == :black_keys
      for key, expected in model.keys(pitches, period, is_black, flats, root_key, root_period) {
        expect keyboard.note(key) == as_note(expected.spelling)
        expect keyboard.pitch(key) == expected.pitch
      }

      expect keyboard.keys_per_period() == pitches.size + if is_black { all.size } else { 0 }
    }
  }
}

test "a flat is refused if its degree is out of range or has no black key just below it" {
  mode = major(12, 7)
  expect Keyboard(mode, :black_keys, flats: [3]) fails :no_black_key_below(3)
  expect Keyboard(mode, :black_keys, flats: [2, 0]) fails :no_black_key_below(0)
  expect Keyboard(mode, :plain, flats: [2]) fails :no_black_key_below(2)
  for degree in [Int.min_value(), -1, 7, 8, Int.max_value()] {
    expect Keyboard(mode, :black_keys, flats: [degree]) fails e and e == :no_such_degree(degree)
  }
}

test "a key outside 0 to 127 is refused" {
  key = each(Int.min_value(), -1, 128, Int.max_value())
  keyboard = Keyboard(major(12, 7))
  expect Keyboard(major(12, 7), root_key: key) fails e and e == :bad_root_key(key)
  expect keyboard.note(key) fails e and e == NoSuchKey { key }
  expect keyboard.pitch(key) fails e and e == NoSuchKey { key }
}

test "a keyboard is refused if its pitches are far beyond an Int" {
  period = each(1_000_000_000_000_000_000, Int.max_value(), Int.min_value())
  expect Keyboard(major(12, 7), root_period: period) fails :pitch_out_of_range(0)
}

test "a keyboard may reach either end of Int, and go no further" {
  // Its pitches are 0, 1 and 3 in each period of 4.
  mode = Stack(4, 1).scale(3).mode_on(1) else panic("1 is a note")
  (lowest, highest) = (Int.min_value() / 4, Int.max_value() / 4)

  low = Keyboard(mode, root_key: 0, root_period: lowest)
  expect low.pitch(0) == Int.min_value() and low.note(0) == Note { degree: 3 * lowest }
  expect Keyboard(mode, root_key: 1, root_period: lowest) fails :pitch_out_of_range(0)

  high = Keyboard(mode, root_key: 125, root_period: highest)
  expect high.pitch(127) == Int.max_value() and high.note(127) == Note { degree: 3 * highest + 2 }
  expect Keyboard(mode, root_key: 124, root_period: highest) fails :pitch_out_of_range(127)
}

test "a black key's pitch may fit in an Int though that of the degree that names it doesn't" {
  // Its pitches are 0, 1 and 2 in each period of 4, and its black key has 3.
  top = Stack(4, 1).scale(3).mode_on(0) else panic("0 is always a note")
  high = Keyboard(top, :black_keys, flats: [0], root_key: 124, root_period: Int.max_value() / 4)
  expect high.pitch(127) == Int.max_value()
  expect high.note(127) == Note { degree: 3 << 61, accidental: :flat }

  // Its pitches are 0 and 2 in each period of 3, and the lowest Int is 1 above a root.
  bottom = Stack(3, 2).scale(2).modes()[0]
  period = Int.min_value().floor_div(3)
  low = Keyboard(bottom, :black_keys, root_key: 2, root_period: period + 1)
  expect low.pitch(0) == Int.min_value()
  expect low.note(0) == Note { degree: 2 * period, accidental: :sharp }
}
