import scales { Keyboard, NoSuchKey, Notation, Note, Stack }
import ./model
import ./samples { as_note, major, model_pitches, nine_in_a_twelfth, small_modes }

fn names(keyboard: Keyboard, root: Str, keys: [Int]) -> Text {
  notation = Notation.lettered(keyboard.mode, root)
  keys.map(key => notation.write(keyboard.note(key))).join(" ")
}

test "in the plain layout, each key plays the next degree" {
  keyboard = Keyboard(major(12, 7))
  expect names(keyboard, "C", [59, 60, 61, 67, 69]) == "B3 C4 D4 C5 E5"
  expect keyboard.keys_per_period() == 7
}

test "the root may be on any key and in any period, which needn't be an octave" {
  keyboard = Keyboard(nine_in_a_twelfth(), root_key: 48, root_period: 0)
  expect names(keyboard, "A", [47, 49, 57]) == "I-1 B0 A1"
  expect keyboard.pitch(57) == 65
}

test "every small mode has the model's keys" {
  (root_key, root_period) = each((60, 4), (0, -1), (127, 0))
  for mode in small_modes(11) {
    keyboard = Keyboard(mode, root_key: root_key, root_period: root_period)
    period = mode.scale.stack.period
    for key, expected in model.keys(model_pitches(mode), period, root_key, root_period) {
      expect keyboard.note(key) == as_note(expected.spelling)
      expect keyboard.pitch(key) == expected.pitch
    }

    expect keyboard.keys_per_period() == mode.scale.size
  }
}

test "a key outside 0 to 127 is refused" {
  key = each(Int.min_value(), -1, 128, Int.max_value())
  keyboard = Keyboard(major(12, 7))
  expect Keyboard(major(12, 7), root_key: key) fails e and e == :bad_root_key(key)
  expect keyboard.note(key) fails e and e == NoSuchKey { key }
  expect keyboard.pitch(key) fails e and e == NoSuchKey { key }
}

test "a keyboard is refused if its pitches are far beyond an Int" {
  period = each(1_000_000_000_000_000_000, Int.max_value(), Int.min_value())
  expect Keyboard(major(12, 7), root_period: period) fails :pitch_out_of_range(0)
}

test "a keyboard may reach either end of Int, and go no further" {
  // Its pitches are 0, 1 and 3 in each period of 4.
  mode = Stack(4, 1).scale(3).mode_on(1) else panic("1 is a note")
  (lowest, highest) = (Int.min_value() / 4, Int.max_value() / 4)

  low = Keyboard(mode, root_key: 0, root_period: lowest)
  expect low.pitch(0) == Int.min_value() and low.note(0) == Note { degree: 3 * lowest }
  expect Keyboard(mode, root_key: 1, root_period: lowest) fails :pitch_out_of_range(0)

  high = Keyboard(mode, root_key: 125, root_period: highest)
  expect high.pitch(127) == Int.max_value() and high.note(127) == Note { degree: 3 * highest + 2 }
  expect Keyboard(mode, root_key: 124, root_period: highest) fails :pitch_out_of_range(127)
}
