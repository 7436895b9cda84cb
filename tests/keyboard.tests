// Laying a mode on the keys, and tuning them.

import scales { Keyboard, Layout, NoSuchKey, Note, Stack }
import ./model
import ./samples {
  as_note, major, mode_on, mode_with, model_pitches, nine_in_a_twelfth, quarter_octave_keyboard,
  small_modes, tune, written,
}

fn notes(keyboard: Keyboard, keys: [Int]) -> List<Note> { keys.map(key => keyboard.note(key)) }

fn frequencies(keyboard: Keyboard, keys: [Int]) -> Text {
  keys.map(key => keyboard.frequency(key).to_fixed(3)).join(" ")
}

// Each key plays the note that the layout and the flats call for.

test "in the plain layout, each key plays the next degree" {
  keyboard = Keyboard(major(12, 7))
  expect written(notes(keyboard, [59, 60, 61, 67, 69])) == "B3 C4 D4 C5 E5"
  expect frequencies(keyboard, [59, 60, 61, 67, 69]) == "164.814 174.614 195.998 349.228 440.000"
  expect keyboard.keys_per_period() == 7
}

test "the root may be on any key and in any period, which needn't be an octave" {
  keyboard = Keyboard(
    nine_in_a_twelfth(),
    root_key: 48,
    root_period: 0,
    reference_key: 48,
    reference_frequency: 220.0,
  )
  expect written(notes(keyboard, [47, 49, 57]), keyboard.mode, root: "A") == "I-1 B0 A1"
  expect frequencies(keyboard, [47, 49, 57]) == "202.168 260.522 660.185"
  expect keyboard.pitch(57) == 65
}

test "major in 12 divisions with black keys is a piano" {
  piano = Keyboard(major(12, 7), :black_keys)
  keys = [0, 60, 61, 69, 127]
  expect written(notes(piano, keys)) == "C-1 C4 C#4 A4 G9"
  expect keys.map(key => piano.pitch(key)) == [-12, 48, 49, 57, 115]
  expect frequencies(piano, keys) == "8.176 261.626 277.183 440.000 12543.854"
  expect piano.keys_per_period() == 12
}

test "a listed degree's flat takes the place of a sharp, whatever the list's order and repeats" {
  flats: List<Int> = each([2, 6], [6, 2, 6])
  keyboard = Keyboard(major(31, 18), :black_keys, flats)
  expect written(notes(keyboard, List.filled_by(13, i => 60 + i)))
    == "C4 C#4 D4 Eb4 E4 F4 F#4 G4 G#4 A4 Bb4 B4 C5"
  expect frequencies(keyboard, [60]) == "263.092"
}

test "the root's flat is the last key of the period before" {
  mode = Stack(19, 11).scale(7).modes()[2]
  expect mode.pattern() == "LLsLLsL"

  flat = Keyboard(mode, :black_keys, flats: [0], root_key: 67)
  expect written(notes(flat, [65, 66, 67, 68, 69, 78]), root: "G") == "F3 Gb4 G4 G#4 A4 Gb5"
  expect [65, 66, 67, 68, 69].map(key => flat.pitch(key)) == [73, 75, 76, 77, 79]

  sharp = Keyboard(mode, :black_keys, root_key: 67)
  expect written(notes(sharp, [66]), root: "G") == "F#3" and sharp.pitch(66) == 74
}

test "every small mode has the model's keys, with no flats, some or all" {
  (root_key, root_period) = each((60, 4), (0, -1), (127, 0))
  for mode in small_modes(11) {
    (pitches, period) = (model_pitches(mode), mode.scale.stack.period)
    all = model.above_large_steps(pitches, period)
    choices: List<(Layout, List<Int>)> = [
      (:plain, []),
      (:black_keys, []),
      (:black_keys, all.filter(degree => degree % 2 == 0)),
      (:black_keys, all),
    ]

    for (layout, flats) in choices {
      keyboard = Keyboard(mode, layout, flats, root_key, root_period)
      is_black = layout == :black_keys
      for key, expected in model.keys(pitches, period, is_black, flats, root_key, root_period) {
        expect keyboard.note(key) == as_note(expected.spelling)
        expect keyboard.pitch(key) == expected.pitch
      }

      expect keyboard.keys_per_period() == pitches.size + if is_black { all.size } else { 0 }
    }
  }
}

// With no period given, the root key plays the root that's nearest to four octaves.

test "a tune is in its own octave when the period is a quarter of one" {
  (mode, melody) = (mode_with(Stack(12, 1, period: 3), "Ls"), tune("C4 E4 G4 A4"))
  keyboard = Keyboard(mode, :black_keys)
  expect keyboard.play(melody, major(12, 7)) == [60, 64, 67, 69]
  expect written([keyboard.note(60)], keyboard.mode, root: "A") == "A16"
  expect keyboard.pitch(60) == 48
  expect keyboard.frequency(60).to_fixed(3) == "261.626"

  given = Keyboard(mode, :black_keys, root_period: 4)
  expect given.play(melody, major(12, 7)) == [96, 100, 103, 105]
  expect written([given.note(60)], given.mode, root: "A") == "A4"
  expect given.pitch(60) == 12
  expect given.scl() == keyboard.scl() and given.kbm() == keyboard.kbm()
  for key in 0..128 { expect given.frequency(key) == keyboard.frequency(key) }
}

test "a tune's nearest keys are near the middle when the period is half an octave" {
  keyboard = Keyboard(mode_with(Stack(22, 2, period: 11), "Lssss"), :black_keys)
  expect keyboard.play(tune("C4 E4 G4 A4"), major(12, 7), :nearest) == [60, 64, 67, 69]
  expect written([keyboard.note(60)], keyboard.mode, root: "A") == "A8"
  expect keyboard.pitch(60) == 88
  expect keyboard.frequency(60).to_fixed(3) == "265.780"
}

test "the root is above four octaves if that one is nearer" {
  expect nine_in_a_twelfth().pattern() == "LsLsLsLss"
  keyboard = Keyboard(nine_in_a_twelfth(), :black_keys)
  expect keyboard.play(tune("C4 E4 G4 A4"), major(12, 7), :nearest) == [54, 57, 59, 60]
  expect written([keyboard.note(60)], keyboard.mode, root: "A") == "A3"
  expect keyboard.pitch(60) == 195
}

test "the lower of two roots that are equally near is taken" {
  mode = mode_with(Stack(12, 7, period: 32), "LLLLs")
  keyboard = Keyboard(mode, :black_keys)
  expect written([keyboard.note(60)], keyboard.mode, root: "A") == "A1"
  expect keyboard.pitch(60) == 32
}

test "a slightly stretched octave still has period 4" {
  mode = mode_with(Stack(1200, 702, period: 1201), "LLLsLLs")
  keyboard = Keyboard(mode, :black_keys)
  expect written([keyboard.note(60)], keyboard.mode, root: "A") == "A4"
  expect keyboard.pitch(60) == 4804
}

test "the root that's nearest to four octaves may be on key 0, with the next root's flat" {
  (keyboard, keys) = (quarter_octave_keyboard(), [0, 1, 2, 3])
  expect written(notes(keyboard, keys), keyboard.mode, root: "A") == "A16 B16 Ab17 A17"
  expect keys.map(key => keyboard.pitch(key)) == [64, 65, 66, 68]
  expect frequencies(keyboard, keys) == "215.269 224.800 234.753 256.000"
}

test "a keyboard is refused if four octaves are too high, unless a period is given" {
  mode = mode_with(Stack(Int.max_value(), 1, period: 3), "Ls")
  expect Keyboard(mode, :black_keys) fails :pitch_out_of_range(0)
  expect Keyboard(mode, :black_keys, root_period: 4).pitch(60) == 12
}

test "in any small divisions and period, the root key has the root that a search finds" {
  root_key = each(0, 60, 127)
  for divisions in 1..=13 {
    for period in 3..=9 * divisions {
      roots = List.filled_by(4 * divisions + 1, periods => periods * period)
      keyboard = Keyboard(Stack(divisions, 1, period).scale(2).modes()[0], root_key: root_key)
      expect keyboard.pitch(root_key) == roots.min_by(root => (root - 4 * divisions).abs())
    }
  }
}

// The keys are tuned from the reference key.

test "the reference key sounds exactly at any frequency from 1 to 100,000 Hz" {
  (key, hertz) = (each(0, 61, 127), each(1.0, 432.123_456_789, 100_000.0))
  keyboard = Keyboard(major(31, 18), :black_keys, reference_key: key, reference_frequency: hertz)
  expect keyboard.frequency(key) == hertz
}

test "the root's period changes no frequency, however far off it is" {
  usual = Keyboard(major(12, 7), :black_keys)
  far = Keyboard(major(12, 7), :black_keys, root_period: each(-1, 1) * 700_000_000_000_000_001)
  for key in 0..128 { expect far.frequency(key) == usual.frequency(key) }
}

test "two keys are in tune even if their pitches differ by more than an Int holds" {
  // Each step is about a 64th of an octave, so the keyboard has nearly all of Int's range.
  mode = Stack(Int.max_value(), (1 << 57) + 1).scale(64).modes()[0]
  keyboard = Keyboard(mode, root_key: 64, root_period: 0, reference_key: 0)
  expect frequencies(keyboard, [0, 64, 96, 127]) == "440.000 880.000 1244.508 1741.041"
}

test "a key's frequency may be infinity or 0" {
  keyboard = Keyboard(Stack(1, 40, period: 100).scale(2).modes()[0])
  expect keyboard.frequency(0) == 0.0 and keyboard.frequency(127) == F64.infinity()
}

// A keyboard or a key is refused for the reasons that NOTES.md lists.

test "a flat is refused if its degree is out of range or has no black key just below it" {
  mode = major(12, 7)
  expect Keyboard(mode, :black_keys, flats: [3]) fails :no_black_key_below(3)
  expect Keyboard(mode, :black_keys, flats: [2, 0]) fails :no_black_key_below(0)
  expect Keyboard(mode, :plain, flats: [2]) fails :no_black_key_below(2)
  for degree in [Int.min_value(), -1, 7, 8, Int.max_value()] {
    expect Keyboard(mode, :black_keys, flats: [degree]) fails e and e == :no_such_degree(degree)
  }
}

test "a key outside 0 to 127 is refused" {
  key = each(Int.min_value(), -1, 128, Int.max_value())
  keyboard = Keyboard(major(12, 7))
  expect Keyboard(major(12, 7), root_key: key) fails e and e == :bad_root_key(key)
  expect Keyboard(major(12, 7), reference_key: key) fails e and e == :bad_reference_key(key)
  expect keyboard.frequency(key) fails e and e == NoSuchKey { key }
  expect keyboard.note(key) fails e and e == NoSuchKey { key }
  expect keyboard.pitch(key) fails e and e == NoSuchKey { key }
}

test "any other reference frequency is refused" {
  (too_low, too_high) = (F64(1).nextafter(0.0), F64(100_000).nextafter(F64.infinity()))
  for hertz in [0.5, 0.0, -440.0, F64.nan(), F64.infinity(), too_low, too_high] {
    expect Keyboard(major(12, 7), reference_frequency: hertz) fails :bad_reference_frequency
  }
}

test "of several faults, the one that NOTES.md lists first is given" {
  (mode, far) = (major(12, 7), Int.max_value())
  expect Keyboard(mode, :plain, [2], 128, far, -1, 0.5) fails :bad_root_key(128)
  expect Keyboard(mode, :plain, [2], 60, far, -1, 0.5) fails :bad_reference_key(-1)
  expect Keyboard(mode, :plain, [2], 60, far, 69, 0.5) fails :bad_reference_frequency
  expect Keyboard(mode, :plain, [2], 60, far) fails :no_black_key_below(2)
}

test "the first bad flat in the list is given, before any pitch that's out of range" {
  mode = mode_with(Stack(Int.max_value(), 1, period: 3), "Ls")
  expect Keyboard(mode, :black_keys, flats: [0, 2]) fails :no_black_key_below(0)
  expect Keyboard(mode, :black_keys, flats: [2, 0]) fails :no_such_degree(2)
  expect Keyboard(mode, :black_keys, flats: [1]) fails :pitch_out_of_range(0)
}

test "a keyboard is refused if its pitches are far beyond an Int" {
  period = each(1_000_000_000_000_000_000, Int.max_value(), Int.min_value())
  expect Keyboard(major(12, 7), root_period: period) fails :pitch_out_of_range(0)
}

test "a keyboard may reach either end of Int, and go no further" {
  // Its pitches are 0, 1 and 3 in each period of 4.
  mode = mode_on(Stack(4, 1).scale(3), 1)
  (lowest, highest) = (Int.min_value() / 4, Int.max_value() / 4)

  low = Keyboard(mode, root_key: 0, root_period: lowest)
  expect low.pitch(0) == Int.min_value() and low.note(0) == Note { degree: 3 * lowest }
  expect Keyboard(mode, root_key: 1, root_period: lowest) fails :pitch_out_of_range(0)

  high = Keyboard(mode, root_key: 125, root_period: highest)
  expect high.pitch(127) == Int.max_value() and high.note(127) == Note { degree: 3 * highest + 2 }
  expect Keyboard(mode, root_key: 124, root_period: highest) fails :pitch_out_of_range(127)
}

test "a black key's pitch may fit in an Int though that of the degree that names it doesn't" {
  // Its pitches are 0, 1 and 2 in each period of 4, and its black key has 3.
  top = mode_on(Stack(4, 1).scale(3), 0)
  high = Keyboard(top, :black_keys, flats: [0], root_key: 124, root_period: Int.max_value() / 4)
  expect high.pitch(127) == Int.max_value()
  expect high.note(127) == Note { degree: 3 << 61, accidental: :flat }

  // Its pitches are 0 and 2 in each period of 3, and the lowest Int is 1 above a root.
  bottom = Stack(3, 2).scale(2).modes()[0]
  period = Int.min_value().floor_div(3)
  low = Keyboard(bottom, :black_keys, root_key: 2, root_period: period + 1)
  expect low.pitch(0) == Int.min_value()
  expect low.note(0) == Note { degree: 2 * period, accidental: :sharp }
}
