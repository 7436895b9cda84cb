// Which root the root key plays when no period is given.

import scales { Keyboard, Notation, Stack }
import ./samples { major, mode_with, nine_in_a_twelfth, tune }

fn middle_key(keyboard: Keyboard) -> Text {
  "{Notation.lettered(keyboard.mode).write(keyboard.note(60))} at {keyboard.pitch(60)}"
}

test "a tune is in its own octave when the period is a quarter of one" {
  (mode, melody) = (mode_with(Stack(12, 1, period: 3), "Ls"), tune("C4 E4 G4 A4"))
  keyboard = Keyboard(mode, :black_keys)
  expect keyboard.play(melody, major(12, 7)) == [60, 64, 67, 69]
  expect middle_key(keyboard) == "A16 at 48"
  expect keyboard.frequency(60).to_fixed(3) == "261.626"

  given = Keyboard(mode, :black_keys, root_period: 4)
  expect given.play(melody, major(12, 7)) == [96, 100, 103, 105]
  expect middle_key(given) == "A4 at 12"
  expect given.scl() == keyboard.scl() and given.kbm() == keyboard.kbm()
  for key in 0..128 { expect given.frequency(key) == keyboard.frequency(key) }
}

test "a tune's nearest keys are near the middle when the period is half an octave" {
  keyboard = Keyboard(mode_with(Stack(22, 2, period: 11), "Lssss"), :black_keys)
  expect keyboard.play(tune("C4 E4 G4 A4"), major(12, 7), :nearest) == [60, 64, 67, 69]
  expect middle_key(keyboard) == "A8 at 88"
  expect keyboard.frequency(60).to_fixed(3) == "265.780"
}

test "the root is above four octaves if that one is nearer" {
  expect nine_in_a_twelfth().pattern() == "LsLsLsLss"
  keyboard = Keyboard(nine_in_a_twelfth(), :black_keys)
  expect keyboard.play(tune("C4 E4 G4 A4"), major(12, 7), :nearest) == [54, 57, 59, 60]
  expect middle_key(keyboard) == "A3 at 195"
}

test "the lower of two roots that are equally near is taken" {
  mode = mode_with(Stack(12, 7, period: 32), "LLLLs")
  expect middle_key(Keyboard(mode, :black_keys)) == "A1 at 32"
}

test "a slightly stretched octave still has period 4" {
  mode = mode_with(Stack(1200, 702, period: 1201), "LLLsLLs")
  expect middle_key(Keyboard(mode, :black_keys)) == "A4 at 4804"
}

test "a keyboard is refused if four octaves are too high, unless a period is given" {
  mode = mode_with(Stack(Int.max_value(), 1, period: 3), "Ls")
  expect Keyboard(mode, :black_keys) fails :pitch_out_of_range(0)
  expect Keyboard(mode, :black_keys, root_period: 4).pitch(60) == 12
}

test "in any small divisions and period, the root key has the root that a search finds" {
  root_key = each(0, 60, 127)
  for divisions in 1..=13 {
    for period in 3..=9 * divisions {
      roots = List.filled_by(4 * divisions + 1, periods => periods * period)
      keyboard = Keyboard(Stack(divisions, 1, period).scale(2).modes()[0], root_key: root_key)
      expect keyboard.pitch(root_key) == roots.min_by(root => (root - 4 * divisions).abs())
    }
  }
}
