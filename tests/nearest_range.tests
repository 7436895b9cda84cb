// Fitting and the nearest note, at the ends of Int's range.

import scales { Mode, Note, Stack }
import ./samples { a_minor, at_pitch, major, mode_with, refusal }

const out_of_range = "the note is too high or too low"

fn fitted(pitch: Int, to: Mode) -> Note { major(12, 7).fit([at_pitch(pitch)], to)[0] }

test "the lowest pitch is refused in minor, where a tie goes down to a note that has no pitch" {
  (minor, lowest) = (a_minor(), Int.min_value())
  expect refusal(() => minor.nearest(lowest)) == out_of_range
  expect refusal(() => fitted(lowest, minor)) == out_of_range
  expect minor.pitch(minor.nearest(lowest + 1)) == lowest + 1
  expect minor.pitch(fitted(lowest + 1, minor)) == lowest + 1
}

test "the highest pitch is refused if its nearest note is higher, though a farther one fits" {
  (mode, highest) = (mode_with(Stack(12, 7), "LsLss"), Int.max_value())
  expect refusal(() => mode.nearest(highest)) == out_of_range
  expect refusal(() => fitted(highest, mode)) == out_of_range
  expect mode.pitch(mode.nearest(highest - 1)) == highest - 2
  expect mode.pitch(fitted(highest - 1, mode)) == highest - 2
}
