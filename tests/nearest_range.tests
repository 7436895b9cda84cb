// Fitting and the nearest note, at the ends of Int's range.

import scales { Mode, Note, OutOfRange, Stack }
import ./samples {
  a_minor, at_pitch, extreme_modes, major, mode_with, model_pitches, refusal, small_modes,
}

const out_of_range = "the note is too high or too low"

fn fitted(pitch: Int, to: Mode) -> Note { major(12, 7).fit([at_pitch(pitch)], to)[0] }

test "the lowest pitch is refused in minor, where a tie goes down to a note that has no pitch" {
  (minor, lowest) = (a_minor(), Int.min_value())
  expect refusal(() => minor.nearest(lowest)) == out_of_range
  expect refusal(() => fitted(lowest, minor)) == out_of_range
  expect minor.pitch(minor.nearest(lowest + 1)) == lowest + 1
  expect minor.pitch(fitted(lowest + 1, minor)) == lowest + 1
}

test "the highest pitch is refused if its nearest note is higher, though a farther one fits" {
  (mode, highest) = (mode_with(Stack(12, 7), "LsLss"), Int.max_value())
  expect refusal(() => mode.nearest(highest)) == out_of_range
  expect refusal(() => fitted(highest, mode)) == out_of_range
  expect mode.pitch(mode.nearest(highest - 1)) == highest - 2
  expect mode.pitch(fitted(highest - 1, mode)) == highest - 2
}

// Returns the degree and the pitch of the nearest note in the pitch's own period, or the next root.
fn search(mode: Mode, pitch: Int) -> (i128, i128) {
  period = mode.scale.stack.period
  heights = model_pitches(mode) + [period]
  within = heights.find_min_by(height => (height - pitch.floor_mod(period)).abs()) else never
  periods = i128(pitch.floor_div(period))
  (periods * mode.scale.size + within, periods * period + heights[within])
}

test "near either end, a pitch takes the note that a search finds, or is refused if that has none" {
  inward = each(0..12)
  pitch = each(Int.min_value() + inward, Int.max_value() - inward)
  for mode in extreme_modes() + small_modes(11) {
    (degree, reached) = search(mode, pitch)
    if Int.of(reached) is none {
      expect mode.nearest(pitch) fails OutOfRange {}
      expect mode.fit([at_pitch(0), at_pitch(pitch)], mode) fails OutOfRange {}
    } else {
      expect mode.nearest(pitch) == Note { degree: Int(degree) }
      expect mode.fit([at_pitch(pitch)], mode) == [Note { degree: Int(degree) }]
    }
  }
}
