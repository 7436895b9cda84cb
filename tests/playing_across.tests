// Playing a melody on a keyboard in other divisions.

import scales { KeyChoice, Keyboard, Layout, Unplayable }
import ./samples { at_pitch, finest_major, major, mixed_modes, tune }

fn piano() -> Keyboard { Keyboard(major(12, 7), :black_keys) }

test "a note takes the key that has as many cents" {
  keyboard = Keyboard(major(24, 14), :black_keys)
  expect keyboard.play(tune("C4 Db4 G4"), major(12, 7)) == [60, 61, 67]
}

test "a note that no key matches in cents is refused, unless the nearest keys are asked for" {
  (keyboard, melody) = (Keyboard(major(31, 18), :black_keys, flats: [2, 6]), tune("C4 D#4 G4 A#4"))
  expect keyboard.play(melody, major(12, 7), :nearest) == [60, 63, 67, 70]
  expect keyboard.play(melody, major(12, 7)) fails Unplayable.between_keys(1)

  // This is only a twelfth of a division above its key.
  expect keyboard.play(tune("G4"), major(12, 7)) fails Unplayable.between_keys(0)
}

test "the keyboard's ends go by cents" {
  expect piano().play(tune("C-1 G9"), major(31, 18), :nearest) == [0, 127]
  expect piano()
    .play(tune("C-1 G9"), major(53, 31), each(KeyChoice.all)) fails Unplayable.beyond_ends(1)
  expect piano()
    .play(tune("C-1-1"), major(53, 31), each(KeyChoice.all)) fails Unplayable.beyond_ends(0)
}

test "the smallest part of a division decides the key, and a tie goes down" {
  midway = 8_450_000_000_000_000_000  // This is between C7 and C#7.
  melody = [midway - 1, midway, midway + 1].map(pitch => at_pitch(pitch))
  expect piano().play(melody, finest_major(), :nearest) == [96, 96, 97]
  expect piano().play(tune("G7"), finest_major()) == [103]
  expect piano().play(tune(each("G7-1", "G7+1")), finest_major()) fails Unplayable.between_keys(0)

  // Its keys run from C-5 to G5.
  lower = Keyboard(major(12, 7), :black_keys, root_period: 0)
  expect lower.play(tune("C-5 G5"), finest_major()) == [0, 127]
  expect lower.play(
    tune(each("C-5-1", "G5+1")),
    finest_major(),
    :nearest,
  ) fails Unplayable.beyond_ends(0)
}

test "a note that's out of range in either mode's divisions is beyond the ends" {
  // The piano has an A7, but its pitch doesn't fit in the melody's own divisions.
  choice = each(KeyChoice.all)
  expect piano().play(tune("G7 A7"), finest_major(), choice) fails Unplayable.beyond_ends(1)

  keyboard = Keyboard(finest_major(), :black_keys, root_period: 0)
  expect keyboard.play(tune("G5"), major(12, 7), choice) == [127]
  expect keyboard.play(tune("G5 A7"), major(12, 7), choice) fails Unplayable.beyond_ends(1)
}

test "from any small divisions, a note takes the key that a search finds" {
  (layout, from) = (each(Layout.all), each(major(12, 7), major(19, 11)))
  for mode in mixed_modes() {
    (keyboard, divisions) = (Keyboard(mode, layout, root_period: 0), from.scale.stack.divisions)
    sizes = List.filled_by(128, key => keyboard.pitch(key) * divisions)
    units = mode.scale.stack.divisions
    for pitch in sizes[0] / units - 2..=sizes[127] / units + 2 {
      (melody, size) = ([at_pitch(pitch)], pitch * units)
      if size < sizes[0] or size > sizes[127] {
        for choice in KeyChoice.all {
          expect keyboard.play(melody, from, choice) fails Unplayable.beyond_ends(0)
        }

        continue
      }

      nearest = sizes.find_min_by(other => (other - size).abs()) else panic("there are keys")
      expect keyboard.play(melody, from, :nearest) == [nearest]
      if sizes.has(size) {
        expect keyboard.play(melody, from) == [nearest]
      } else {
        expect keyboard.play(melody, from) fails Unplayable.between_keys(0)
      }
    }
  }
}
