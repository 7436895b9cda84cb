// Finding the keys that play a melody.

import scales { KeyChoice, Keyboard, Layout, Mode, Note, Stack, Unplayable }
import ./samples {
  a_minor, at_pitch, finest_major, major, mixed_modes, quarter_octave_keyboard, small_modes, tune,
}

fn piano() -> Keyboard { Keyboard(major(12, 7), :black_keys) }

fn meantone(flats: [Int]) -> Keyboard { Keyboard(major(31, 18), :black_keys, flats) }

// A note takes the key that has its size in cents, in any divisions.

test "a note takes the key with its pitch, however it's spelled" {
  expect piano().play(tune("C#4 Db4 B#3"), major(12, 7)) == [61, 61, 60]
  expect meantone([2, 6]).play(tune("C4 Eb4 G4"), major(31, 18)) == [60, 63, 67]
}

test "a note takes the key that has as many cents" {
  keyboard = Keyboard(major(24, 14), :black_keys)
  expect keyboard.play(tune("C4 Db4 G4"), major(12, 7)) == [60, 61, 67]
}

test "a minor scale can be played on a major keyboard that has its flats" {
  minor = major(31, 18).scale.modes()[4]
  expect minor.pattern() == "LsLLsLL"

  melody = List.filled_by(7, i => Note { degree: 28 + i })
  expect meantone([2, 6]).play(melody, minor) fails Unplayable.between_keys(5)
  expect meantone([2, 5, 6]).play(melody, minor) == [60, 62, 63, 65, 67, 68, 70]
}

test "an empty melody takes no keys, in any divisions" {
  expect meantone([2, 6]).play([], major(31, 18)).is_empty()
  expect meantone([2, 6]).play([], major(12, 7), each(KeyChoice.all)).is_empty()
}

test "a tune that's lettered from A starts on the other mode's root" {
  melody = tune("A4 B4 C4", root: "A")
  expect a_minor().translate(melody, major(12, 7)) == tune("C4 D4 Eb4")
  expect Keyboard(major(12, 7), :black_keys).play(melody, a_minor()) == [60, 62, 63]
}

test "with minor's root on key 69, a tune is in A minor, and its periods begin at A" {
  keyboard = Keyboard(a_minor(), :black_keys, root_key: 69)
  expect keyboard.play(tune("A4 B4 C4", root: "A"), a_minor()) == [69, 71, 72]
  expect keyboard.play(tune("A4 B4 C5", root: "A"), a_minor()) == [69, 71, 84]
}

// A note between two keys is refused, or takes the nearer.

test "a note between two keys is refused, unless the nearest keys are asked for" {
  (keyboard, melody) = (meantone([2, 6]), tune("C4 D#4 C4+1"))
  expect keyboard.play(melody, major(31, 18)) fails Unplayable.between_keys(1)
  expect keyboard.play(melody, major(31, 18), :nearest) == [60, 63, 60]
}

test "a note that no key matches in cents is refused, unless the nearest keys are asked for" {
  (keyboard, melody) = (Keyboard(major(31, 18), :black_keys, flats: [2, 6]), tune("C4 D#4 G4 A#4"))
  expect keyboard.play(melody, major(12, 7), :nearest) == [60, 63, 67, 70]
  expect keyboard.play(melody, major(12, 7)) fails Unplayable.between_keys(1)

  // This is only a twelfth of a division above its key.
  expect keyboard.play(tune("G4"), major(12, 7)) fails Unplayable.between_keys(0)
}

test "the smallest part of a division decides the key, and a tie goes down" {
  midway = 8_450_000_000_000_000_000  // This is between C7 and C#7.
  melody = [midway - 1, midway, midway + 1].map(pitch => at_pitch(pitch))
  expect piano().play(melody, finest_major(), :nearest) == [96, 96, 97]
  expect piano().play(tune("G7"), finest_major()) == [103]
  expect piano().play(tune(each("G7-1", "G7+1")), finest_major()) fails Unplayable.between_keys(0)

  // Its keys run from C-5 to G5.
  lower = Keyboard(major(12, 7), :black_keys, root_period: 0)
  expect lower.play(tune("C-5 G5"), finest_major()) == [0, 127]
  expect lower.play(
    tune(each("C-5-1", "G5+1")),
    finest_major(),
    :nearest,
  ) fails Unplayable.beyond_ends(0)
}

test "a keyboard that spans nearly all of Int plays its own notes, and those midway" {
  mode = Stack(Int.max_value(), (1 << 57) + 2).scale(64).modes()[0]
  keyboard = Keyboard(mode, root_key: 64, root_period: 0)
  expect keyboard.play([keyboard.note(0), keyboard.note(127)], mode) == [0, 127]

  midway = (1 << 56) + 1
  melody = [midway, midway + 1].map(offset => Note { ..keyboard.note(126), offset })
  expect keyboard.play(melody, mode, :nearest) == [126, 127]
}

// A note beyond the ends is always refused.

test "a note beyond the ends is refused either way, however near or far it is" {
  far = [Note { degree: Int.max_value() }, Note { degree: Int.min_value() }]
  for note in tune("G#9 G9+1 C-1-1") + far[..] {
    expect meantone([2, 6])
      .play(tune("C4") + [note], major(31, 18), each(KeyChoice.all)) fails Unplayable.beyond_ends(1)
  }
}

test "the keyboard's ends go by cents" {
  expect piano().play(tune("C-1 G9"), major(31, 18), :nearest) == [0, 127]
  expect piano()
    .play(tune("C-1 G9"), major(53, 31), each(KeyChoice.all)) fails Unplayable.beyond_ends(1)
  expect piano()
    .play(tune("C-1-1"), major(53, 31), each(KeyChoice.all)) fails Unplayable.beyond_ends(0)
}

test "with the root on key 0, a tune plays from C4 up, and any lower note is beyond the ends" {
  (keyboard, from) = (quarter_octave_keyboard(), major(12, 7))
  expect keyboard.play(tune("C4 D#4 F#4"), from) == [0, 3, 6]
  expect keyboard.play(tune("C4 C#4"), from) fails Unplayable.between_keys(1)
  expect keyboard.play(tune("C4 C#4"), from, :nearest) == [0, 1]
  expect keyboard.play(tune("B3 C#4"), from, each(KeyChoice.all)) fails Unplayable.beyond_ends(0)
}

test "a note that's out of range in either mode's divisions is beyond the ends" {
  // The piano has an A7, but its pitch doesn't fit in the melody's own divisions.
  choice = each(KeyChoice.all)
  expect piano().play(tune("G7 A7"), finest_major(), choice) fails Unplayable.beyond_ends(1)

  keyboard = Keyboard(finest_major(), :black_keys, root_period: 0)
  expect keyboard.play(tune("G5"), major(12, 7), choice) == [127]
  expect keyboard.play(tune("G5 A7"), major(12, 7), choice) fails Unplayable.beyond_ends(1)
}

test "the failure is about the first note that has no key" {
  (keyboard, mode) = (meantone([2, 6]), major(31, 18))
  expect keyboard.play(tune("D#4 G#9"), mode) fails Unplayable.between_keys(0)
  expect keyboard.play(tune("G#9 D#4"), mode) fails Unplayable.beyond_ends(0)
  expect keyboard.play(tune("D#4 G#9"), mode, :nearest) fails Unplayable.beyond_ends(1)
}

// Every key is the one that a search finds.

// Plays every pitch of the mode `from` that's on the keyboard, and some that are beyond each end.
fn expect_keys_as_searched(keyboard: Keyboard, from: Mode) {
  // Multiplying each pitch by the other mode's divisions puts them all in one unit.
  heights = List.filled_by(128, key => keyboard.pitch(key) * from.scale.stack.divisions)
  units = keyboard.mode.scale.stack.divisions
  for pitch in heights[0] / units - 2..=heights[127] / units + 2 {
    (melody, height) = ([at_pitch(pitch)], pitch * units)
    if height < heights[0] or height > heights[127] {
      for choice in KeyChoice.all {
        expect keyboard.play(melody, from, choice) fails Unplayable.beyond_ends(0)
      }

      continue
    }

    nearest = heights.find_min_by(other => (other - height).abs()) else panic("there are keys")
    expect keyboard.play(melody, from, :nearest) == [nearest]
    if heights.has(height) {
      expect keyboard.play(melody, from) == [nearest]
    } else {
      expect keyboard.play(melody, from) fails Unplayable.between_keys(0)
    }
  }
}

test "on every small keyboard, a pitch takes the key that a search finds" {
  layout = each(Layout.all)
  keys = List.filled_by(128, key => key)
  for mode in small_modes(9) {
    keyboard = Keyboard(mode, layout)
    expect keyboard.play(keys.map(key => keyboard.note(key)), mode) == keys
    expect_keys_as_searched(keyboard, mode)
  }
}

test "from any small divisions, a note takes the key that a search finds" {
  (layout, from) = (each(Layout.all), each(major(12, 7), major(19, 11)))
  for mode in mixed_modes() {
    expect_keys_as_searched(Keyboard(mode, layout, root_period: 0), from)
  }
}
