import scales { KeyChoice, Keyboard, Layout, Notation, Note, Stack, Unplayable }
import ./samples { a_minor, major, small_modes, tune }

fn meantone(flats: [Int]) -> Keyboard { Keyboard(major(31, 18), :black_keys, flats) }

test "a note takes the key with its pitch, however it's spelled" {
  piano = Keyboard(major(12, 7), :black_keys)
  expect piano.play(tune("C#4 Db4 B#3"), major(12, 7)) == [61, 61, 60]
  expect meantone([2, 6]).play(tune("C4 Eb4 G4"), major(31, 18)) == [60, 63, 67]
}

test "a note between two keys is refused, unless the nearest keys are asked for" {
  (keyboard, melody) = (meantone([2, 6]), tune("C4 D#4 C4+1"))
  expect keyboard.play(melody, major(31, 18)) fails Unplayable.between_keys(1)
  expect keyboard.play(melody, major(31, 18), :nearest) == [60, 63, 60]
}

test "a note beyond the ends is refused either way, however near or far it is" {
  far = [Note { degree: Int.max_value() }, Note { degree: Int.min_value() }]
  for note in tune("G#9 G9+1 C-1-1") + far[..] {
    expect meantone([2, 6])
      .play(tune("C4") + [note], major(31, 18), each(KeyChoice.all)) fails Unplayable.beyond_ends(1)
  }
}

test "the failure is about the first note that has no key" {
  (keyboard, mode) = (meantone([2, 6]), major(31, 18))
  expect keyboard.play(tune("D#4 G#9"), mode) fails Unplayable.between_keys(0)
  expect keyboard.play(tune("G#9 D#4"), mode) fails Unplayable.beyond_ends(0)
  expect keyboard.play(tune("D#4 G#9"), mode, :nearest) fails Unplayable.beyond_ends(1)
}

test "an empty melody takes no keys, in any divisions" {
  expect meantone([2, 6]).play([], major(31, 18)).is_empty()
  expect meantone([2, 6]).play([], major(12, 7), each(KeyChoice.all)).is_empty()
}

test "a minor scale can be played on a major keyboard that has its flats" {
  minor = major(31, 18).scale.modes()[4]
  expect minor.pattern() == "LsLLsLL"

  melody = List.filled_by(7, i => Note { degree: 28 + i })
  expect meantone([2, 6]).play(melody, minor) fails Unplayable.between_keys(5)
  expect meantone([2, 5, 6]).play(melody, minor) == [60, 62, 63, 65, 67, 68, 70]
}

fn in_a_minor(text: Str) -> List<Note> {
  notation = Notation.lettered(a_minor(), root: "A")
  text.words().map(word => notation.read(word))
}

test "a tune that's lettered from A starts on the other mode's root" {
  melody = in_a_minor("A4 B4 C4")
  expect a_minor().translate(melody, major(12, 7)) == tune("C4 D4 Eb4")
  expect Keyboard(major(12, 7), :black_keys).play(melody, a_minor()) == [60, 62, 63]
}

test "with minor's root on key 69, a tune is in A minor, and its periods begin at A" {
  keyboard = Keyboard(a_minor(), :black_keys, root_key: 69)
  expect keyboard.play(in_a_minor("A4 B4 C4"), a_minor()) == [69, 71, 72]
  expect keyboard.play(in_a_minor("A4 B4 C5"), a_minor()) == [69, 71, 84]
}

test "on every small keyboard, a pitch takes the key that a search finds" {
  layout = each(Layout.all)
  keys = List.filled_by(128, key => key)
  for mode in small_modes(9) {
    keyboard = Keyboard(mode, layout)
    expect keyboard.play(keys.map(key => keyboard.note(key)), mode) == keys

    pitches = keys.map(key => keyboard.pitch(key))
    for pitch in pitches[0]..=pitches[127] {
      melody = [Note { degree: 0, offset: pitch }]
      nearest = pitches.find_min_by(other => (other - pitch).abs()) else panic("there are keys")
      expect keyboard.play(melody, mode, :nearest) == [nearest]
      if pitches.has(pitch) {
        expect keyboard.play(melody, mode) == [nearest]
      } else {
        expect keyboard.play(melody, mode) fails Unplayable.between_keys(0)
      }
    }
  }
}

test "a keyboard that spans nearly all of Int plays its own notes, and those midway" {
  mode = Stack(Int.max_value(), (1 << 57) + 2).scale(64).modes()[0]
  keyboard = Keyboard(mode, root_key: 64, root_period: 0)
  expect keyboard.play([keyboard.note(0), keyboard.note(127)], mode) == [0, 127]

  midway = (1 << 56) + 1
  melody = [midway, midway + 1].map(offset => Note { ..keyboard.note(126), offset })
  expect keyboard.play(melody, mode, :nearest) == [126, 127]
}
