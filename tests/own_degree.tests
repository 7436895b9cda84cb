// Between modes of one size, a translated note may keep its own degree.

import scales { Accidental, Mode, Notation, Note, Prefer, Scale, Stack }
import ./samples { extreme_modes, small_modes, small_scales }

// The brightest mode comes first, so those of fifths run from Lydian and major to Locrian.
fn seven_modes(divisions: Int, interval: Int) -> List<Mode> {
  Stack(divisions, interval).scale(7).modes()
}

// Reads a melody in one mode's letters, and writes its translation in the other's.
fn translated(text: Str, from: Mode, to: Mode, root: Str = "C", prefer: Prefer = :sharps) -> Text {
  (source, target) = (Notation.lettered(from, root), Notation.lettered(to, root))
  melody = text.words().map(word => source.read(word))
  from.translate(melody, to, prefer).map(note => target.write(note)).join(" ")
}

test "a scale keeps its seven letters where a sharp is wider than the small step" {
  modes = seven_modes(19, 6)
  scale = "A0 B0 C0 D0 E0 F0 G0"
  expect translated(scale, modes[0], modes[6], root: "A") == "A0 B#0 C#0 D#0 E#0 F#0 G#0"
  expect translated(scale, modes[6], modes[0], root: "A") == "A0 Bb0 Cb0 Db0 Eb0 Fb0 Gb0"
}

test "Lydian and Locrian need no offsets for each other's notes in 22 divisions" {
  modes = seven_modes(22, 13)
  scale = "C4 D4 E4 F4 G4 A4 B4"
  expect translated(scale, modes[0], modes[6]) == "C4 D#4 E#4 F#4 G#4 A#4 B#4"
  expect translated(scale, modes[6], modes[0]) == "C4 Db4 Eb4 Fb4 Gb4 Ab4 Bb4"
}

test "an accidental that passes the next degree comes back from its own mode as it was" {
  major = seven_modes(22, 13)[1]
  expect translated("E#4 Fb4 B#3 Cb4", major, major) == "E#4 Fb4 B#3 Cb4"

  // A bare pitch has no degree of its own.
  names = Notation.lettered(major, root: "C")
  expect major.pitch(names.read("E#4")) == 99
  expect names.write(major.spell(99)) == "F#4-1"
}

test "of two spellings that are as simple, the one nearer to the note's own degree wins" {
  // Ab4 has the same pitch.
  modes = seven_modes(17, 10)
  expect translated("F4", modes[0], modes[6], prefer: each(Prefer.all)) == "F#4"
}

test "only a note's own degree is tried beyond the two next to its pitch" {
  // C4+1 and B#3 have the same pitch.
  major = seven_modes(53, 31)[1]
  expect translated("C4+1 B#3 B#3+1 C4+5", major, major) == "C4+1 B#3 B#3+1 C#4"
}

test "fewer accidentals beat the note's own degree" {
  modes = seven_modes(12, 7)
  expect translated("E#4 C##4 C#4 Db4", modes[1], modes[1]) == "F4 D4 C#4 Db4"
  expect translated("F4", modes[0], modes[6]) == "G4"

  major = seven_modes(19, 11)[1]
  expect translated("C##4", major, major) == "Db4"
}

test "an own degree that's too far from its pitch for any offset is passed over" {
  narrow = Stack(12, 1, period: 3).scale(2).modes()[0]
  wide = Stack(12, 1, period: Int.max_value()).scale(2).modes()[0]
  note = Note { degree: each(-1, 1) * (Int.max_value() / 2) }
  expect narrow.translate([note], wide) == [wide.spell(narrow.pitch(note))]
}

fn expect_modes_read_each_other(scale: Scale) {
  modes = scale.modes()
  melody = List.filled_by(2 * scale.size, i => Note { degree: i - scale.size })
  for from in modes {
    for to in modes {
      for note in from.translate(melody, to) {
        expect note.offset == 0
        expect note.accidental is :flat | :natural | :sharp
      }
    }
  }
}

test "the modes of a small even scale need one sign at most for each other's notes" {
  for scale in small_scales(22).filter(scale => scale.is_even()) {
    expect_modes_read_each_other(scale)
  }
}

test "so do those of the first even scales of any stack" (interval: Int, period: Int) {
  stack = Stack(12, interval, period) catch _ { return }
  for scale in stack.family(max_size: 12).filter(scale => scale.is_even()) {
    expect_modes_read_each_other(scale)
  }
}

fn expect_no_larger_offset(mode: Mode, note: Note) {
  pitch = mode.pitch(note) catch _ { return }
  respelled = mode.translate([note], mode)[0]
  expect mode.pitch(respelled) == pitch
  expect i128(respelled.offset).abs() <= i128(note.offset).abs()
}

test "a small mode never gives one of its notes a larger offset" {
  for mode in small_modes(13) {
    for degree in -1..mode.scale.size {
      for accidental in Accidental.all {
        for offset in -2..=2 {
          expect_no_larger_offset(mode, Note { degree, accidental, offset })
        }
      }
    }
  }
}

test "nor does one of the first modes of any stack" (interval: Int, period: Int, note: Note) {
  stack = Stack(12, interval, period) catch _ { return }
  for scale in stack.family(max_size: 12) {
    for mode in scale.modes() { expect_no_larger_offset(mode, note) }
  }
}

test "nor does a huge mode, at the ends of Int" {
  for mode in extreme_modes() {
    for offset in [Int.min_value(), Int.max_value()] {
      for accidental in Accidental.all {
        for degree in -1..=1 {
          expect_no_larger_offset(mode, Note { degree, accidental, offset })
        }
      }
    }
  }
}
