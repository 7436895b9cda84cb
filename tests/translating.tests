// Translating a melody, which spells the same sounds in another mode.

import scales { Accidental, DifferentDivisions, Mode, Note, OutOfRange, Prefer, Scale, Stack }
import ./samples {
  at_pitch, extreme_modes, finest_major, major, mixed_modes, mode_on, mode_with, pentatonic, plain,
  simplest_notes, small_modes, small_scales, tune, two_notes, written,
}

// The brightest mode comes first, so those of fifths run from Lydian and major to Locrian.
fn seven_modes(divisions: Int, interval: Int) -> List<Mode> {
  Stack(divisions, interval).scale(7).modes()
}

// Between scales of different sizes, a note is spelled as its bare pitch is.

test "a pentatonic tune keeps its pitches in the major scale" {
  expect pentatonic().translate(plain([-1, 0, 2, 3, 5]), major(12, 7)) == plain([-2, 0, 2, 4, 7])
}

test "a note that the other scale lacks gets an accidental" {
  expect major(12, 7).translate(plain([3, 6]), pentatonic())
    == [Note { degree: 2, accidental: :sharp }, Note { degree: 5, accidental: :flat }]

  expect major(12, 7).translate([Note { degree: 0, offset: 1 }], pentatonic(), :flats)
    == [Note { degree: 1, accidental: :flat }]
}

test "a tie goes to `prefer` on the way to a larger scale or a smaller one" {
  // Both notes are the pitch between C and D, in either scale.
  melody = [Note { degree: 0, offset: 1 }, Note { degree: 1, offset: -1 }]
  (sharp, flat) = (Note { degree: 0, accidental: :sharp }, Note { degree: 1, accidental: :flat })
  for (from, to) in [(pentatonic(), major(12, 7)), (major(12, 7), pentatonic())] {
    expect from.translate(melody, to) == [sharp, sharp]
    expect from.translate(melody, to, :sharps) == [sharp, sharp]
    expect from.translate(melody, to, :flats) == [flat, flat]
  }
}

test "a melody goes to a child without accidentals, and comes back as it was" {
  melody = plain([0, 1, 1, -4, 9, 2, -1])
  for mode in small_modes(13) {
    for child in mode.scale.children() {
      to = mode_on(child, mode.root())
      translated = mode.translate(melody, to)
      expect translated.all(note => note.is_plain())
      expect translated.map(note => to.pitch(note)) == melody.map(note => mode.pitch(note))
      expect to.translate(translated, mode) == melody
      expect to.fit(translated, mode) == melody
    }
  }
}

// Between modes of one size, a note may keep its own degree.

test "Lydian has a sharp fourth and Locrian a flat fifth, though they sound the same" {
  modes = major(12, 7).scale.modes()
  prefer = each(Prefer.all)
  expect modes[0].translate(plain([3]), modes[1], prefer)
    == [Note { degree: 3, accidental: :sharp }]
  expect modes[6].translate(plain([4]), modes[1], prefer) == [Note { degree: 4, accidental: :flat }]
}

test "a tie goes toward the note's own degree in a different scale of the same size" {
  // Its pitches are 0, 1, 2, 3, 4, 5 and 6, which fall on or between the major scale's.
  cluster = mode_on(Stack(12, 1).scale(7), 0)
  melody = [Note { degree: 0, offset: 1 }, Note { degree: 1 }, Note { degree: 3 }]
  expect cluster.translate(melody, major(12, 7), each(Prefer.all)) == [
    Note { degree: 0, accidental: :sharp },
    Note { degree: 1, accidental: :flat },
    Note { degree: 2, accidental: :flat },
  ]
}

test "a scale keeps its seven letters where a sharp is wider than the small step" {
  modes = seven_modes(19, 6)
  scale = tune("A0 B0 C0 D0 E0 F0 G0", root: "A")
  expect written(modes[0].translate(scale, modes[6]), root: "A") == "A0 B#0 C#0 D#0 E#0 F#0 G#0"
  expect written(modes[6].translate(scale, modes[0]), root: "A") == "A0 Bb0 Cb0 Db0 Eb0 Fb0 Gb0"
}

test "Lydian and Locrian need no offsets for each other's notes in 22 divisions" {
  modes = seven_modes(22, 13)
  scale = tune("C4 D4 E4 F4 G4 A4 B4")
  expect written(modes[0].translate(scale, modes[6])) == "C4 D#4 E#4 F#4 G#4 A#4 B#4"
  expect written(modes[6].translate(scale, modes[0])) == "C4 Db4 Eb4 Fb4 Gb4 Ab4 Bb4"
}

test "an accidental that passes the next degree comes back from its own mode as it was" {
  major = seven_modes(22, 13)[1]
  expect written(major.translate(tune("E#4 Fb4 B#3 Cb4"), major)) == "E#4 Fb4 B#3 Cb4"

  // A bare pitch has no degree of its own.
  expect major.pitch(tune("E#4")[0]) == 99
  expect written([major.spell(99)]) == "F#4-1"
}

test "of two spellings that are as simple, the one nearer to the note's own degree wins" {
  // Ab4 has the same pitch.
  modes = seven_modes(17, 10)
  expect written(modes[0].translate(tune("F4"), modes[6], each(Prefer.all))) == "F#4"
}

test "only a note's own degree is tried beyond the two next to its pitch" {
  // C4+1 and B#3 have the same pitch.
  major = seven_modes(53, 31)[1]
  expect written(major.translate(tune("C4+1 B#3 B#3+1 C4+5"), major)) == "C4+1 B#3 B#3+1 C#4"
}

test "fewer accidentals beat the note's own degree" {
  modes = seven_modes(12, 7)
  expect written(modes[1].translate(tune("E#4 C##4 C#4 Db4"), modes[1])) == "F4 D4 C#4 Db4"
  expect written(modes[0].translate(tune("F4"), modes[6])) == "G4"

  major = seven_modes(19, 11)[1]
  expect written(major.translate(tune("C##4"), major)) == "Db4"
}

test "an own degree that's too far from its pitch for any offset is passed over" {
  narrow = Stack(12, 1, period: 3).scale(2).modes()[0]
  wide = Stack(12, 1, period: Int.max_value()).scale(2).modes()[0]
  note = Note { degree: each(-1, 1) * (Int.max_value() / 2) }
  expect narrow.translate([note], wide) == [wide.spell(narrow.pitch(note))]
}

fn expect_modes_read_each_other(scale: Scale) {
  modes = scale.modes()
  melody = List.filled_by(2 * scale.size, i => Note { degree: i - scale.size })
  for from in modes {
    for to in modes {
      for note in from.translate(melody, to) {
        expect note.offset == 0
        expect note.accidental is :flat | :natural | :sharp
      }
    }
  }
}

test "the modes of a small even scale need one sign at most for each other's notes" {
  for scale in small_scales(22).filter(scale => scale.is_even()) {
    expect_modes_read_each_other(scale)
  }
}

test "so do those of the first even scales of any stack" (interval: Int, period: Int) {
  stack = Stack(12, interval, period) catch _ { return }
  for scale in stack.family(max_size: 12).filter(scale => scale.is_even()) {
    expect_modes_read_each_other(scale)
  }
}

fn expect_no_larger_offset(mode: Mode, note: Note) {
  pitch = mode.pitch(note) catch _ { return }
  respelled = mode.translate([note], mode)[0]
  expect mode.pitch(respelled) == pitch
  expect i128(respelled.offset).abs() <= i128(note.offset).abs()
}

test "a small mode never gives one of its notes a larger offset" {
  for mode in small_modes(13) {
    for degree in -1..mode.scale.size {
      for accidental in Accidental.all {
        for offset in -2..=2 {
          expect_no_larger_offset(mode, Note { degree, accidental, offset })
        }
      }
    }
  }
}

test "nor does one of the first modes of any stack" (interval: Int, period: Int, note: Note) {
  stack = Stack(12, interval, period) catch _ { return }
  for scale in stack.family(max_size: 12) {
    for mode in scale.modes() { expect_no_larger_offset(mode, note) }
  }
}

test "nor does a huge mode, at the ends of Int" {
  for mode in extreme_modes() {
    for offset in [Int.min_value(), Int.max_value()] {
      for accidental in Accidental.all {
        for degree in -1..=1 {
          expect_no_larger_offset(mode, Note { degree, accidental, offset })
        }
      }
    }
  }
}

// In other divisions, a note keeps its size in cents.

test "a tune goes from 12 divisions to 24, where an offset counts quarter tones" {
  to = major(24, 14)
  translated = major(12, 7).translate(tune("C4 F#4 Bb4 C4+1"), to)
  expect translated == tune("C4 F#4 Bb4 C#4")
  expect translated.map(note => to.pitch(note)) == [96, 108, 116, 98]
}

test "a tune with no quarter tones goes from 24 divisions to 12" {
  to = major(12, 7)
  translated = major(24, 14).translate(tune("E4 G#3 C4+2 B-1"), to)
  expect translated == tune("E4 G#3 C#4 B-1")
  expect translated.map(note => to.pitch(note)) == [52, 44, 49, -1]
}

test "a pitch that the other mode lacks gets one of that mode's accidentals" {
  translated = major(12, 7).translate(tune("C4 D4 E4 F4 G4"), mode_with(Stack(24, 7), "LsLsLss"))
  expect written(translated, root: "A") == "A4 B4 C#4 Db4 E4"
}

test "neither number of divisions has to be a multiple of the other" {
  to = mode_with(Stack(15, 2), "Lssssss")
  translated = major(12, 7).translate(tune("C4 E4 G#4"), to)
  expect written(translated, root: "A") == "A4 C4 E#4"
  expect translated.map(note => to.pitch(note)) == [60, 65, 70]
}

test "`prefer` settles a tie on the way to another size in other divisions" {
  (melody, to) = (tune("C0 C#0 D#0 F#0"), mode_with(Stack(36, 21), "ssLsL"))
  expect written(major(12, 7).translate(melody, to), to, root: "A") == "A0 A#0 B#0 Db0"
  expect written(major(12, 7).translate(melody, to, :flats), to, root: "A") == "A0 Bb0 Cb0 Db0"
}

test "a note keeps its own degree between 22 divisions and 44, either way" {
  (coarse, fine) = (major(22, 13), major(44, 26))
  finer = coarse.translate(tune("E#4 Fb4 C4+1"), fine, each(Prefer.all))
  expect written(finer) == "E#4 Fb4 Db4"
  expect finer.map(note => fine.pitch(note)) == [198, 188, 178]

  coarser = fine.translate(tune("E#4 Fb4 C4+2"), coarse)
  expect written(coarser) == "E#4 Fb4 Db4"
  expect coarser.map(note => coarse.pitch(note)) == [99, 94, 89]
  expect fine.translate(tune("E#4 Fb4 C4+1"), coarse) fails e
    and "{e}" == "a melody in 44 divisions can't keep its pitches in 22"
}

test "a note goes to the finest divisions and back" {
  translated = major(12, 7).translate(tune("G7"), finest_major())
  expect translated == tune("G7")
  expect finest_major().pitch(translated[0]) == 9_100_000_000_000_000_000
  expect finest_major().translate(translated, major(12, 7)) == tune("G7")
}

test "the highest and lowest pitches can be reached from other divisions" {
  (top, bottom) = (Int.max_value(), Int.min_value())
  expect two_notes(7).pitch(two_notes(1).translate([at_pitch(top / 7)], two_notes(7))[0]) == top
  expect two_notes(2).pitch(two_notes(1).translate([at_pitch(bottom / 2)], two_notes(2))[0])
    == bottom
}

// A melody is refused only for a note that's between two divisions or out of range.

test "an empty melody translates to an empty one" {
  expect major(12, 7).translate([], each(pentatonic(), major(24, 14), major(25, 14))).is_empty()
}

test "a melody is refused if its pitches can't be kept" {
  expect major(19, 11).translate(plain([1]), pentatonic()) fails DifferentDivisions {
    from: 19,
    to: 12,
  }

  expect major(12, 7).translate(plain([0, Int.max_value()]), pentatonic()) fails OutOfRange {}
}

test "a note between two of the other mode's divisions is refused, and never rounded" {
  expect major(24, 14)
    .translate(tune(each("C4 C4+1", "C-1-1 C4")), major(12, 7)) fails DifferentDivisions {
      from: 24,
      to: 12,
    }

  expect major(12, 7).translate(tune("C4 D4"), major(31, 18)) fails DifferentDivisions {
    from: 12,
    to: 31,
  }

  expect finest_major().translate(tune("G7+1"), major(12, 7)) fails DifferentDivisions { .. }

  // Every tuning has the root's octaves.
  expect major(12, 7).translate(tune("C-1 C4"), major(31, 18)) == tune("C-1 C4")
}

test "a note that's out of range in either mode's divisions isn't translated" {
  expect major(12, 7).translate(tune(each("A7", "C-8")), finest_major()) fails OutOfRange {}
  expect finest_major().translate(tune(each("A7", "C-8")), major(12, 7)) fails OutOfRange {}

  // That's the reason given even if it, or an earlier note, is also between two divisions.
  high = at_pitch(Int.max_value())
  expect major(12, 7).translate(tune(each("", "D4")) + [high], major(31, 18)) fails OutOfRange {}
}

// Every spelling is the model's.

// The pitches are the melody's own, in the divisions of `to`.
fn expect_spelled_as_modeled(from: Mode, melody: [Note], to: Mode, pitches: [Int]) {
  (sharps, flats) = (from.translate(melody, to), from.translate(melody, to, :flats))
  expect from.translate(melody, to, :sharps) == sharps
  for i, note in melody {
    if from.scale.size == to.scale.size {
      simplest = simplest_notes(to, pitches[i], own: note.degree)
      expect sharps[i] == simplest.min_by(other => (other.degree - note.degree).abs())
      expect flats[i] == sharps[i]
    } else {
      simplest = simplest_notes(to, pitches[i])
      expect sharps[i] == simplest.first()
      expect flats[i] == simplest.last()
    }
  }
}

// The first and last mode of each scale, with periods of less than an octave, one and more.
fn assorted_modes() -> List<Mode> {
  stacks = [
    Stack(24, 14),
    Stack(24, 10),
    Stack(24, 7),
    Stack(24, 5, period: 12),
    Stack(24, 11, period: 38),
  ]
  stacks.flat_map(stack => stack.family(max_size: 10)).flat_map(scale => {
    modes = scale.modes()
    [modes[0], modes[scale.size - 1]]
  })
}

fn assorted_notes() -> List<Note> {
  var notes = List<Note>()
  for degree in -3..=4 {
    for accidental in Accidental.all { notes.push(Note { degree, accidental }) }
    notes.push(Note { degree, offset: 1 })
  }

  notes
}

test "a melody gets the model's spellings between any two modes, related or not" {
  (modes, melody) = (assorted_modes(), assorted_notes())
  for from in modes {
    pitches = melody.map(note => from.pitch(note))
    for to in modes { expect_spelled_as_modeled(from, melody, to, pitches) }
  }
}

test "between any two small modes, a note gets the model's spelling or has none" {
  for from in mixed_modes() {
    for to in mixed_modes() {
      (from_divisions, to_divisions) = (from.scale.stack.divisions, to.scale.stack.divisions)
      for pitch in -from_divisions..=from_divisions {
        melody = [from.spell(pitch)]
        if pitch * to_divisions % from_divisions == 0 {
          expect_spelled_as_modeled(from, melody, to, [pitch * to_divisions / from_divisions])
        } else {
          expect from.translate(melody, to) fails DifferentDivisions { .. }
        }
      }
    }
  }
}
