import scales { Accidental, DifferentDivisions, Mode, Note, OutOfRange, Prefer, Stack }
import ./samples { major, simplest_notes, small_modes }

fn plain(degrees: [Int]) -> List<Note> { degrees.map(degree => Note { degree }) }

// The notes C, D, E, G and A.
fn pentatonic() -> Mode {
  Stack(12, 7).scale(5).mode_on(0) else panic("0 is always a note")
}

test "a pentatonic tune keeps its pitches in the major scale" {
  expect pentatonic().translate(plain([-1, 0, 2, 3, 5]), major(12, 7)) == plain([-2, 0, 2, 4, 7])
}

test "a note that the other scale lacks gets an accidental" {
  expect major(12, 7).translate(plain([3, 6]), pentatonic())
    == [Note { degree: 2, accidental: :sharp }, Note { degree: 5, accidental: :flat }]

  expect major(12, 7).translate([Note { degree: 0, offset: 1 }], pentatonic(), :flats)
    == [Note { degree: 1, accidental: :flat }]
}

test "Lydian has a sharp fourth and Locrian a flat fifth, though they sound the same" {
  modes = major(12, 7).scale.modes()
  prefer = each(Prefer.all)
  expect modes[0].translate(plain([3]), modes[1], prefer)
    == [Note { degree: 3, accidental: :sharp }]
  expect modes[6].translate(plain([4]), modes[1], prefer) == [Note { degree: 4, accidental: :flat }]
}

test "a tie goes toward the note's own degree in a different scale of the same size" {
  // Its pitches are 0, 1, 2, 3, 4, 5 and 6, which fall on or between the major scale's.
  cluster = Stack(12, 1).scale(7).mode_on(0) else panic("0 is always a note")
  melody = [Note { degree: 0, offset: 1 }, Note { degree: 1 }, Note { degree: 3 }]
  expect cluster.translate(melody, major(12, 7), each(Prefer.all)) == [
    Note { degree: 0, accidental: :sharp },
    Note { degree: 1, accidental: :flat },
    Note { degree: 2, accidental: :flat },
  ]
}

test "a tie goes to `prefer` on the way to a larger scale or a smaller one" {
  // Both notes are the pitch between C and D, in either scale.
  melody = [Note { degree: 0, offset: 1 }, Note { degree: 1, offset: -1 }]
  (sharp, flat) = (Note { degree: 0, accidental: :sharp }, Note { degree: 1, accidental: :flat })
  for (from, to) in [(pentatonic(), major(12, 7)), (major(12, 7), pentatonic())] {
    expect from.translate(melody, to) == [sharp, sharp]
    expect from.translate(melody, to, :sharps) == [sharp, sharp]
    expect from.translate(melody, to, :flats) == [flat, flat]
  }
}

// The first and last mode of each scale, with periods of less than an octave, one and more.
fn assorted_modes() -> List<Mode> {
  stacks = [
    Stack(24, 14),
    Stack(24, 10),
    Stack(24, 7),
    Stack(24, 5, period: 12),
    Stack(24, 11, period: 38),
  ]
  stacks.flat_map(stack => stack.family(max_size: 10)).flat_map(scale => {
    modes = scale.modes()
    [modes[0], modes[scale.size - 1]]
  })
}

fn assorted_notes() -> List<Note> {
  var notes = List<Note>()
  for degree in -3..=4 {
    for accidental in Accidental.all { notes.push(Note { degree, accidental }) }
    notes.push(Note { degree, offset: 1 })
  }

  notes
}

test "a melody gets the model's spellings between any two modes, related or not" {
  (modes, melody) = (assorted_modes(), assorted_notes())
  for from in modes {
    for to in modes {
      (sharps, flats) = (from.translate(melody, to, :sharps), from.translate(melody, to, :flats))
      for i, note in melody {
        if from.scale.size == to.scale.size {
          simplest = simplest_notes(to, from.pitch(note), own: note.degree)
          expect sharps[i] == simplest.min_by(other => (other.degree - note.degree).abs())
          expect flats[i] == sharps[i]
        } else {
          simplest = simplest_notes(to, from.pitch(note))
          expect sharps[i] == simplest.first()
          expect flats[i] == simplest.last()
        }
      }
    }
  }
}

test "fitting moves a note to the nearest degree, and down on a tie" {
  expect major(12, 7).fit(plain([0, 3, 6]), pentatonic()) == plain([0, 2, 5])
  expect [-1, 1].map(pitch => pentatonic().nearest(pitch)) == plain([0, 0])
}

test "an empty melody stays empty" {
  expect major(12, 7).translate([], pentatonic()).is_empty()
  expect major(12, 7).fit([], pentatonic()).is_empty()
}

test "a melody is refused if its pitches can't be kept" {
  expect major(19, 11).translate(plain([1]), pentatonic()) fails DifferentDivisions {
    from: 19,
    to: 12,
  }

  expect major(12, 7).translate(plain([0, Int.max_value()]), pentatonic()) fails OutOfRange {}
  expect major(12, 7).fit(plain([0, Int.max_value()]), pentatonic()) fails OutOfRange {}
}

test "a melody goes to a child without accidentals, and comes back as it was" {
  melody = plain([0, 1, 1, -4, 9, 2, -1])
  for mode in small_modes(13) {
    for child in mode.scale.children() {
      to = child.mode_on(mode.root()) else panic("a child has its parent's notes")
      translated = mode.translate(melody, to)
      expect translated.all(note => note.is_plain())
      expect translated.map(note => to.pitch(note)) == melody.map(note => mode.pitch(note))
      expect to.translate(translated, mode) == melody
      expect to.fit(translated, mode) == melody
    }
  }
}

test "the nearest degree is the one that a search finds" {
  for mode in small_modes(11) {
    size = mode.scale.size
    notes = List.filled_by(2 * size + 1, i => Note { degree: i - size })
    for pitch in -mode.scale.stack.period..=mode.scale.stack.period {
      expect mode.nearest(pitch) == notes.min_by(note => (mode.pitch(note) - pitch).abs())
    }
  }
}
