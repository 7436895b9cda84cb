import scales { DifferentDivisions, Mode, Note, OutOfRange, Prefer, Stack }
import ./samples { extreme_modes, major, small_modes }

fn plain(degrees: [Int]) -> List<Note> { degrees.map(degree => Note { degree }) }

// The notes C, D, E, G and A.
fn pentatonic() -> Mode {
  Stack(12, 7).scale(5).mode_on(0) else panic("0 is always a note")
}

test "a pentatonic tune keeps its pitches in the major scale" {
  expect pentatonic().translate(plain([-1, 0, 2, 3, 5]), major(12, 7)) == plain([-2, 0, 2, 4, 7])
}

test "a note that the other scale lacks gets an accidental" {
  expect major(12, 7).translate(plain([3, 6]), pentatonic())
    == [Note { degree: 2, accidental: :sharp }, Note { degree: 5, accidental: :flat }]

  expect major(12, 7).translate([Note { degree: 0, offset: 1 }], pentatonic(), :flats)
    == [Note { degree: 1, accidental: :flat }]
}

test "Lydian has a sharp fourth and Locrian a flat fifth, though they sound the same" {
  modes = major(12, 7).scale.modes()
  prefer = each(Prefer.all)
  expect modes[0].translate(plain([3]), modes[1], prefer)
    == [Note { degree: 3, accidental: :sharp }]
  expect modes[6].translate(plain([4]), modes[1], prefer) == [Note { degree: 4, accidental: :flat }]
}

test "fitting moves a note to the nearest degree, and down on a tie" {
  expect major(12, 7).fit(plain([0, 3, 6]), pentatonic()) == plain([0, 2, 5])
  expect [-1, 1].map(pitch => pentatonic().nearest(pitch)) == plain([0, 0])
}

test "an empty melody stays empty" {
  expect major(12, 7).translate([], pentatonic()).is_empty()
  expect major(12, 7).fit([], pentatonic()).is_empty()
}

test "a melody is refused if its pitches can't be kept" {
  expect major(19, 11).translate(plain([1]), pentatonic()) fails DifferentDivisions {
    from: 19,
    to: 12,
  }

  expect major(19, 11).fit(plain([1]), pentatonic()) fails DifferentDivisions { from: 19, to: 12 }
  expect major(12, 7).translate(plain([0, Int.max_value()]), pentatonic()) fails OutOfRange {}
  expect major(12, 7).fit(plain([0, Int.max_value()]), pentatonic()) fails OutOfRange {}
}

test "a melody goes to a child without accidentals, and comes back as it was" {
  melody = plain([0, 1, 1, -4, 9, 2, -1])
  for mode in small_modes(13) {
    for child in mode.scale.children() {
      to = child.mode_on(mode.root()) else panic("a child has its parent's notes")
      translated = mode.translate(melody, to)
      expect translated.all(note => note.is_plain())
      expect translated.map(note => to.pitch(note)) == melody.map(note => mode.pitch(note))
      expect to.translate(translated, mode) == melody
      expect to.fit(translated, mode) == melody
    }
  }
}

test "the nearest degree is the one that a search finds" {
  for mode in small_modes(11) {
    size = mode.scale.size
    notes = List.filled_by(2 * size + 1, i => Note { degree: i - size })
    for pitch in -mode.scale.stack.period..=mode.scale.stack.period {
      expect mode.nearest(pitch) == notes.min_by(note => (mode.pitch(note) - pitch).abs())
    }
  }
}

test "the highest and lowest pitches have a nearest degree" {
  for mode in extreme_modes() {
    expect mode.nearest(Int.min_value()).degree < 0
    expect mode.nearest(Int.max_value()).degree > 0
  }
}
