import scales { Note, OutOfRange }
import ./samples { major, pentatonic, plain, small_modes }

test "fitting moves a note to the nearest degree, and down on a tie" {
  expect major(12, 7).fit(plain([0, 3, 6]), pentatonic()) == plain([0, 2, 5])
  expect [-1, 1].map(pitch => pentatonic().nearest(pitch)) == plain([0, 0])
}

test "an empty melody stays empty" { expect major(12, 7).fit([], pentatonic()).is_empty() }

test "a melody with a note that has no pitch isn't fitted" {
  expect major(12, 7).fit(plain([0, Int.max_value()]), pentatonic()) fails OutOfRange {}
}

test "the nearest degree is the one that a search finds" {
  for mode in small_modes(11) {
    size = mode.scale.size
    notes = List.filled_by(2 * size + 1, i => Note { degree: i - size })
    for pitch in -mode.scale.stack.period..=mode.scale.stack.period {
      expect mode.nearest(pitch) == notes.min_by(note => (mode.pitch(note) - pitch).abs())
    }
  }
}
