import scales { Note, OutOfRange, Prefer, Stack }
import ./samples { extreme_modes, major, simplest_notes, small_modes }

test "degrees run on through the periods" {
  mode = major(12, 7)
  expect [-8, -1, 0, 2, 7, 11].map(degree => mode.pitch(Note { degree })) == [-13, -1, 0, 4, 12, 19]
}

test "a black key is a sharp or a flat, as the caller prefers" {
  mode = major(12, 7)
  expect mode.spell(1) == Note { degree: 0, accidental: :sharp }
  expect mode.spell(1, :flats) == Note { degree: 1, accidental: :flat }
  expect mode.spell(5, each(Prefer.all)) == Note { degree: 3 }
}

test "31 divisions tell sharps from flats, and need double ones" {
  expect [1, 2, 3, 4].map(pitch => major(31, 18).spell(pitch)) == [
    Note { degree: 1, accidental: :double_flat },
    Note { degree: 0, accidental: :sharp },
    Note { degree: 1, accidental: :flat },
    Note { degree: 0, accidental: :double_sharp },
  ]
}

test "a quarter tone, which no stack of fifths reaches, gets an offset" {
  mode = major(24, 14)
  expect mode.spell(9) == Note { degree: 2, offset: 1 }
  expect mode.spell(9, :flats) == Note { degree: 3, offset: -1 }
  expect mode.spell(1, each(Prefer.all)) == Note { degree: 0, offset: 1 }
}

test "where no accidental on either side is exact, the smallest offset still wins" {
  // C and D are 9 divisions apart, and a sharp is 5.
  expect List.filled_by(8, i => major(53, 31).spell(i + 1)) == [
    Note { degree: 0, offset: 1 },
    Note { degree: 0, offset: 2 },
    Note { degree: 1, accidental: :flat, offset: -1 },
    Note { degree: 1, accidental: :flat },
    Note { degree: 0, accidental: :sharp },
    Note { degree: 0, accidental: :sharp, offset: 1 },
    Note { degree: 1, offset: -2 },
    Note { degree: 1, offset: -1 },
  ]
}

test "a bare pitch isn't spelled from a degree further away, even if its accidental is exact" {
  // E, F and G are at 8, 9 and 13, and a sharp is 3.
  mode = major(22, 13)
  e_sharp = Note { degree: 2, accidental: :sharp }
  respelled = Note { degree: 3, accidental: :sharp, offset: -1 }
  expect mode.pitch(e_sharp) == 11
  expect mode.spell(11) == respelled
}

// Only wide steps leave room for a choice of offsets, so these have few notes in a long period.
test "a pitch gets the model's simplest spelling, and `prefer` only settles a tie" {
  for interval in 1..41 {
    for scale in Stack(12, interval, period: 41).family(max_size: 7) {
      for mode in scale.modes() {
        for pitch in -41..=41 {
          simplest = simplest_notes(mode, pitch)
          expect mode.spell(pitch, :sharps) == simplest.first()
          expect mode.spell(pitch, :flats) == simplest.last()
        }
      }
    }
  }
}

test "every pitch of every small mode is spelled from a degree next to it" {
  for mode in small_modes(11) {
    period = mode.scale.stack.period
    for pitch in -period - 1..=period + 1 {
      for prefer in Prefer.all {
        note = mode.spell(pitch, prefer)
        expect mode.pitch(note) == pitch
        expect simplest_notes(mode, pitch).has(note)
        expect note.is_plain() == mode.pitches().has(pitch.floor_mod(period))
        expect mode.pitch(Note { degree: note.degree - 1 }) < pitch
        expect mode.pitch(Note { degree: note.degree + 1 }) > pitch
      }
    }
  }
}

test "the highest and lowest pitches can be spelled" {
  for mode in extreme_modes() {
    for pitch in [Int.min_value(), Int.min_value() + 1, -1, Int.max_value() - 1, Int.max_value()] {
      for prefer in Prefer.all { expect mode.pitch(mode.spell(pitch, prefer)) == pitch }
    }
  }
}

test "a note whose pitch doesn't fit is refused" {
  mode = major(12, 7)
  expect mode.pitch(Note { degree: each(Int.min_value(), Int.max_value()) }) fails OutOfRange {}
  expect mode.pitch(Note { degree: 1, offset: Int.max_value() }) fails OutOfRange {}
}
