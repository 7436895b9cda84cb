// Fitting a melody to a mode's own notes, and finding the note that's nearest to one pitch.

import big { Integer }
import scales { Mode, Note, OutOfRange, Stack }
import ./model
import ./samples {
  a_minor, at_pitch, extreme_modes, finest_major, major, mixed_modes, mode_with, model_pitches,
  nine_in_a_twelfth, pentatonic, plain, small_modes, tune, two_notes, written,
}

test "fitting moves a note to the nearest degree, and down on a tie" {
  expect major(12, 7).fit(plain([0, 3, 6]), pentatonic()) == plain([0, 2, 5])
  expect [-1, 1].map(pitch => pentatonic().nearest(pitch)) == plain([0, 0])
}

test "a note takes the degree that's nearest in cents" {
  // C# is 77 cents above C, and Db is 116.
  expect major(31, 18).fit(tune("C#4 Db4 E4 C#-1 Db-1"), major(12, 7)) == tune("C4 D4 E4 C-1 D-1")
}

test "a tie in cents goes down, on either side of the root" {
  expect major(12, 7).fit(tune("F#4 F#-1"), major(24, 14)) == tune("F4 F-1")

  // These are midway between E and F, which are one division apart in 12.
  expect major(24, 14).fit(tune("E4+1 E-1+1"), major(12, 7)) == tune("E4 E-1")
}

test "two notes may take the same degree" {
  to = mode_with(Stack(22, 3), "ssLssss")
  melody = major(12, 7).fit(tune("C4 D4 E4 F4 F#4 G4 A4 B4"), to)
  expect written(melody, root: "A") == "A4 B4 C4 D4 D4 E4 F4 G4"
  expect melody.map(note => to.pitch(note)) == [88, 91, 94, 98, 98, 101, 104, 107]
}

test "the periods may differ as well as the divisions" {
  melody = tune("A0 B0 C0 D0 A1", nine_in_a_twelfth(), root: "A")
  expect nine_in_a_twelfth().fit(melody, major(12, 7)) == tune("C0 D0 E0 G0 G1")
}

test "the smallest part of a division settles what would be a tie" {
  // The first is midway between C7 and D7, and the second between E7 and F7.
  midways = [8_500_000_000_000_000_000, 8_850_000_000_000_000_000]
  for (nudge, expected) in [(-1, "C7 E7"), (0, "C7 E7"), (1, "D7 F7")] {
    melody = midways.map(pitch => at_pitch(pitch + nudge))
    expect finest_major().fit(melody, major(12, 7)) == tune(expected)
  }
}

test "an empty melody fits to an empty one" {
  expect major(12, 7).fit([], each(pentatonic(), major(24, 14), major(25, 14))).is_empty()
}

// A note is refused if it's out of range, or if its nearest note is.

test "a melody with a note that has no pitch isn't fitted" {
  expect major(12, 7).fit(plain([0, Int.max_value()]), pentatonic()) fails OutOfRange {}
}

test "a note that's out of range in either mode's divisions isn't fitted" {
  expect major(12, 7).fit(tune("G7"), finest_major()) == tune("G7")
  expect major(12, 7).fit(tune(each("A7", "C-8")), finest_major()) fails OutOfRange {}
  expect finest_major().fit(tune(each("A7", "C-8")), major(12, 7)) fails OutOfRange {}
}

test "the range ends exactly at the highest and lowest Int" {
  (top, bottom) = (Int.max_value(), Int.min_value())

  // The first has a note at both ends, and the second at the lowest.
  to = mode_with(Stack(top, 3, period: 5), "sL")
  minor = mode_with(Stack(24, 14), "LsLLsLL")
  from = two_notes(top - 1)
  expect to.pitch(from.fit([at_pitch(top - 1)], to)[0]) == top
  expect minor.pitch(major(12, 7).fit([at_pitch(bottom / 2)], minor)[0]) == bottom

  // The nearest notes to the same two pitches are beyond the ends here.
  expect from.fit([at_pitch(top - 1)], two_notes(top)) fails OutOfRange {}
  expect major(12, 7).fit([at_pitch(bottom / 2)], major(24, 14)) fails OutOfRange {}

  // Each of these is beyond an end by less than a division.
  expect from.fit([at_pitch(-top)], to) fails OutOfRange {}
  expect major(24, 14).fit([at_pitch(top / 3 * 2 + 1)], major(36, 21)) fails OutOfRange {}
}

const out_of_range = "the note is too high or too low"

fn fitted(pitch: Int, to: Mode) -> Note { major(12, 7).fit([at_pitch(pitch)], to)[0] }

test "the lowest pitch is refused in minor, where a tie goes down to a note that has no pitch" {
  (minor, lowest) = (a_minor(), Int.min_value())
  expect minor.nearest(lowest) fails e and "{e}" == out_of_range
  expect fitted(lowest, minor) fails e and "{e}" == out_of_range
  expect minor.pitch(minor.nearest(lowest + 1)) == lowest + 1
  expect minor.pitch(fitted(lowest + 1, minor)) == lowest + 1
}

test "the highest pitch is refused if its nearest note is higher, though a farther one fits" {
  (mode, highest) = (mode_with(Stack(12, 7), "LsLss"), Int.max_value())
  expect mode.nearest(highest) fails e and "{e}" == out_of_range
  expect fitted(highest, mode) fails e and "{e}" == out_of_range
  expect mode.pitch(mode.nearest(highest - 1)) == highest - 2
  expect mode.pitch(fitted(highest - 1, mode)) == highest - 2
}

// Every nearest note is the one that the model's search finds.

fn search(mode: Mode, height: Int, units: Int = 1) -> model.Nearest {
  model.nearest_note(model_pitches(mode), mode.scale.stack.period, height, units)
}

test "the nearest degree is the one that a search finds" {
  for mode in small_modes(11) {
    for pitch in -mode.scale.stack.period..=mode.scale.stack.period {
      expect mode.nearest(pitch) == Note { degree: Int(search(mode, pitch).degree) }
    }
  }
}

test "between any two small modes, a note takes the degree that a search finds" {
  for from in mixed_modes() {
    for to in mixed_modes() {
      (from_divisions, to_divisions) = (from.scale.stack.divisions, to.scale.stack.divisions)
      for pitch in -from_divisions..=from_divisions {
        found = search(to, pitch * to_divisions, units: from_divisions)
        expect from.fit([at_pitch(pitch)], to) == [Note { degree: Int(found.degree) }]
      }
    }
  }
}

test "near either end, a pitch takes the note that a search finds, or is refused if that has none" {
  inward = each(0..12)
  pitch = each(Int.min_value() + inward, Int.max_value() - inward)
  for mode in extreme_modes() + small_modes(11) {
    found = search(mode, pitch)
    if Int.of(found.pitch) is none {
      expect mode.nearest(pitch) fails OutOfRange {}
      expect mode.fit([at_pitch(0), at_pitch(pitch)], mode) fails OutOfRange {}
    } else {
      expect mode.nearest(pitch) == Note { degree: Int(found.degree) }
      expect mode.fit([at_pitch(pitch)], mode) == [Note { degree: Int(found.degree) }]
    }
  }
}

type Divisions = Int where it > 0

test "in any divisions, neither neighbor is nearer" (from: Divisions, to: Divisions, pitch: Int) {
  size = Integer.from_int(pitch).mul_int(to)
  is_in_range = Integer.from_int(Int.min_value()).mul_int(from).compare(size) <= 0
    and Integer.from_int(Int.max_value()).mul_int(from).compare(size) >= 0

  // The highest note with a pitch is 2 below the highest Int, and the next is 1 above it. The
  // lowest Int is nearer to a note above it.
  midway = Integer.from_int(Int.max_value()).mul_int(2).add_int(-1)
  if not is_in_range or size.mul_int(2).compare(midway.mul_int(from)) > 0 {
    expect two_notes(from).fit([at_pitch(pitch)], two_notes(to)) fails OutOfRange {}
    return
  }

  degree = two_notes(from).fit([at_pitch(pitch)], two_notes(to))[0].degree
  distances = [degree - 1, degree, degree + 1].map(other => {
    reached = Integer.from_int(other.floor_div(2)).mul_int(5).add_int(3 * other.floor_mod(2))
    reached.mul_int(from).sub(size).abs()
  })

  expect distances[1].compare(distances[0]) < 0
  expect distances[1].compare(distances[2]) <= 0
}
