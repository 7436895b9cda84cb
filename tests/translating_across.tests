// Translating a melody to a mode in other divisions.

import scales { DifferentDivisions, Mode, Notation, Note, OutOfRange, Prefer, Stack }
import ./samples { at_pitch, finest_major, major, mixed_modes, simplest_notes, tune, two_notes }

fn mode_with(pattern: Str, divisions: Int, interval: Int) -> Mode {
  modes = Stack(divisions, interval).scale(pattern.size).modes()
  modes.first_where(mode => mode.pattern() == pattern) else panic("the scale has that mode")
}

// Translates from major in 12 divisions, and writes the result in letters from A.
fn lettered(text: Str, to: Mode, prefer: Prefer = :sharps) -> Text {
  names = Notation.lettered(to)
  major(12, 7).translate(tune(text), to, prefer).map(note => names.write(note)).join(" ")
}

test "a tune goes from 12 divisions to 24, where an offset counts quarter tones" {
  to = major(24, 14)
  translated = major(12, 7).translate(tune("C4 F#4 Bb4 C4+1"), to)
  expect translated == tune("C4 F#4 Bb4 C#4")
  expect translated.map(note => to.pitch(note)) == [96, 108, 116, 98]
}

test "a tune with no quarter tones goes from 24 divisions to 12" {
  to = major(12, 7)
  translated = major(24, 14).translate(tune("E4 G#3 C4+2 B-1"), to)
  expect translated == tune("E4 G#3 C#4 B-1")
  expect translated.map(note => to.pitch(note)) == [52, 44, 49, -1]
}

test "a pitch that the other mode lacks gets one of that mode's accidentals" {
  expect lettered("C4 D4 E4 F4 G4", mode_with("LsLsLss", 24, 7)) == "A4 B4 C#4 Db4 E4"
}

test "neither number of divisions has to be a multiple of the other" {
  to = mode_with("Lssssss", 15, 2)
  expect lettered("C4 E4 G#4", to) == "A4 C4 E#4"
  expect major(12, 7).translate(tune("C4 E4 G#4"), to).map(note => to.pitch(note)) == [60, 65, 70]
}

test "`prefer` settles a tie on the way to another size in other divisions" {
  to = mode_with("ssLsL", 36, 21)
  expect lettered("C0 C#0 D#0 F#0", to) == "A0 A#0 B#0 Db0"
  expect lettered("C0 C#0 D#0 F#0", to, :flats) == "A0 Bb0 Cb0 Db0"
}

test "an empty melody translates to an empty one" {
  expect major(12, 7).translate([], major(each(24, 25), 14)).is_empty()
}

test "a note between two of the other mode's divisions is refused, and never rounded" {
  expect major(24, 14)
    .translate(tune(each("C4 C4+1", "C-1-1 C4")), major(12, 7)) fails DifferentDivisions {
      from: 24,
      to: 12,
    }

  expect major(12, 7).translate(tune("C4 D4"), major(31, 18)) fails DifferentDivisions {
    from: 12,
    to: 31,
  }

  expect finest_major().translate(tune("G7+1"), major(12, 7)) fails DifferentDivisions { .. }

  // Every tuning has the root's octaves.
  expect major(12, 7).translate(tune("C-1 C4"), major(31, 18)) == tune("C-1 C4")
}

test "a note goes to the finest divisions and back" {
  translated = major(12, 7).translate(tune("G7"), finest_major())
  expect translated == tune("G7")
  expect finest_major().pitch(translated[0]) == 9_100_000_000_000_000_000
  expect finest_major().translate(translated, major(12, 7)) == tune("G7")
}

test "a note that's out of range in either mode's divisions isn't translated" {
  expect major(12, 7).translate(tune(each("A7", "C-8")), finest_major()) fails OutOfRange {}
  expect finest_major().translate(tune(each("A7", "C-8")), major(12, 7)) fails OutOfRange {}

  // That's the reason given even if it, or an earlier note, is also between two divisions.
  high = at_pitch(Int.max_value())
  expect major(12, 7).translate(tune(each("", "D4")) + [high], major(31, 18)) fails OutOfRange {}
}

test "the highest and lowest pitches can be reached from other divisions" {
  (top, bottom) = (Int.max_value(), Int.min_value())
  expect two_notes(7).pitch(two_notes(1).translate([at_pitch(top / 7)], two_notes(7))[0]) == top
  expect two_notes(2).pitch(two_notes(1).translate([at_pitch(bottom / 2)], two_notes(2))[0])
    == bottom
}

test "between any two small modes, a note gets the model's spelling or has none" {
  for from in mixed_modes() {
    for to in mixed_modes() {
      (from_divisions, to_divisions) = (from.scale.stack.divisions, to.scale.stack.divisions)
      for pitch in -from_divisions..=from_divisions {
        note = from.spell(pitch)
        if pitch * to_divisions % from_divisions != 0 {
          expect from.translate([note], to) fails DifferentDivisions { .. }
          continue
        }

        same = pitch * to_divisions / from_divisions
        (sharp, flat) = (from.translate([note], to)[0], from.translate([note], to, :flats)[0])
        if from.scale.size == to.scale.size {
          simplest = simplest_notes(to, same, own: note.degree)
          expect sharp == simplest.min_by(other => (other.degree - note.degree).abs())
          expect flat == sharp
        } else {
          expect sharp == simplest_notes(to, same).first()
          expect flat == simplest_notes(to, same).last()
        }
      }
    }
  }
}
