// Between modes of one size, a translated note may keep its own degree.

import scales { Mode, Notation, Prefer, Stack }

// The brightest mode comes first, so those of fifths run from Lydian and major to Locrian.
fn seven_modes(divisions: Int, interval: Int) -> List<Mode> {
  Stack(divisions, interval).scale(7).modes()
}

// Reads a melody in one mode's letters, and writes its translation in the other's.
fn translated(text: Str, from: Mode, to: Mode, root: Str = "C", prefer: Prefer = :sharps) -> Text {
  (source, target) = (Notation.lettered(from, root), Notation.lettered(to, root))
  melody = text.words().map(word => source.read(word))
  from.translate(melody, to, prefer).map(note => target.write(note)).join(" ")
}

test "a scale keeps its seven letters where a sharp is wider than the small step" {
  modes = seven_modes(19, 6)
  scale = "A0 B0 C0 D0 E0 F0 G0"
  expect translated(scale, modes[0], modes[6], root: "A") == "A0 B#0 C#0 D#0 E#0 F#0 G#0"
  expect translated(scale, modes[6], modes[0], root: "A") == "A0 Bb0 Cb0 Db0 Eb0 Fb0 Gb0"
}

test "Lydian and Locrian need no offsets for each other's notes in 22 divisions" {
  modes = seven_modes(22, 13)
  scale = "C4 D4 E4 F4 G4 A4 B4"
  expect translated(scale, modes[0], modes[6]) == "C4 D#4 E#4 F#4 G#4 A#4 B#4"
  expect translated(scale, modes[6], modes[0]) == "C4 Db4 Eb4 Fb4 Gb4 Ab4 Bb4"
}

test "an accidental that passes the next degree comes back from its own mode as it was" {
  major = seven_modes(22, 13)[1]
  expect translated("E#4 Fb4 B#3 Cb4", major, major) == "E#4 Fb4 B#3 Cb4"

  // A bare pitch has no degree of its own.
  names = Notation.lettered(major, root: "C")
  expect major.pitch(names.read("E#4")) == 99
  expect names.write(major.spell(99)) == "F#4-1"
}
