// What a caller's users are shown when something is refused.

import scales { Keyboard, Notation, Note, Stack }
import ./samples { major }

test "a refused stack says what's wrong with it" {
  expect Stack(0, 7) fails e and "{e}" == "an octave needs at least one division"
  expect Stack(12, 7, period: 0) fails e and "{e}" == "a period needs at least one division"
  expect Stack(12, 24) fails e
    and "{e}" == "the interval folds onto the first note, so it adds no others"
}

test "a refused size says what steps it has" {
  fifths = Stack(24, 14)
  expect fifths.scale(1) fails e and "{e}" == "a scale needs at least two notes"
  expect fifths.scale(6) fails e and "{e}" == "it has steps of 6, 4 and 2"
  expect fifths.scale(12) fails e and "{e}" == "all of its steps are 2"
  expect fifths.scale(13) fails e and "{e}" == "the stack has only 12 different notes"
}

test "refused names say which is at fault" {
  mode = Stack(12, 7).scale(2).modes()[0]
  expect Notation(mode, ["C"]) fails e and "{e}" == "the mode needs 2 names"
  expect Notation(mode, ["C", "Bb"]) fails e
    and "{e}" == `the name "Bb" is empty, or has a digit or one of # b + -`
  expect Notation(mode, ["C", "C"]) fails e and "{e}" == `two degrees are named "C"`
  expect Notation.lettered(mode, "C") fails e and "{e}" == `the scale has no letter "C"`
}

test "refused text says which part is at fault" {
  notation = Notation.lettered(major(12, 7))
  expect notation.read("H4") fails e and "{e}" == "the note doesn't begin with the name of a degree"
  expect notation.read("C#b4") fails e and "{e}" == "the note's accidental isn't one of # ## b bb"
  expect notation.read("C") fails e and "{e}" == "the note's period number is missing or too large"
  expect notation.read("C4x") fails e
    and "{e}" == "what follows the note's period isn't an offset such as +1, or is too large"
}

test "a refused melody says why its pitches can't be kept" {
  expect major(19, 11).translate([Note { degree: 1 }], major(12, 7)) fails e
    and "{e}" == "a melody in 19 divisions can't keep its pitches in 12"
  expect major(12, 7).pitch(Note { degree: Int.max_value() }) fails e
    and "{e}" == "the note is too high or too low"
}

test "a refused keyboard or key says what's wrong with it" {
  mode = major(12, 7)
  expect Keyboard(mode, root_key: 128) fails e
    and "{e}" == "the root key is 128, but keys run from 0 to 127"
  expect Keyboard(mode, reference_key: -1) fails e
    and "{e}" == "the reference key is -1, but keys run from 0 to 127"
  expect Keyboard(mode, reference_frequency: 0.5) fails e
    and "{e}" == "the reference frequency isn't a number from 1 to 100,000 Hz"
  expect Keyboard(mode, :black_keys, flats: [7]) fails e
    and "{e}" == "a flat is listed for degree 7, which the scale lacks"
  expect Keyboard(mode, :black_keys, flats: [3]) fails e
    and "{e}" == "degree 3 has no black key below it to play its flat"
  expect Keyboard(mode, root_period: 1_000_000_000_000_000_000) fails e
    and "{e}" == "the pitch of key 0 would be too high or too low"
  expect Keyboard(mode).note(128) fails e
    and "{e}" == "there's no key 128, since keys run from 0 to 127"
}

test "a melody that can't be played says which note has no key" {
  (mode, root) = (major(12, 7), Note { degree: 28 })
  expect Keyboard(mode).play([root, Note { ..root, accidental: :sharp }], mode) fails e
    and "{e}" == "the note at position 1 is between two keys"
  expect Keyboard(mode).play([Note { degree: 1000 }], mode) fails e
    and "{e}" == "the note at position 0 is beyond the keyboard's ends"
}
