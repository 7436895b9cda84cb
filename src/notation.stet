// Writes notes as text, and reads them back.
//
// A note is its degree's name, any accidental, the number of its period and any offset, as in "C4",
// "Bb-1" or "F#3+2". A period begins at the root.

part of scales

// A name ends at the first of these, so none can be a part of one.
const marks = ascii_set("#b+-0123456789")
const accidental_signs = ascii_set("#b")
const digits = ascii_set("0123456789")

// A mode with a name for each degree.
pub type Notation {
  pub readonly mode: Mode,
  pub readonly names: List<Text>,
  degrees: Map<Text, Int>,
} where names.size == mode.scale.size
  claim every degree, name in @names { is_name(name) and @degrees.get(name) == degree }
  claim every name, degree in @degrees { 0 <= degree < @names.size and @names[degree] == name }

pub type BadNames = wrong_count(Int) | unreadable(Text) | repeated(Text) | no_such_letter(Text)

BadNames is Shown {
  fn text(self) -> Text {
    match self {
      :wrong_count(size) => "the mode needs {size} names"
      :unreadable(name) => "the name \"{name}\" is empty, or has a digit or one of # b + -"
      :repeated(name) => "two degrees are named \"{name}\""
      :no_such_letter(letter) => "the scale has no letter \"{letter}\""
    }
  }
}

pub type BadNote = unknown_name | unknown_accidental | bad_period | bad_offset

BadNote is Shown {
  fn text(self) -> Text {
    match self {
      :unknown_name => "the note doesn't begin with the name of a degree"
      :unknown_accidental => "the note's accidental isn't one of # ## b bb"
      :bad_period => "the note's period number is missing or too large"
      :bad_offset => "what follows the note's period isn't an offset such as +1, or is too large"
    }
  }
}

// Takes a name for each degree, starting at the root.
pub fn Notation.new(take mode: Mode, take names: List<Text>) -> Notation fails BadNames {
  claim succeeds == ((old names).size == (old mode).scale.size and are_good_names(old names))
  claim if succeeds { result.mode == old mode and result.names == old names }

  if names.size != mode.scale.size { fail :wrong_count(mode.scale.size) }
  var degrees = Map<Text, Int>()
  for degree, name in names {
    invariant every known, at in degrees { 0 <= at < degree and names[at] == known }

    if name.is_empty() or name.find_in(marks) is not none { fail :unreadable(name) }
    if degrees.put(name, degree) is not none { fail :repeated(name) }
  }

  Notation { mode, names, degrees }
}

// Names the degrees with as many letters as there are notes, and goes on from Z to AA. They start
// at the root's and wrap round, so a major scale on "C" has its usual names.
pub fn Notation.lettered(take mode: Mode, root: Str = "A") -> Notation fails BadNames {
  spec size = (old mode).scale.size

  claim succeeds == any first in 0..size { letters_at(first) == root }
  claim if succeeds { result.mode == old mode }
  claim every first in 0..size {
    if succeeds and letters_at(first) == root {
      every degree, name in result.names {
        name
          == letters_at(if first + degree < size { first + degree } else { first + degree - size })
      }
    }
  }

  letters = List.filled_by(mode.scale.size, letter_name)

  // Each letter has its own column number, so no two are the same.
  prove every i in 0..size {
    letters[i] == letters_at(i) and column_number(letters[i]) == i + 1
  }

  at = letters.find_where(letter => letter == root) else fail :no_such_letter(root)
  Notation(mode, letters[at..] + letters[..at])
}

pub fn Notation.write(self, note: Note) -> Text {
  claim is_written(self, note, result)

  name = @names[note.degree.floor_mod(@names.size)]
  period = note.degree.floor_div(@names.size)
  offset = if note.offset > 0 {
    "+{note.offset}"
  } else if note.offset < 0 {
    "{note.offset}"
  } else {
    ""
  }

  "{name}{note.accidental.sign}{period}{offset}"
}

pub fn Notation.read(self, text: Str) -> Note fails BadNote {
  claim every note: Note {
    if is_written(self, note, text) { succeeds and result == note }
  }

  // No other text is taken for a note that it doesn't name.
  claim if succeeds { names_note(self, text, result) }

  prove every note: Note {
    if is_written(self, note, text) { has_parts(self, note, text) }
  } by {
    parts_are_found(self, note, text)
  }

  name_end = text.find_in(marks) else text.size
  within = @degrees.get(text[..name_end]) else fail :unknown_name

  signs_end = text.skip(name_end, accidental_signs)
  accidental = Accidental.with_sign(text[name_end..signs_end]) else fail :unknown_accidental

  period_end = text.skip(signs_end + Int(text.get(signs_end) == '-'), digits)
  period = text[signs_end..period_end].to_int() else fail :bad_period
  degree = Int.of(i128(period) * @names.size + within) else fail :bad_period

  proof degree_divides(@names.size, period, within)
  if period_end == text.size { return Note { degree, accidental } }
  offset = text[period_end..].to_int() else fail :bad_offset
  Note { degree, accidental, offset }
}

// Any note can be written and read back, and any pitch can be spelled, written and read back.
pub proof fn notes_read_back(notation: Notation, note: Note, pitch: Int, prefer: Prefer) {
  spec mode = notation.mode

  claim notation.read(notation.write(note)) == note
  claim mode.pitch(notation.read(notation.write(mode.spell(pitch, prefer)))) == pitch
}

// The claims on reading and writing take the signs from their table, so this says what they are.
pub proof fn signs_are_the_usual_ones(accidental: Accidental) {
  spec sharps = sharps_in(accidental)

  claim accidental.sign == repeated_byte(if sharps > 0 { '#' } else { 'b' }, magnitude(sharps))
}

fn Accidental.with_sign(sign: Str) -> Accidental? {
  claim every accidental: Accidental {
    if accidental.sign == sign { result == accidental }
  }

  Accidental.all.first_where(accidental => accidental.sign == sign)
}

// Counts as a spreadsheet's columns do, from A at 0.
fn letter_name(index: Int) -> Text {
  claim result == letters_at(index)

  var name = "", rest = index
  while rest >= 0 {
    invariant letters_at(rest) + name == letters_at(index)
    decreases rest + 1

    name = "{Char(u8('A' + rest % 26))}{name}"
    rest = rest / 26 - 1
  }

  name
}
