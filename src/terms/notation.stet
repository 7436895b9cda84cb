// What the claims mean by a good name, a letter, and the text that stands for a note.

part of scales

// No two are the same, and none is empty or has a digit or any of # b + -.
pub spec fn are_good_names(names: [Text]) -> Bool {
  (every name in names { is_good_name(name) }) and every j in 0..names.size {
    every i in 0..j { names[i] != names[j] }
  }
}

pub spec fn is_good_name(name: [u8]) -> Bool {
  name.size > 0 and every byte in name { byte is not '#' | 'b' | '+' | '-' | '0'..='9' }
}

// The letters run from A at 0 to Z at 25, and go on with AA, AB and so on.
pub spec fn letters_at(index: Int) -> [u8] {
  decreases index + 1
  claim every byte in result { 'A' <= byte <= 'Z' }
  claim if index >= 0 { result.size > 0 and column_number(result) == index + 1 }

  if index < 0 { return [] }
  letters_at(index / 26 - 1) + [u8('A' + index % 26)]
}

// Reads letters as a spreadsheet does, where A is column 1.
pub spec fn column_number(letters: [u8]) -> Int {
  last = letters.last() else return 0
  26 * column_number(letters[..letters.size - 1]) + last - 'A' + 1
}

spec fn name_text(notation: Notation, note: Note) -> [u8] {
  notation.names[note.degree.floor_mod(notation.names.size)].bytes
}

spec fn period_text(notation: Notation, note: Note) -> [u8] {
  signed_decimal(note.degree.floor_div(notation.names.size))
}

spec fn offset_text(offset: Int) -> [u8] {
  if offset > 0 {
    "+" + signed_decimal(offset)
  } else if offset < 0 {
    signed_decimal(offset)
  } else {
    []
  }
}

spec fn is_written(notation: Notation, note: Note, text: [u8]) -> Bool {
  text
    == name_text(notation, note)
      + note.accidental.sign
      + period_text(notation, note)
      + offset_text(note.offset)
}

// The text is the note's name, sign, period and any offset, though a number may have extra zeros.
spec fn names_note(notation: Notation, text: [u8], note: Note) -> Bool {
  start = name_text(notation, note) + note.accidental.sign
  start.is_prefix_of(text) and any period_end in start.size..=text.size {
    parsed_int(text[start.size..period_end]) == note.degree.floor_div(notation.names.size)
      and if period_end == text.size {
        note.offset == 0
      } else {
        text[period_end] is '+' | '-' and parsed_int(text[period_end..]) == note.offset
      }
  }
}
