// Shows that the reader cuts a written note where the writer joined it.

part of scales

spec fn is_name(name: [u8]) -> Bool {
  every byte in name { not marks.has(byte) }
}

proof fn degree_divides(size: Int, periods: Int, within: Int) {
  require 0 <= within < size

  spec degree = periods * size + within
  claim degree.floor_div(size) == periods and degree.floor_mod(size) == within
}

// Each of the reader's searches stops at the end of a part, and each part gives its value.
spec fn has_parts(notation: Notation, note: Note, text: [u8]) -> Bool {
  name_end = name_text(notation, note).size
  signs_end = name_end + note.accidental.sign.size
  period_end = signs_end + period_text(notation, note).size
  period_end <= text.size
    and signs_end < period_end
    and text.find_in(marks) == name_end
    and text.skip(name_end, accidental_signs) == signs_end
    and text.skip(signs_end + Int(text[signs_end] == '-'), digits) == period_end
    and text[..name_end] == name_text(notation, note)
    and text[name_end..signs_end] == note.accidental.sign
    and parsed_int(text[signs_end..period_end]) == note.degree.floor_div(notation.names.size)
    and if period_end == text.size {
      note.offset == 0
    } else {
      parsed_int(text[period_end..]) == note.offset
    }
}

proof fn number_has_digits(n: Int) {
  spec text = signed_decimal(n)
  claim text.size > Int(n < 0) and (text[0] == '-') == (n < 0)
  claim every i in Int(n < 0)..text.size { digits.has(text[i]) }
  claim parsed_int(text) == n
}

proof fn offset_reads_back(offset: Int) {
  spec text = offset_text(offset)
  claim if offset == 0 {
    text.size == 0
  } else {
    text.size > 0 and not digits.has(text[0]) and parsed_int(text) == offset
  }
}

proof fn parts_are_found(notation: Notation, note: Note, text: [u8]) {
  require is_written(notation, note, text)
  claim has_parts(notation, note, text)

  number_has_digits(note.degree.floor_div(notation.names.size))
  offset_reads_back(note.offset)
  name_end = name_text(notation, note).size
  signs_end = name_end + note.accidental.sign.size
  period_end = signs_end + period_text(notation, note).size
  prove text[..name_end] == name_text(notation, note)
  prove text[period_end..] == offset_text(note.offset)
  prove marks.has(text[name_end])
}
