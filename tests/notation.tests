import scales { Accidental, Mode, Notation, Note, Prefer, Stack }
import ./samples { extreme_modes, major, small_modes }

fn c_major() -> Notation { Notation.lettered(major(12, 7), root: "C") }

test "a major scale on C has the usual names" {
  notation = c_major()
  names = List.filled_by(13, i => notation.write(notation.mode.spell(48 + i)))
  expect names.join(" ") == "C4 C#4 D4 D#4 E4 F4 F#4 G4 G#4 A4 A#4 B4 C5"
  expect notation.write(notation.mode.spell(-2, :flats)) == "Bb-1"
}

test "letters name a mode's own notes, so a minor third only has a flat in the major mode" {
  minor = Notation.lettered(major(12, 7).scale.modes()[4], root: "C")
  third = minor.mode.spell(51)
  expect minor.write(third) == "E4"
  expect c_major().write(minor.mode.translate([third], major(12, 7))[0]) == "Eb4"
}

test "each accidental has its usual sign" {
  notation = Notation.lettered(major(31, 18), root: "C")
  texts: List<Text> = ["Dbb4", "Db4", "D4", "D#4", "D##4"]
  notes = Accidental.all.map(accidental => Note { degree: 29, accidental })
  expect notes.map(note => notation.write(note)) == texts
  expect texts.map(text => notation.read(text)) == notes
  expect notes.map(note => notation.mode.pitch(note)) == [125, 127, 129, 131, 133]
}

test "an offset follows the period" {
  expect c_major().write(Note { degree: 24, accidental: :sharp, offset: 2 }) == "F#3+2"
  expect c_major().write(Note { degree: -7, offset: -1 }) == "C-1-1"
  expect c_major().read("Dbb-2+10") == Note { degree: -13, accidental: :double_flat, offset: 10 }
}

test "an accidental may cross into the next period" {
  notation = c_major()
  expect notation.mode.pitch(notation.read(each("B#3", "C4", "Dbb4", "B3+1"))) == 48
}

test "letters go on past Z" {
  mode = Stack(divisions: 1000, interval: 1).scale(703).modes()[0]
  names = Notation.lettered(mode).names
  expect [0, 25, 26, 27, 52, 701, 702].map(i => names[i])
    == ["A", "Z", "AA", "AB", "BA", "ZZ", "AAA"]
}

fn mode_of_size(size: Int) -> Mode { Stack(divisions: 1000, interval: 1).scale(size).modes()[0] }

test "twelve fifths in 19 divisions can be lettered or named" {
  mode = Stack(divisions: 19, interval: 11).scale(12).modes()[0]
  expect Notation.lettered(mode, root: "J").names.join("") == "JKLABCDEFGHI"

  names = "do di re ri mi fa fi sol si la li ti".words().map(word => "{word}")
  notation = Notation(mode, names)
  expect notation.write(Note { degree: 23, accidental: :sharp }) == "ti#1"
  expect notation.read("sol-1") == Note { degree: -5 }
}

test "a mode of any size can be lettered from any of its letters, and from no other" {
  alphabet = "ABCDEFGHIJKLMNOPQRSTUVWXYZ".char_list().map(letter => "{letter}")
  all = alphabet + alphabet.flat_map(first => alphabet.map(second => "{first}{second}"))
  for size in 2..=60 {
    mode = mode_of_size(size)
    expect Notation.lettered(mode).names == all[..size]
    expect Notation(mode, all[size..2 * size]).names == all[size..2 * size]
    for first in 0..size {
      expect Notation.lettered(mode, all[first]).names == all[first..size] + all[..first]
    }

    for root in [all[size], "", "a", "A ", "A#", "AAA"] {
      expect Notation.lettered(mode, root) fails :no_such_letter(refused) and refused == root
    }
  }
}

test "a name may have any character but a digit and # b + -" {
  mode = mode_of_size(2)
  for char in List.filled_by(128, code => Char(u8(code))) + "é♯♭三𝄪".char_list() {
    for name in ["{char}", "{char}Q", "Q{char}"] {
      if "#b+-0123456789".contains("{char}") {
        expect Notation(mode, ["root", name]) fails :unreadable(refused) and refused == name
      } else {
        notation = Notation(mode, ["root", name])
        expect notation.write(Note { degree: 3, accidental: :flat }) == "{name}b1"
        expect notation.read("{name}b1") == Note { degree: 3, accidental: :flat }
      }
    }
  }
}

test "names may differ only in case, or begin with one another" {
  notation = Notation(mode_of_size(4), ["s", "S", "so", "sol"])
  expect ["s0", "S0", "so0", "sol0"].map(text => notation.read(text).degree) == [0, 1, 2, 3]
}

test "a caller can name the degrees" {
  notation = Notation(major(12, 7), ["do", "ré", "mi", "fa", "sol", "la", "si"])
  expect notation.write(notation.mode.spell(1, :flats)) == "réb0"
  expect notation.read("réb0") == Note { degree: 1, accidental: :flat }
}

test "names that wouldn't read back are refused" {
  mode = Stack(divisions: 12, interval: 7).scale(2).modes()[0]
  name: Text = each("", "F#", "Bb", "x1", "a-", "+")
  expect Notation(mode, ["C", name]) fails :unreadable(refused) and refused == name
  expect Notation(mode, ["C", "C"]) fails :repeated("C")
  expect Notation(mode_of_size(4), ["C", "D", "E", "C"]) fails :repeated("C")
  expect Notation(mode, ["C"]) fails :wrong_count(2)
  expect Notation(mode, ["C", "D", "E"]) fails :wrong_count(2)
  expect Notation(mode, []) fails :wrong_count(2)
  expect Notation.lettered(mode, root: "C") fails :no_such_letter("C")
}

test "text that isn't a note is refused" {
  notation = c_major()
  for text in ["", "H4", "c4", "4", " C4", "C 4"] { expect notation.read(text) fails :unknown_name }
  for text in ["C#b4", "C###4"] { expect notation.read(text) fails :unknown_accidental }
  for text in ["C", "C#", "C+4", "C-", "C--4", "C9223372036854775807"] {
    expect notation.read(text) fails :bad_period
  }

  for text in ["C4x", "C4#", "C4é", "C4+", "C4+-1", "C4+1+1", "C4+9223372036854775808"] {
    expect notation.read(text) fails :bad_offset
  }
}

// Returns every text of up to that many characters, including the empty one.
fn all_texts(alphabet: Str, max_size: Int) -> List<Text> {
  var texts: List<Text> = [""]
  for _ in 0..max_size {
    texts = [""] + alphabet.char_list().flat_map(first => texts.map(rest => "{first}{rest}"))
  }

  texts
}

// Puts every short note on C together from its parts.
fn short_notes(max_size: Int) -> Map<Text, Note> {
  signs: List<(Str, Accidental)> = [
    ("bb", :double_flat),
    ("b", :flat),
    ("", :natural),
    ("#", :sharp),
    ("##", :double_sharp),
  ]
  var periods = List<(Text, Int)>(), offsets: List<(Text, Int)> = [("", 0)]
  for digits in all_texts("01", max_size - 1) {
    number = digits.to_int() else continue
    periods.append([(digits, number), ("-{digits}", -number)])
    offsets.append([("+{digits}", number), ("-{digits}", -number)])
  }

  var notes = Map<Text, Note>()
  for (sign, accidental) in signs {
    for (period_text, period) in periods {
      for (offset_text, offset) in offsets {
        notes["C{sign}{period_text}{offset_text}"] = Note { degree: 7 * period, accidental, offset }
      }
    }
  }

  notes
}

test "a short text is read if it has the parts of a note, and otherwise refused" {
  (notation, notes) = (c_major(), short_notes(5))
  for text in all_texts("C#b+-01 ", 5) {
    expect (some(notation.read(text)) catch _ { none }) == notes.get(text)
  }
}

test "the highest and lowest degrees and offsets read back" {
  (notation, ends) = (c_major(), [Int.min_value(), Int.max_value()])
  note = Note { degree: each(ends), accidental: each(Accidental.all), offset: each(ends) }
  expect notation.read(notation.write(note)) == note
}

test "any note reads back as it was written" (note: Note) {
  notation = c_major()
  expect notation.read(notation.write(note)) == note
}

fn expect_pitches_read_back(notation: Notation, pitches: [Int]) {
  for pitch in pitches {
    for prefer in Prefer.all {
      text = notation.write(notation.mode.spell(pitch, prefer))
      expect notation.mode.pitch(notation.read(text)) == pitch
    }
  }
}

test "a spelled pitch reads back the same" {
  for mode in small_modes(9) {
    expect_pitches_read_back(Notation.lettered(mode), List.filled_by(21, i => i - 10))
  }

  for mode in extreme_modes() {
    expect_pitches_read_back(Notation.lettered(mode), [Int.min_value(), -1, Int.max_value()])
  }
}
