// What the claims mean by a note and a step. These follow the words of SPEC.md, and use none of the
// code that they judge.

part of scales

// The pitch that k intervals reach, folded into the period.
pub spec fn stacked(stack: Stack, k: Int) -> Int { k * stack.interval % stack.period }

// The lowest of the first `size` notes that's higher than a pitch, or else the period.
pub spec fn next_above(stack: Stack, size: Int, pitch: Int) -> Int {
  decreases size
  claim result <= stack.period
  claim every k in 0..size { not (pitch < stacked(stack, k) < result) }
  claim result == stack.period
    or (pitch < result and any k in 0..size { stacked(stack, k) == result })

  if size <= 0 { return stack.period }
  last = stacked(stack, size - 1)
  nearest = next_above(stack, size - 1, pitch)
  if pitch < last < nearest { last } else { nearest }
}

// The step that starts at note k.
pub spec fn step_at(stack: Stack, size: Int, k: Int) -> Int {
  next_above(stack, size, stacked(stack, k)) - stacked(stack, k)
}

// The first `size` notes have both of these steps, and no other.
pub spec fn has_just_steps(stack: Stack, size: Int, large: Int, small: Int) -> Bool {
  large > small
    and (any k in 0..size { step_at(stack, size, k) == large })
    and (any k in 0..size { step_at(stack, size, k) == small })
    and every k in 0..size {
      step_at(stack, size, k) == large or step_at(stack, size, k) == small
    }
}

pub spec fn has_two_steps(stack: Stack, size: Int) -> Bool {
  any large in 1..=stack.period {
    any small in 1..large { has_just_steps(stack, size, large, small) }
  }
}

// How many sizes have two kinds of step, up to this one.
pub spec fn two_step_count(stack: Stack, max_size: Int) -> Int {
  decreases max_size
  claim 0 <= result <= max(max_size, 0)

  if max_size <= 0 { return 0 }
  two_step_count(stack, max_size - 1) + Int(has_two_steps(stack, max_size))
}

// Whether what a refusal says about the first `size` notes is true.
pub spec fn is_true_reason(stack: Stack, size: Int, reason: NotTwoSteps) -> Bool {
  match reason {
    :too_few_notes => size < 2
    :equal_steps(step) => size * step == stack.period
      and every k in 0..size { step_at(stack, size, k) == step }
    :three_steps(large, medium, small) => has_three_steps(stack, size, large, medium, small)
    :notes_repeat(count) => 0 < count < size
      and stacked(stack, count) == 0
      and every k in 1..count { stacked(stack, k) != 0 }
  }
}

// The first `size` notes have all three of these steps, and no other.
pub spec fn has_three_steps(stack: Stack, size: Int, large: Int, medium: Int, small: Int) -> Bool {
  large > medium > small
    and (any k in 0..size { step_at(stack, size, k) == large })
    and (any k in 0..size { step_at(stack, size, k) == medium })
    and (any k in 0..size { step_at(stack, size, k) == small })
    and every k in 0..size { [large, medium, small].has(step_at(stack, size, k)) }
}

// Whether a pitch in the first period is one of the scale's notes.
pub spec fn is_note(scale: Scale, pitch: Int) -> Bool {
  any k in 0..scale.size { stacked(scale.stack, k) == pitch }
}

// The list has each of the scale's notes once, in rising order, and nothing else.
pub spec fn are_notes_of(scale: Scale, notes: [Int]) -> Bool {
  notes.size == scale.size
    and (every k in 0..scale.size { notes.has(stacked(scale.stack, k)) })
    and (every note in notes { is_note(scale, note) })
    and every j in 0..notes.size {
      every i in 0..j { notes[i] < notes[j] }
    }
}

// Whether a pitch that's measured from the mode's root is one of its notes, in any period.
pub spec fn has_pitch(mode: Mode, pitch: Int) -> Bool {
  period = mode.scale.stack.period
  is_note(mode.scale, (mode.root() + (pitch % period + period) % period) % period)
}

// How far a degree is above the root, however far that is.
pub spec fn pitch_of_degree(mode: Mode, degree: Int) -> Int {
  degree.floor_div(mode.scale.size) * mode.scale.stack.period
    + mode.pitches()[degree.floor_mod(mode.scale.size)]
}

// How far a note is above the root. Each sharp adds the large step less the small one.
pub spec fn pitch_of(mode: Mode, note: Note) -> Int {
  pitch_of_degree(mode, note.degree)
    + sharps_in(note.accidental) * (mode.scale.large_step - mode.scale.small_step)
    + note.offset
}

// A flat counts as -1.
pub spec fn sharps_in(accidental: Accidental) -> Int {
  match accidental {
    :double_flat => -2
    :flat => -1
    :natural => 0
    :sharp => 1
    :double_sharp => 2
  }
}

// The note has the pitch, and gets there by sharps from the degree at or below it, or by flats from
// the next one.
pub spec fn is_spelling(mode: Mode, pitch: Int, note: Note) -> Bool {
  from = pitch_of_degree(mode, note.degree)
  pitch_of(mode, note) == pitch
    and if from <= pitch {
      sharps_in(note.accidental) >= 0 and pitch < pitch_of_degree(mode, note.degree + 1)
    } else {
      sharps_in(note.accidental) <= 0 and pitch_of_degree(mode, note.degree - 1) <= pitch
    }
}

// It has a smaller offset, or else as small an offset and fewer sharps or flats.
pub spec fn is_simpler(note: Note, other: Note) -> Bool {
  if magnitude(note.offset) != magnitude(other.offset) {
    magnitude(note.offset) < magnitude(other.offset)
  } else {
    magnitude(sharps_in(note.accidental)) < magnitude(sharps_in(other.accidental))
  }
}

// The note has the pitch, and is spelled from a degree next to it, or in any way from this degree.
pub spec fn is_spelling_with(mode: Mode, pitch: Int, degree: Int, note: Note) -> Bool {
  is_spelling(mode, pitch, note) or (note.degree == degree and pitch_of(mode, note) == pitch)
}

// Of the simplest of those spellings, the note is the one that's nearest to the degree.
pub spec fn is_simplest_near(mode: Mode, pitch: Int, degree: Int, note: Note) -> Bool {
  opaque

  is_spelling_with(mode, pitch, degree, note) and every other: Note {
    if is_spelling_with(mode, pitch, degree, other)
        and other != note
        and not is_simpler(note, other) {
      not is_simpler(other, note)
        and magnitude(note.degree - degree) < magnitude(other.degree - degree)
    }
  }
}

pub spec fn magnitude(number: Int) -> Int { max(number, -number) }

// The outer mode has the same root, and at least as many notes of the same stack.
pub spec fn is_inside(inner: Mode, outer: Mode) -> Bool {
  inner.scale.stack == outer.scale.stack
    and inner.scale.size <= outer.scale.size
    and inner.root() == outer.root()
}

pub spec fn divisions_of(mode: Mode) -> Int { mode.scale.stack.divisions }

// How far a note is above the root, in a unit that measures both modes exactly: an octave over the
// product of their divisions. So a division of either mode has as many units as the other mode has
// divisions, and comparing units is comparing cents.
pub spec fn size_of(mode: Mode, note: Note, other: Mode) -> Int {
  pitch_of(mode, note) * divisions_of(other)
}

// The note is within Int's range of pitches, in the divisions of both modes.
pub spec fn is_in_range(from: Mode, note: Note, to: Mode) -> Bool {
  fits_in_int(pitch_of(from, note))
    and Int.min_value() * divisions_of(from)
      <= size_of(from, note, to)
      <= Int.max_value() * divisions_of(from)
}

// The note is a whole number of the other mode's divisions.
pub spec fn is_whole_in(from: Mode, note: Note, to: Mode) -> Bool {
  size_of(from, note, to).floor_mod(divisions_of(from)) == 0
}

pub spec fn can_carry(from: Mode, melody: [Note], to: Mode) -> Bool {
  every note in melody { is_in_range(from, note, to) and is_whole_in(from, note, to) }
}

// The note is one of the mode's own. No degree is nearer to the size, which has this many units to
// a division, and no lower degree is as near.
pub spec fn is_nearest_note(mode: Mode, size: Int, units: Int, note: Note) -> Bool {
  chosen = pitch_of(mode, note) * units
  note.is_plain() and every other: Int {
    is_as_near(size, chosen, pitch_of_degree(mode, other) * units)
      and (other >= note.degree
        or not is_as_near(size, pitch_of_degree(mode, other) * units, chosen))
  }
}

// The nearest note's own pitch doesn't fit in an Int.
pub spec fn is_nearest_out_of_range(mode: Mode, size: Int, units: Int) -> Bool {
  any note: Note {
    is_nearest_note(mode, size, units, note) and not fits_in_int(pitch_of(mode, note))
  }
}

pub spec fn can_fit(from: Mode, note: Note, to: Mode) -> Bool {
  is_in_range(from, note, to)
    and not is_nearest_out_of_range(to, size_of(from, note, to), divisions_of(from))
}

pub spec fn is_as_near(target: Int, chosen: Int, other: Int) -> Bool {
  magnitude(chosen - target) <= magnitude(other - target)
}

// No two are the same, and none is empty or has a digit or any of # b + -.
pub spec fn are_good_names(names: [Text]) -> Bool {
  (every name in names { is_good_name(name) }) and every j in 0..names.size {
    every i in 0..j { names[i] != names[j] }
  }
}

pub spec fn is_good_name(name: [u8]) -> Bool {
  name.size > 0 and every byte in name { byte is not '#' | 'b' | '+' | '-' | '0'..='9' }
}

// The letters run from A at 0 to Z at 25, and go on with AA, AB and so on.
pub spec fn letters_at(index: Int) -> [u8] {
  decreases index + 1
  claim every byte in result { 'A' <= byte <= 'Z' }
  claim if index >= 0 { result.size > 0 and column_number(result) == index + 1 }

  if index < 0 { return [] }
  letters_at(index / 26 - 1) + [u8('A' + index % 26)]
}

// Reads letters as a spreadsheet does, where A is column 1.
pub spec fn column_number(letters: [u8]) -> Int {
  last = letters.last() else return 0
  26 * column_number(letters[..letters.size - 1]) + last - 'A' + 1
}

// Where a key lies in a mode: on a degree, or if it's black, inside the step that rises from it.
pub spec data Place { degree: Int, is_black: Bool }

pub spec fn has_black_key(mode: Mode, layout: Layout, degree: Int) -> Bool {
  layout == :black_keys
    and pitch_of_degree(mode, degree + 1) - pitch_of_degree(mode, degree) == mode.scale.large_step
}

// Walks from the root of a period by this many keys, one at a time. A negative number goes down.
pub spec fn key_place(mode: Mode, layout: Layout, period: Int, keys: Int) -> Place {
  decreases magnitude(keys)
  claim if result.is_black { has_black_key(mode, layout, result.degree) }

  if keys == 0 {
    return Place { degree: period * mode.scale.size, is_black: false }
  }

  if keys > 0 {
    below = key_place(mode, layout, period, keys - 1)
    is_black = not below.is_black and has_black_key(mode, layout, below.degree)
    Place { degree: if is_black { below.degree } else { below.degree + 1 }, is_black }
  } else {
    above = key_place(mode, layout, period, keys + 1)
    degree = if above.is_black { above.degree } else { above.degree - 1 }
    Place { degree, is_black: not above.is_black and has_black_key(mode, layout, degree) }
  }
}

pub spec fn plays_flat(mode: Mode, flats: [Int], place: Place) -> Bool {
  place.is_black and flats.has((place.degree + 1).floor_mod(mode.scale.size))
}

// A black key plays the flat of the degree above if that's listed, or else the sharp of the one
// below.
pub spec fn is_note_at(mode: Mode, flats: [Int], place: Place, note: Note) -> Bool {
  note.offset == 0
    and if plays_flat(mode, flats, place) {
      note.degree == place.degree + 1 and note.accidental == :flat
    } else {
      note.degree == place.degree and sharps_in(note.accidental) == Int(place.is_black)
    }
}

// The pitch of that note, even if it's too high or too low to be a Note.
pub spec fn pitch_at(mode: Mode, flats: [Int], place: Place) -> Int {
  chroma = mode.scale.large_step - mode.scale.small_step
  if plays_flat(mode, flats, place) {
    pitch_of_degree(mode, place.degree + 1) - chroma
  } else {
    pitch_of_degree(mode, place.degree) + if place.is_black { chroma } else { 0 }
  }
}

// The pitch is the root of some period. No root is nearer to the target, and no lower one is as
// near.
pub spec fn is_nearest_root(stack: Stack, target: Int, pitch: Int) -> Bool {
  pitch.floor_mod(stack.period) == 0 and every periods: Int {
    is_as_near(target, pitch, periods * stack.period)
      and (periods * stack.period >= pitch or not is_as_near(target, periods * stack.period, pitch))
  }
}

pub spec fn can_be_flat(mode: Mode, layout: Layout, degree: Int) -> Bool {
  0 <= degree < mode.scale.size and has_black_key(mode, layout, degree - 1)
}

pub spec fn fits_in_int(number: Int) -> Bool { Int.min_value() <= number <= Int.max_value() }

// A note whose pitch doesn't fit in an Int is beyond the ends, however few cents it has.
pub spec fn is_within_ends(keyboard: Keyboard, from: Mode, note: Note) -> Bool {
  fits_in_int(pitch_of(from, note))
    and keyboard.pitches[0] * divisions_of(from)
      <= size_of(from, note, keyboard.mode)
      <= keyboard.pitches[127] * divisions_of(from)
}

pub spec fn can_play(keyboard: Keyboard, from: Mode, note: Note, choice: KeyChoice) -> Bool {
  is_within_ends(keyboard, from, note)
    and (choice == :nearest or any pitch in keyboard.pitches {
      pitch * divisions_of(from) == size_of(from, note, keyboard.mode)
    })
}

// No key is nearer to the size, which has this many units to a division, and no lower key is as
// near.
pub spec fn is_nearest_key(keyboard: Keyboard, size: Int, units: Int, key: Int) -> Bool {
  0 <= key <= 127
    and (every other in keyboard.pitches {
      is_as_near(size, keyboard.pitches[key] * units, other * units)
    })
    and every lower in 0..key {
      not is_as_near(size, keyboard.pitches[lower] * units, keyboard.pitches[key] * units)
    }
}

// The whole number of millionths of a cent that's nearest to a height, where a half goes up.
pub spec fn millionths_in(stack: Stack, height: Int) -> Int {
  claim -stack.divisions
    < 2 * (result * stack.divisions - height * 1200 * 1_000_000)
    <= stack.divisions

  exact = height * 1200 * 1_000_000
  below = exact.floor_div(stack.divisions)
  if 2 * exact.floor_mod(stack.divisions) >= stack.divisions { below + 1 } else { below }
}

pub spec fn six_decimals(millionths: Int) -> [u8] {
  signed_decimal(millionths / 1_000_000) + "." + zero_padded(millionths % 1_000_000, 6)
}

// The millionths of a cent that a .scl text lists, for each key after the root up to the period.
pub spec fn scala_degrees(keyboard: Keyboard) -> [Int] {
  stack = keyboard.mode.scale.stack
  (keyboard.heights[1..] + [stack.period]).map(height => millionths_in(stack, height))
}

// How far above the root key a synthesizer tunes a key, in millionths of a cent, when the mapping
// takes the degrees in order.
pub spec fn scala_height(degrees: [Int], root_key: Int, key: Int) -> Int {
  period = degrees.last() else return 0
  within = (key - root_key).floor_mod(degrees.size)
  (key - root_key).floor_div(degrees.size) * period
    + if within > 0 { degrees[within - 1] } else { 0 }
}
