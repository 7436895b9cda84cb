// What the claims mean by a note's cents in two modes' divisions, and by the nearest note.

part of scales

// How far a note is above the root, in a unit that measures both modes exactly: an octave over the
// product of their divisions. So a division of either mode has as many units as the other mode has
// divisions, and comparing units is comparing cents.
pub spec fn exact_height(mode: Mode, note: Note, other: Mode) -> Int {
  pitch_of(mode, note) * divisions_of(other)
}

// The older name of `exact_height`, which callers' own claims may use. Elsewhere in the terms, a
// size is a count.
pub spec fn size_of(mode: Mode, note: Note, other: Mode) -> Int { exact_height(mode, note, other) }

// The note is within Int's range of pitches, in the divisions of both modes.
pub spec fn is_in_range(from: Mode, note: Note, to: Mode) -> Bool {
  fits_in_int(pitch_of(from, note))
    and Int.min_value() * divisions_of(from)
      <= exact_height(from, note, to)
      <= Int.max_value() * divisions_of(from)
}

// The note is a whole number of the other mode's divisions.
pub spec fn is_whole_in(from: Mode, note: Note, to: Mode) -> Bool {
  exact_height(from, note, to).floor_mod(divisions_of(from)) == 0
}

pub spec fn can_carry(from: Mode, melody: [Note], to: Mode) -> Bool {
  every note in melody { is_in_range(from, note, to) and is_whole_in(from, note, to) }
}

// The note is one of the mode's own. No degree is nearer to the height, which has this many units
// to a division, and no lower degree is as near.
pub spec fn is_nearest_note(mode: Mode, height: Int, units: Int, note: Note) -> Bool {
  chosen = pitch_of(mode, note) * units
  note.is_plain() and every other: Int {
    is_as_near(height, chosen, pitch_of_degree(mode, other) * units)
      and (other >= note.degree
        or not is_as_near(height, pitch_of_degree(mode, other) * units, chosen))
  }
}

// The nearest note's own pitch doesn't fit in an Int.
pub spec fn is_nearest_out_of_range(mode: Mode, height: Int, units: Int) -> Bool {
  any note: Note {
    is_nearest_note(mode, height, units, note) and not fits_in_int(pitch_of(mode, note))
  }
}

pub spec fn can_fit(from: Mode, note: Note, to: Mode) -> Bool {
  is_in_range(from, note, to)
    and not is_nearest_out_of_range(to, exact_height(from, note, to), divisions_of(from))
}
