// What the claims mean by the note on a key, and by the key that plays a note.

part of scales

// Where a key lies in a mode: on a degree, or if it's black, inside the step that rises from it.
pub spec data Place { degree: Int, is_black: Bool }

pub spec fn has_black_key(mode: Mode, layout: Layout, degree: Int) -> Bool {
  layout == :black_keys
    and pitch_of_degree(mode, degree + 1) - pitch_of_degree(mode, degree) == mode.scale.large_step
}

pub spec fn can_be_flat(mode: Mode, layout: Layout, degree: Int) -> Bool {
  0 <= degree < mode.scale.size and has_black_key(mode, layout, degree - 1)
}

// Walks from the root of the period with this number by this many keys, one at a time. A negative
// number of keys goes down.
pub spec fn key_place(mode: Mode, layout: Layout, period: Int, keys: Int) -> Place {
  decreases magnitude(keys)
  claim if result.is_black { has_black_key(mode, layout, result.degree) }

  if keys == 0 {
    return Place { degree: period * mode.scale.size, is_black: false }
  }

  if keys > 0 {
    below = key_place(mode, layout, period, keys - 1)
    is_black = not below.is_black and has_black_key(mode, layout, below.degree)
    Place { degree: if is_black { below.degree } else { below.degree + 1 }, is_black }
  } else {
    above = key_place(mode, layout, period, keys + 1)
    degree = if above.is_black { above.degree } else { above.degree - 1 }
    Place { degree, is_black: not above.is_black and has_black_key(mode, layout, degree) }
  }
}

pub spec fn plays_flat(mode: Mode, flats: [Int], place: Place) -> Bool {
  place.is_black and flats.has((place.degree + 1).floor_mod(mode.scale.size))
}

// A black key plays the flat of the degree above if that's listed, or else the sharp of the one
// below.
pub spec fn is_note_at(mode: Mode, flats: [Int], place: Place, note: Note) -> Bool {
  note.offset == 0
    and if plays_flat(mode, flats, place) {
      note.degree == place.degree + 1 and note.accidental == :flat
    } else {
      note.degree == place.degree and sharps_in(note.accidental) == Int(place.is_black)
    }
}

// The pitch of that note, even if it's too high or too low to be a Note.
pub spec fn pitch_at(mode: Mode, flats: [Int], place: Place) -> Int {
  chroma = mode.scale.large_step - mode.scale.small_step
  if plays_flat(mode, flats, place) {
    pitch_of_degree(mode, place.degree + 1) - chroma
  } else {
    pitch_of_degree(mode, place.degree) + if place.is_black { chroma } else { 0 }
  }
}

// The pitch is the root of some period. No root is nearer to the target, and no lower one is as
// near.
pub spec fn is_nearest_root(stack: Stack, target: Int, pitch: Int) -> Bool {
  pitch.floor_mod(stack.period) == 0 and every periods: Int {
    is_as_near(target, pitch, periods * stack.period)
      and (periods * stack.period >= pitch or not is_as_near(target, periods * stack.period, pitch))
  }
}

// A note whose pitch doesn't fit in an Int is beyond the ends, however few cents it has.
pub spec fn is_within_ends(keyboard: Keyboard, from: Mode, note: Note) -> Bool {
  fits_in_int(pitch_of(from, note))
    and keyboard.pitches[0] * divisions_of(from)
      <= exact_height(from, note, keyboard.mode)
      <= keyboard.pitches[127] * divisions_of(from)
}

pub spec fn can_play(keyboard: Keyboard, from: Mode, note: Note, choice: KeyChoice) -> Bool {
  is_within_ends(keyboard, from, note)
    and (choice == :nearest or any pitch in keyboard.pitches {
      pitch * divisions_of(from) == exact_height(from, note, keyboard.mode)
    })
}

// No key is nearer to the height, which has this many units to a division, and no lower key is as
// near.
pub spec fn is_nearest_key(keyboard: Keyboard, height: Int, units: Int, key: Int) -> Bool {
  0 <= key <= 127
    and (every other in keyboard.pitches {
      is_as_near(height, keyboard.pitches[key] * units, other * units)
    })
    and every lower in 0..key {
      not is_as_near(height, keyboard.pitches[lower] * units, keyboard.pitches[key] * units)
    }
}
