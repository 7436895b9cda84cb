// What the claims mean by a Note's pitch, and by a spelling and the simplest one.

part of scales

// How far a degree is above the root, however far that is.
pub spec fn pitch_of_degree(mode: Mode, degree: Int) -> Int {
  degree.floor_div(mode.scale.size) * mode.scale.stack.period
    + mode.pitches()[degree.floor_mod(mode.scale.size)]
}

// How far a note is above the root. Each sharp adds the large step less the small one.
pub spec fn pitch_of(mode: Mode, note: Note) -> Int {
  pitch_of_degree(mode, note.degree)
    + sharps_in(note.accidental) * (mode.scale.large_step - mode.scale.small_step)
    + note.offset
}

// A flat counts as -1.
pub spec fn sharps_in(accidental: Accidental) -> Int {
  match accidental {
    :double_flat => -2
    :flat => -1
    :natural => 0
    :sharp => 1
    :double_sharp => 2
  }
}

// The note has the pitch, and gets there by sharps from the degree at or below it, or by flats from
// the next one.
pub spec fn is_spelling(mode: Mode, pitch: Int, note: Note) -> Bool {
  from = pitch_of_degree(mode, note.degree)
  pitch_of(mode, note) == pitch
    and if from <= pitch {
      sharps_in(note.accidental) >= 0 and pitch < pitch_of_degree(mode, note.degree + 1)
    } else {
      sharps_in(note.accidental) <= 0 and pitch_of_degree(mode, note.degree - 1) <= pitch
    }
}

// It has a smaller offset, or else as small an offset and fewer sharps or flats.
pub spec fn is_simpler(note: Note, other: Note) -> Bool {
  if magnitude(note.offset) != magnitude(other.offset) {
    magnitude(note.offset) < magnitude(other.offset)
  } else {
    magnitude(sharps_in(note.accidental)) < magnitude(sharps_in(other.accidental))
  }
}

// The note has the pitch, and is spelled from a degree next to it, or in any way from this degree.
pub spec fn is_spelling_with(mode: Mode, pitch: Int, degree: Int, note: Note) -> Bool {
  is_spelling(mode, pitch, note) or (note.degree == degree and pitch_of(mode, note) == pitch)
}

// Of the simplest of those spellings, the note is the one that's nearest to the degree.
pub spec fn is_simplest_near(mode: Mode, pitch: Int, degree: Int, note: Note) -> Bool {
  opaque

  is_spelling_with(mode, pitch, degree, note) and every other: Note {
    if is_spelling_with(mode, pitch, degree, other)
        and other != note
        and not is_simpler(note, other) {
      not is_simpler(other, note)
        and magnitude(note.degree - degree) < magnitude(other.degree - degree)
    }
  }
}
