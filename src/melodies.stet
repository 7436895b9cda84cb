// Carries a melody from one mode to another, with the two roots at the same pitch.

part of scales

// A note falls between two of the other mode's divisions, so no spelling there sounds the same.
pub data DifferentDivisions { from: Int, to: Int }

DifferentDivisions is Shown {
  fn text(self) -> Text {
    "a melody in {@from} divisions can't keep its pitches in {@to}"
  }
}

// Respells a melody in another mode, where it sounds the same. A pitch that the other mode lacks
// gets an accidental or an offset. Between modes of one size, a note may also keep its own degree,
// and a tie goes toward that degree. Otherwise it's spelled as its bare pitch is, with `prefer`.
// The divisions may differ, but a note is never rounded to them, as it may be by `fit`.
pub fn Mode.translate(self, melody: [Note], to: Mode, prefer: Prefer = :sharps) -> List<Note>
    fails DifferentDivisions | OutOfRange {
  claim succeeds == can_carry(self, melody, to)
  claim if succeeds { result.size == melody.size }
  claim if succeeds {
    every i, note in melody {
      exact_height(to, result[i], self) == exact_height(self, note, to)
    }
  }

  claim (fails OutOfRange) == any note in melody { not is_in_range(self, note, to) }

  // Between modes of one size, the note's own degree is tried too, and a tie goes toward it.
  claim if succeeds {
    every i, note in melody {
      if @scale.size == to.scale.size {
        is_simplest_near(to, pitch_of(to, result[i]), note.degree, result[i])
      } else {
        result[i] == to.spell(to.pitch(result[i]), prefer)
      }
    }
  }

  // A descendant on the same root needs no accidentals for its ancestor's notes.
  claim if succeeds and is_inside(self, to) {
    every i, note in melody {
      if note.is_plain() { result[i].is_plain() }
    }
  }

  // The modes of an even scale read each other's own notes with one sharp or flat at most.
  claim if succeeds and @scale == to.scale and @scale.is_even() {
    every i, note in melody {
      if note.is_plain() {
        result[i].offset == 0 and -1 <= sharps_in(result[i].accidental) <= 1
      }
    }
  }

  // A note's own mode never gives it a larger offset.
  claim if succeeds and self == to {
    every i, note in melody { magnitude(result[i].offset) <= magnitude(note.offset) }
  }

  prove every note in melody {
    if @scale == to.scale and @scale.is_even() {
      are_within_a_sign(
        @scale,
        pitch_of_degree(self, note.degree),
        pitch_of_degree(to, note.degree),
      )
    }
  } by {
    even_modes_are_close(self, to, note.degree)
  }

  prove every note in melody {
    if is_inside(self, to) { has_pitch(to, pitch_of_degree(self, note.degree)) }
  } by {
    degree_is_a_note(self, note.degree)
  }

  pitches = @carry_melody(melody, to)
  if @scale.size == to.scale.size {
    List.filled_by(melody.size, i => to.spell_near(pitches[i], melody[i].degree))
  } else {
    pitches.map(pitch => to.spell(pitch, prefer))
  }
}

// Returns a melody's pitches in the other mode's divisions. It refuses a note that's out of range,
// and otherwise one that's between two divisions.
fn Mode.carry_melody(self, melody: [Note], to: Mode) -> List<Int>
    fails DifferentDivisions | OutOfRange {
  claim succeeds == can_carry(self, melody, to)
  claim (fails OutOfRange) == any note in melody { not is_in_range(self, note, to) }
  claim if succeeds { result.size == melody.size }
  claim if succeeds {
    every i, note in melody {
      result[i] * divisions_of(self) == exact_height(self, note, to)
    }
  }

  // This follows from the claim above, but saves the proofs about one stack's modes from dividing.
  claim if succeeds and divisions_of(self) == divisions_of(to) {
    every i, note in melody { result[i] == pitch_of(self, note) }
  }

  var are_whole = true
  pitches = melody.map(note => {
    pitch = @carry(note, to)
    if pitch.part > 0 { are_whole = false }
    pitch.whole
  })

  // This waits for the last note, so that one that's out of range is reported wherever it comes.
  if not are_whole {
    fail DifferentDivisions { from: @scale.stack.divisions, to: to.scale.stack.divisions }
  }

  pitches
}

// Moves each note of a melody to the degree of another mode that's nearest in cents, for an
// instrument that has no other keys.
pub fn Mode.fit(self, melody: [Note], to: Mode) -> List<Note> fails OutOfRange {
  claim succeeds == every note in melody { can_fit(self, note, to) }
  claim if succeeds { result.size == melody.size }
  claim if succeeds {
    every note in result { to.pitch(note) succeeds }
  }

  claim if succeeds {
    every i, note in melody {
      is_nearest_note(to, exact_height(self, note, to), divisions_of(self), result[i])
    }
  }

  melody.map(note => to.nearest_to(@carry(note, to)))
}

// Returns the degree that's nearest to a pitch, or the lower of two that are equally near. If that
// one's own pitch is out of range, it fails, and doesn't take a farther one.
pub fn Mode.nearest(self, pitch: Int) -> Note fails OutOfRange {
  claim fails == is_nearest_out_of_range(self, pitch, 1)
  claim if succeeds {
    is_nearest_note(self, pitch, 1, result) and @pitch(result) succeeds
  }

  @nearest_to(ExactPitch { whole: pitch })
}

fn Mode.nearest_to(self, pitch: ExactPitch) -> Note fails OutOfRange {
  spec height = pitch.whole * pitch.parts + pitch.part

  claim fails == is_nearest_out_of_range(self, height, pitch.parts)
  claim if succeeds {
    is_nearest_note(self, height, pitch.parts, result) and fits_in_int(pitch_of(self, result))
  }

  below = @degree_at_or_below(pitch.whole)
  (low, high) = (@degree_pitch(below), @degree_pitch(below + 1))
  (degree, reached) = if pitch.is_past_midway(low, high) { (below + 1, high) } else { (below, low) }
  proof nearer_neighbor_is_nearest(self, pitch, below, degree)
  if Int.of(reached) is none { fail OutOfRange {} }
  Note { degree }
}
