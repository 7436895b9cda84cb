// Turns a pitch into a degree of a mode with an accidental, and back.

part of scales

// A sharp raises a note by one chroma, which is the large step less the small one.
pub table Accidental | chromas: Int | sign: Str {
  double_flat        | -2           | "bb"
  flat               | -1           | "b"
  natural            | 0            | ""
  sharp              | 1            | "#"
  double_sharp       | 2            | "##"
}

// A note as it's written, which has a pitch in any mode. Degree 0 is the root, and the degrees run
// on through the periods above and below it, as the keys of a keyboard do. The offset is a number
// of divisions, for what's left of the pitch after the accidental.
pub data Note { degree: Int, accidental: Accidental = :natural, offset: Int = 0 }

// Whether it's one of the mode's own degrees, unaltered.
pub fn Note.is_plain(self) -> Bool {
  claim result == (self == Note { degree: @degree })

  @accidental == :natural and @offset == 0
}

// Which way to spell a pitch that's as easy to reach from below as from above.
pub type Prefer = sharps | flats

// A note is so high or low that its pitch or its degree doesn't fit in an Int.
pub data OutOfRange {}

OutOfRange is Shown {
  fn text(self) -> Text { "the note is too high or too low" }
}

// Returns how many divisions a note is above the root.
pub fn Mode.pitch(self, note: Note) -> Int fails OutOfRange {
  spec exact = pitch_of(self, note)

  claim if Int.min_value() <= exact <= Int.max_value() {
    succeeds and result == exact
  } else {
    fails
  }

  claim if succeeds and note.is_plain() { has_pitch(self, result) }

  proof degree_is_a_note(self, note.degree)
  Int.of(@wide_pitch(note)) else fail OutOfRange {}
}

// Spells any pitch from the degree just below or just above it. It takes the smallest offset, and
// then the fewest sharps or flats.
pub fn Mode.spell(self, pitch: Int, prefer: Prefer = :sharps) -> Note {
  claim never panics
  claim terminates
  claim @pitch(result) == pitch
  claim result.is_plain() == has_pitch(self, pitch)
  claim is_spelling(self, pitch, result)

  // No other spelling is simpler, and `prefer` only settles a tie.
  claim every other: Note {
    if is_spelling(self, pitch, other) and other != result and not is_simpler(result, other) {
      not is_simpler(other, result)
        and if prefer == :sharps {
          result.degree < other.degree
        } else {
          result.degree > other.degree
        }
    }
  }

  below = @degree_at_or_below(pitch)
  preferred = if prefer == :sharps { below } else { below + 1 }
  simplest([@reach(below, pitch), @reach(below + 1, pitch)], preferred)
}

// Spells a pitch from a note's own degree, or from one that's next to the pitch.
fn Mode.spell_near(self, pitch: Int, own: Int) -> Note {
  claim never panics
  claim terminates
  claim @pitch(result) == pitch
  claim result.is_plain() == has_pitch(self, pitch)
  claim is_simplest_near(self, pitch, own, result)
  claim every other: Note {
    if other.degree == own and pitch_of(self, other) == pitch { not is_simpler(other, result) }
  }

  claim if are_within_a_sign(@scale, pitch, pitch_of_degree(self, own)) {
    result.offset == 0 and -1 <= sharps_in(result.accidental) <= 1
  }

  proof degree_is_a_note(self, own)
  below = @degree_at_or_below(pitch)
  simplest([@reach(own, pitch), @reach(below, pitch), @reach(below + 1, pitch)], own)
}

// A Note whose offset may not fit in an Int, since its degree may be far from its pitch.
data Candidate { degree: Int, accidental: Accidental, offset: i128 } where offset > i128.min_value()

// Spells a pitch from one degree, with the fewest sharps or flats that come nearest to it.
fn Mode.reach(self, degree: Int, pitch: Int) -> Candidate {
  spec distance = pitch - pitch_of_degree(self, degree)

  claim result.degree == degree
  claim sharps_in(result.accidental) * (@scale.large_step - @scale.small_step) + result.offset
    == distance
  claim if distance >= 0 {
    sharps_in(result.accidental) >= 0
  } else {
    sharps_in(result.accidental) <= 0
  }

  claim every other: Accidental {
    left = magnitude(distance - sharps_in(other) * (@scale.large_step - @scale.small_step))
    other == result.accidental
      or magnitude(result.offset) < left
      or (magnitude(result.offset) == left
        and magnitude(sharps_in(result.accidental)) < magnitude(sharps_in(other)))
  }

  gap = pitch - @degree_pitch(degree)
  chroma = i128(@scale.large_step - @scale.small_step)

  // One more sign only helps if the pitch is over half a chroma further on.
  accidental: Accidental = if gap.abs() <= chroma / 2 {
    :natural
  } else if gap.abs() <= chroma + chroma / 2 {
    if gap > 0 { :sharp } else { :flat }
  } else {
    if gap > 0 { :double_sharp } else { :double_flat }
  }

  Candidate { degree, accidental, offset: gap - accidental.chromas * chroma }
}

// The smallest offset wins, then the fewest sharps or flats, and then the degree nearest `toward`.
fn simplest(candidates: [Candidate], toward: Int) -> Note {
  proved require any one in candidates { magnitude(one.offset) <= Int.max_value() }
  claim never panics

  best = candidates.min_by(one => {
    (one.offset.abs(), one.accidental.chromas.abs(), (i128(one.degree) - toward).abs())
  }) else never

  Note { degree: best.degree, accidental: best.accidental, offset: Int(best.offset) }
}

// Every note's pitch fits in an i128.
fn Mode.wide_pitch(self, note: Note) -> i128 {
  chroma = @scale.large_step - @scale.small_step
  @degree_pitch(note.degree) + i128(note.accidental.chromas) * chroma + note.offset
}

fn Mode.degree_pitch(self, degree: Int) -> i128 {
  claim -(1 << 126) <= result <= 1 << 126
  claim result == pitch_of_degree(self, degree)

  i128(degree.floor_div(@scale.size)) * @scale.stack.period + @height(degree.floor_mod(@scale.size))
}

fn Mode.degree_at_or_below(self, pitch: Int) -> Int {
  claim result < Int.max_value()
  claim @degree_pitch(result) <= pitch < @degree_pitch(result + 1)
  claim (@degree_pitch(result) == pitch) == has_pitch(self, pitch)

  // So only this degree and the next need trying, and an offset from this one fits in an Int.
  claim pitch - @degree_pitch(result) < @scale.stack.period
  claim every note: Note {
    if is_spelling(self, pitch, note) { note.degree == result or note.degree == result + 1 }
  } by {
    spelling_is_from_a_neighbor(self, pitch, result, note)
  }

  period = @scale.stack.period
  (periods, height) = (pitch.floor_div(period), pitch.floor_mod(period))
  var low = 0, high = @scale.size
  while high - low > 1 {
    // A binary search for the step that the height is in.
    invariant 0 <= low < high <= @scale.size and @height(low) <= height < @height(high)

    middle = (low + high) / 2
    if @height(middle) <= height { low = middle } else { high = middle }
  }

  proof degree_fits(self, periods, low, height)
  proof degree_splits(self, periods, low)
  proof degree_splits(self, periods, low + 1)
  proof no_note_inside_a_step(self, low, height)
  prove (pitch % period + period) % period == height
  Int(i128(periods) * @scale.size + low)
}
