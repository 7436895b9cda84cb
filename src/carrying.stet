// Measures a note of one mode in the divisions of another, with no rounding.

part of scales

// A pitch that may fall between two divisions. It's `part / parts` of a division above `whole`.
data ExactPitch { whole: Int, part: Int = 0, parts: Int = 1 } where 0 <= part < parts

// Returns the pitch in the other mode's divisions that has as many cents as the note.
fn Mode.carry(self, note: Note, to: Mode) -> ExactPitch fails OutOfRange {
  claim never panics
  claim terminates
  claim succeeds == is_in_range(self, note, to)
  claim if succeeds {
    result.parts == divisions_of(self)
      and result.whole * result.parts + result.part == exact_height(self, note, to)
  }

  claim if succeeds { (result.part == 0) == is_whole_in(self, note, to) }
  claim if succeeds and divisions_of(self) == divisions_of(to) {
    result.whole == pitch_of(self, note) and result.part == 0
  }

  (pitch, parts) = (@pitch(note), @scale.stack.divisions)

  // Dividing an i128 is slow, and modes that divide the octave alike don't need it.
  if parts == to.scale.stack.divisions { return ExactPitch { whole: pitch, parts } }

  height = i128(pitch) * to.scale.stack.divisions
  proof range_by_whole(height, parts)
  whole = Int.of(height.floor_div(parts)) else fail OutOfRange {}
  exact = ExactPitch { whole, part: Int(height.floor_mod(parts)), parts }
  if exact.is_above(Int.max_value()) { fail OutOfRange {} }
  exact
}

fn ExactPitch.is_above(self, pitch: Int) -> Bool {
  @whole > pitch or (@whole == pitch and @part > 0)
}

// Whether it's nearer to the higher of the two pitches around it.
fn ExactPitch.is_past_midway(self, low: i128, high: i128) -> Bool {
  proved require -(1 << 126) <= low <= @whole < high <= 1 << 126
  claim result == not is_as_near(@whole * @parts + @part, low * @parts, high * @parts)

  // The part adds less than a division, so it only matters this close to the middle.
  match (high - @whole) - (@whole - low) {
    0 => @part > 0
    1 => @part > @parts / 2
    lead => lead < 0
  }
}
