// Shows that whole divisions and a fraction of one compare as exact heights do.

part of scales

proof fn range_by_whole(height: Int, units: Int) {
  require units > 0

  spec whole = height.floor_div(units)
  claim (Int.min_value() * units <= height) == (Int.min_value() <= whole)
  claim (height <= Int.max_value() * units)
    == (whole < Int.max_value() or (whole == Int.max_value() and height.floor_mod(units) == 0))
}

proof fn exact_heights_rise(mode: Mode, low: Int, high: Int, units: Int) {
  require low <= high, units > 0
  claim pitch_of_degree(mode, low) * units + Int(low < high) <= pitch_of_degree(mode, high) * units

  degrees_rise(mode, low, high)
}

// Every other degree is beyond one of the two that are around the pitch.
proof fn nearer_neighbor_is_nearest(mode: Mode, pitch: ExactPitch, below: Int, degree: Int) {
  spec height = pitch.whole * pitch.parts + pitch.part
  spec low = pitch_of_degree(mode, below) * pitch.parts
  spec high = pitch_of_degree(mode, below + 1) * pitch.parts

  require pitch_of_degree(mode, below) <= pitch.whole < pitch_of_degree(mode, below + 1)
  require fits_in_int(degree),
    degree == if is_as_near(height, low, high) { below } else { below + 1 }

  claim is_nearest_note(mode, height, pitch.parts, Note { degree })

  prove low <= height < high
  prove every other: Int {
    reached = pitch_of_degree(mode, other) * pitch.parts
    other == below or reached < low or (other > below and reached >= high)
  } by {
    if other <= below {
      exact_heights_rise(mode, other, below, pitch.parts)
    } else {
      exact_heights_rise(mode, below + 1, other, pitch.parts)
    }
  }
}

// Every key's pitch is an Int, so refusing a note that's out of range loses none that has a key.
proof fn ends_are_in_range(keyboard: Keyboard, from: Mode, note: Note) {
  claim if is_within_ends(keyboard, from, note) { is_in_range(from, note, keyboard.mode) }
}
