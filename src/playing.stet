// Finds the keys of a keyboard that play a melody.

part of scales

// Whether a note that's between two keys is refused, or takes the nearer one.
pub type KeyChoice = exact | nearest

// Why a melody can't be played, with the position of the first note that has no key.
pub type Unplayable = between_keys(Int) | beyond_ends(Int)

Unplayable is Shown {
  fn text(self) -> Text {
    match self {
      :between_keys(at) => "the note at position {at} is between two keys"
      :beyond_ends(at) => "the note at position {at} is beyond the keyboard's ends"
    }
  }
}

// Returns the key for each note of a melody that's written in the mode `from`, with the two roots
// at the same pitch. With `:nearest`, a note that's midway between two keys takes the lower.
pub fn Keyboard.play(self, melody: [Note], from: Mode, choice: KeyChoice = :exact) -> List<Int>
    fails DifferentDivisions | Unplayable {
  from.check_divisions(@mode)
  var keys = List<Int>()
  for at, note in melody {
    pitch = from.wide_pitch(note)
    key = @nearest_key(pitch) else fail Unplayable.beyond_ends(at)
    if choice == :exact and @pitches[key] != pitch { fail Unplayable.between_keys(at) }
    keys.push(key)
  }

  keys
}

// Returns the lower of two keys that are equally near, and none for a pitch beyond the ends.
fn Keyboard.nearest_key(self, pitch: i128) -> Int? {
  if pitch < @pitches[0] or pitch > @pitches[key_count - 1] { return none }
  above = @pitches.partition_point(other => other < pitch)
  if above > 0 and pitch - @pitches[above - 1] <= @pitches[above] - pitch {
    above - 1
  } else {
    above
  }
}
