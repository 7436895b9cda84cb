// Finds the keys of a keyboard that play a melody.

part of scales

// Whether a note that's between two keys is refused, or takes the nearer one.
pub type KeyChoice = exact | nearest

// Why a melody can't be played, with the position of the first note that has no key.
pub type Unplayable = between_keys(Int) | beyond_ends(Int)

Unplayable is Shown {
  fn text(self) -> Text {
    match self {
      :between_keys(at) => "the note at position {at} is between two keys"
      :beyond_ends(at) => "the note at position {at} is beyond the keyboard's ends"
    }
  }
}

// Returns the key for each note of a melody that's written in the mode `from`, with the two roots
// at the same pitch. With `:nearest`, a note that's midway between two keys takes the lower.
pub fn Keyboard.play(self, melody: [Note], from: Mode, choice: KeyChoice = :exact) -> List<Int>
    fails DifferentDivisions | Unplayable {
  spec are_alike = from.scale.stack.divisions == @mode.scale.stack.divisions

  claim succeeds
    == (are_alike and every note in melody { can_play(self, pitch_of(from, note), choice) })
  claim if succeeds { result.size == melody.size }
  claim if succeeds and choice == :exact {
    every i, note in melody { @pitch(result[i]) == from.pitch(note) }
  }

  claim if succeeds {
    every i, note in melody { is_nearest_key(self, pitch_of(from, note), result[i]) }
  }

  // A refusal names the first note that has no key, and says truly why.
  claim (fails DifferentDivisions) == not are_alike
  claim if fails Unplayable(reason) and reason is :between_keys(at) | :beyond_ends(at) {
    melody.find_where(note => not can_play(self, pitch_of(from, note), choice)) == at
      and (reason is :between_keys(_)) == is_within_ends(self, pitch_of(from, melody[at]))
  }

  from.check_divisions(@mode)
  var keys = List<Int>()
  for at, note in melody {
    pitch = from.wide_pitch(note)
    key = @nearest_key(pitch) else fail Unplayable.beyond_ends(at)
    if choice == :exact and @pitches[key] != pitch { fail Unplayable.between_keys(at) }
    keys.push(key)
  }

  keys
}

// Any key's note leads back to that key.
pub proof fn notes_lead_back(keyboard: Keyboard, key: MidiKey, choice: KeyChoice) {
  claim keyboard.play([keyboard.note(key)], keyboard.mode, choice) == [key]
}

// Returns the lower of two keys that are equally near, and none for a pitch beyond the ends.
fn Keyboard.nearest_key(self, pitch: i128) -> Int? {
  claim (result is not none) == is_within_ends(self, pitch)
  claim if result is some(key) { is_nearest_key(self, pitch, key) }

  if pitch < @pitches[0] or pitch > @pitches[key_count - 1] { return none }
  above = @pitches.partition_point(other => other < pitch)
  if above > 0 and pitch - @pitches[above - 1] <= @pitches[above] - pitch {
    above - 1
  } else {
    above
  }
}
