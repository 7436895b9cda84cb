// Finds the keys of a keyboard that play a melody.

part of scales

// Whether a note that's between two keys is refused, or takes the nearer one.
pub type KeyChoice = exact | nearest

// Why a melody can't be played, with the position of the first note that has no key.
pub type Unplayable = between_keys(Int) | beyond_ends(Int)

Unplayable is Shown {
  fn text(self) -> Text {
    match self {
      :between_keys(at) => "the note at position {at} is between two keys"
      :beyond_ends(at) => "the note at position {at} is beyond the keyboard's ends"
    }
  }
}

// Returns the key for each note of a melody that's written in the mode `from`, in any divisions,
// with the two roots at the same pitch. With `:nearest`, a note that's midway in cents between two
// keys takes the lower.
pub fn Keyboard.play(self, melody: [Note], from: Mode, choice: KeyChoice = :exact) -> List<Int>
    fails Unplayable {
  claim succeeds == every note in melody { can_play(self, from, note, choice) }
  claim if succeeds { result.size == melody.size }
  claim if succeeds and choice == :exact {
    every i, note in melody {
      @pitch(result[i]) * divisions_of(from) == from.pitch(note) * divisions_of(@mode)
    }
  }

  claim if succeeds {
    every i, note in melody {
      is_nearest_key(self, exact_height(from, note, @mode), divisions_of(from), result[i])
    }
  }

  // A refusal names the first note that has no key, and says truly why.
  claim if fails Unplayable(reason) and reason is :between_keys(at) | :beyond_ends(at) {
    melody.find_where(note => not can_play(self, from, note, choice)) == at
      and (reason is :between_keys(_)) == is_within_ends(self, from, melody[at])
  }

  var keys = List<Int>()
  for at, note in melody {
    invariant every done in 0..at { can_play(self, from, melody[done], choice) }

    proof ends_are_in_range(self, from, note)
    pitch = from.carry(note, @mode) catch OutOfRange {} { fail Unplayable.beyond_ends(at) }
    key = @nearest_key(pitch) else fail Unplayable.beyond_ends(at)
    is_exact = @pitches[key] == pitch.whole and pitch.part == 0
    if choice == :exact and not is_exact { fail Unplayable.between_keys(at) }
    keys.push(key)
  }

  keys
}

// Any key's note leads back to that key.
pub proof fn notes_lead_back(keyboard: Keyboard, key: MidiKey, choice: KeyChoice) {
  claim keyboard.play([keyboard.note(key)], keyboard.mode, choice) == [key]

  // The note has its key's height, and the keys rise, so no other key has that height.
  units = divisions_of(keyboard.mode)
  height = exact_height(keyboard.mode, keyboard.note(key), keyboard.mode)
  prove height == keyboard.pitches[key] * units
  prove can_play(keyboard, keyboard.mode, keyboard.note(key), choice)
  prove every other in 0..key_count {
    if is_nearest_key(keyboard, height, units, other) { other == key }
  }
}

// Returns the lower of two keys that are equally near, and none for a pitch beyond the ends.
fn Keyboard.nearest_key(self, pitch: ExactPitch) -> Int? {
  spec height = pitch.whole * pitch.parts + pitch.part

  claim (result is not none)
    == (@pitches[0] * pitch.parts <= height <= @pitches[key_count - 1] * pitch.parts)
  claim if result is some(key) { is_nearest_key(self, height, pitch.parts, key) }

  if pitch.whole < @pitches[0] or pitch.is_above(@pitches[key_count - 1]) { return none }
  below = @pitches.partition_point(other => other <= pitch.whole) - 1
  if below < key_count - 1 and pitch.is_past_midway(@pitches[below], @pitches[below + 1]) {
    below + 1
  } else {
    below
  }
}
