// A slow, plain version of the package, written from the words of SPEC.md and NOTES.md. It calls
// none of the package's code.

// Repeats the interval, folds each result into the period, and returns the different ones in order.
pub fn notes(interval: Int, period: Int, size: Int) -> List<Int> {
  var found = List<Int>(), pitch = 0
  for _ in 0..size {
    found.push_unique(pitch)
    pitch = Int((i128(pitch) + interval) % period)
  }

  found.sorted()
}

// Returns the distance from each pitch to the next, and from the last to the period.
pub fn steps(pitches: [Int], period: Int) -> List<Int> {
  List.filled_by(pitches.size, i => (pitches.get(i + 1) else period) - pitches[i])
}

// Returns the different values, smallest first.
pub fn kinds(values: [Int]) -> List<Int> { Set.of(values).keys().sorted() }

// Returns the notes as they're heard from one of them.
pub fn from_root(pitches: [Int], root: Int, period: Int) -> List<Int> {
  pitches.map(pitch => (pitch - root).floor_mod(period)).sorted()
}

pub fn brightness(pitches: [Int], root: Int, period: Int) -> i128 {
  from_root(pitches, root, period).sum(pitch => i128(pitch))
}

// Whether the intervals that span each number of steps come in at most two sizes.
pub fn is_even(pitches: [Int], period: Int) -> Bool {
  size = pitches.size
  every span in 1..size {
    kinds(
      List.filled_by(size, i => (pitches[(i + span) % size] - pitches[i]).floor_mod(period))
    ).size <= 2
  }
}

// A flat counts as -1 sharps.
pub data Spelling { degree: Int, sharps: Int, offset: Int }

// Returns the spellings that have the smallest offset, and of those the fewest accidentals. If two
// neighbors tie, the lower comes first. A note's own degree is tried too, if it has one.
pub fn simplest_spellings(pitches: [Int], period: Int, pitch: Int, own: Int?) -> List<Spelling> {
  [small, large] = kinds(steps(pitches, period)) else panic("a mode has two kinds of step")
  var below = pitch.floor_div(period) * pitches.size
  while degree_pitch(pitches, period, below + 1) <= pitch { below += 1 }

  var all = List<Spelling>()
  for (degree, sign) in [(below, 1), (below + 1, -1)] {
    for count in 0..=2 {
      reached = degree_pitch(pitches, period, degree) + sign * count * (large - small)
      all.push(Spelling { degree, sharps: sign * count, offset: pitch - reached })
    }
  }

  if own is some(degree) {
    for sharps in -2..=2 {
      reached = degree_pitch(pitches, period, degree) + sharps * (large - small)
      all.push_unique(Spelling { degree, sharps, offset: pitch - reached })
    }
  }

  nearest = all.filter(one => all.all(other => one.offset.abs() <= other.offset.abs()))
  nearest.filter(one => nearest.all(other => one.sharps.abs() <= other.sharps.abs()))
}

fn degree_pitch(pitches: [Int], period: Int, degree: Int) -> Int {
  degree.floor_div(pitches.size) * period + pitches[degree.floor_mod(pitches.size)]
}

// A mode's own note, whose pitch may not fit in an Int.
pub data Nearest { degree: i128, pitch: i128 }

// Returns the note that's nearest to a height, which has this many units to a division, or the
// lower of two that tie. It tries every note from the root below the height to the root above.
pub fn nearest_note(pitches: [Int], period: Int, height: Int, units: Int = 1) -> Nearest {
  periods = i128(height).floor_div(i128(period) * units)
  notes = List.filled_by(pitches.size + 1, i => {
    Nearest {
      degree: periods * pitches.size + i,
      pitch: periods * period + (pitches.get(i) else period),
    }
  })

  notes.min_by(note => (note.pitch * units - height).abs()) else panic("a mode has notes")
}

pub data KeyModel { spelling: Spelling, pitch: Int }

// Returns the degrees of one period that have a large step just below them.
pub fn above_large_steps(pitches: [Int], period: Int) -> List<Int> {
  all = steps(pitches, period)
  List
    .filled_by(all.size, degree => degree)
    .filter(degree => { all[(degree - 1).floor_mod(all.size)] == all.max() })
}

// Lists every note within 128 degrees of the root, and takes the 128 that fall on the keyboard.
pub fn keys(
  pitches: [Int],
  period: Int,
  has_black_keys: Bool,
  flats: [Int],
  root_key: Int,
  root_period: Int,
) -> List<KeyModel> {
  [small, large] = kinds(steps(pitches, period)) else panic("a mode has two kinds of step")
  root = root_period * pitches.size
  var spellings = List<Spelling>()
  for degree in root - 128..root + 128 {
    step = degree_pitch(pitches, period, degree) - degree_pitch(pitches, period, degree - 1)
    spellings.push(Spelling { degree, sharps: 0, offset: 0 })
    if has_black_keys and step == large {
      is_flat = flats.has(degree.floor_mod(pitches.size))
      (from, sharps) = if is_flat { (degree, -1) } else { (degree - 1, 1) }
      spellings.push(Spelling { degree: from, sharps, offset: 0 })
    }
  }

  all = spellings
    .map(spelling => {
      pitch = degree_pitch(pitches, period, spelling.degree) + spelling.sharps * (large - small)
      KeyModel { spelling, pitch }
    })
    .sorted_by(key => key.pitch)

  at = all.find_where(key => key.pitch == root_period * period) else panic("the root is listed")
  copy all[at - root_key..at - root_key + 128]
}
