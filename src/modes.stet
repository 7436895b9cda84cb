// A scale's notes, and the modes that start on each of them.

part of scales

// Returns the pitches of one period, rising from 0.
pub fn Scale.notes(self) -> List<Int> fails TooMany {
  claim succeeds == (@size <= 1_000_000)
  claim if succeeds { are_notes_of(self, result) }

  if @size > max_list_size { fail TooMany {} }
  (interval, period) = (@stack.interval, @stack.period)
  var notes = List.filled_by(@size, k => Int(i128(k) * interval % period))
  proof notes_differ(self)
  prove every k in 0..@size { notes[k] == stacked(@stack, k) }
  notes.sort()
  notes
}

// No note of a parent is missing from its child, even if they have too many to list.
pub proof fn child_keeps_parents_notes(child: Scale) {
  claim if child.parent() is some(parent) {
    every pitch: Int {
      if is_note(parent, pitch) { is_note(child, pitch) }
    }
  }

  claim if child.parent() is some(parent) and child.size <= 1_000_000 {
    every note in parent.notes() { child.notes().has(note) }
  }
}

// A scale as it's heard from one of its notes, the root. A mode's pitches are measured from its
// root.
pub type Mode {
  pub readonly scale: Scale,
  start: Size,
  // This comes last, so that `==` tells two modes apart without going through their notes.
  notes: Frozen<List<Int>>,
} where start < notes.size, notes.size == scale.size
  claim are_notes_of(@scale, @notes)
  // This bounds every list that's made from a mode, such as its names or its keys.
  claim @scale.size <= 1_000_000

Mode is Equal

Mode is Shown {
  fn text(self) -> Text { @pattern() }
}

// Returns every mode, brightest first. The higher its pitches add up to, the brighter a mode is.
// Only an uneven scale has ties, and there the lower root comes first.
pub fn Scale.modes(self) -> List<Mode> fails TooMany {
  claim succeeds == (@size <= 1_000_000)
  claim if succeeds {
    result.size == @size and every mode in result { mode.scale == self }
  }

  claim if succeeds {
    every k in 0..@size {
      any mode in result { mode.root() == stacked(@stack, k) }
    }
  }

  claim if succeeds {
    every i in 1..result.size { result[i - 1].pitches().sum() >= result[i].pitches().sum() }
  }

  claim if succeeds {
    every i in 1..result.size {
      if result[i - 1].pitches().sum() == result[i].pitches().sum() {
        result[i - 1].root() < result[i].root()
      }
    }
  }

  notes = Frozen.of(@notes())
  var modes = List.filled_by(@size, start => Mode { scale: self, start, notes })
  spec unsorted = modes
  modes.sort_by(mode => mode.darkness())

  // Sorting loses no mode, so each note is still a root.
  prove every start in 0..@size {
    unsorted[start].root() == notes[start] and modes.has(unsorted[start])
  }

  prove every k in 0..@size {
    any mode in modes { mode.root() == stacked(@stack, k) }
  } by {
    // Note k's place in the list is where its mode starts.
    if notes.find(stacked(@stack, k)) is some(start) { prove modes.has(unsorted[start]) }
  }

  prove every mode in modes { mode.pitches().sum() == notes.sum() - mode.darkness() } by {
    darkness_lowers_pitches(mode)
  }

  modes
}

// Returns the mode whose root is one of `notes()`, in any period, or none for any other pitch.
pub fn Scale.mode_on(self, root: Int) -> Mode? fails TooMany {
  claim succeeds == (@size <= 1_000_000)
  claim if succeeds {
    (result is not none) == is_note(self, root.floor_mod(@stack.period))
  }

  claim if succeeds and result is some(mode) {
    mode.scale == self and mode.root() == root.floor_mod(@stack.period)
  }

  notes = @notes()
  start = try notes.find(root.floor_mod(@stack.period))
  Mode { scale: self, start, notes: Frozen.of(notes) }
}

// Which of the scale's notes this mode starts on.
pub fn Mode.root(self) -> Int { @notes[@start] }

// Returns the pitches of one period, rising from 0 at the root.
pub fn Mode.pitches(self) -> List<Int> { List.filled_by(@scale.size, degree => @height(degree)) }

// Other claims measure by `pitches`, so this ties it to the stack. It has the notes as they're
// heard from the root, each once and in order, and nothing else.
pub proof fn pitches_are_the_notes(mode: Mode) {
  spec pitches = mode.pitches()
  spec period = mode.scale.stack.period

  claim pitches.size == mode.scale.size and pitches[0] == 0 and pitches[pitches.size - 1] < period
  claim every i in 1..pitches.size { pitches[i - 1] < pitches[i] }
  claim every pitch in 0..period { pitches.has(pitch) == has_pitch(mode, pitch) } by {
    listed_exactly_when_a_note(mode, pitch)
  }

  notes_fill_a_period(mode.scale, mode.notes)
}

// Returns the steps that lead from the root to the root a period higher.
pub fn Mode.steps(self) -> List<Int> {
  claim result.size == @scale.size and result.sum() == @scale.stack.period
  claim every step in result { step == @scale.large_step or step == @scale.small_step }
  claim every degree in 0..@scale.size { result[..degree].sum() == @pitches()[degree] }

  var steps = List<Int>()
  for degree in 0..@scale.size {
    invariant steps.size == degree
    invariant every i in 0..=degree { steps[..i].sum() == @height(i) }

    proof step_is_large_or_small(self, degree)
    steps.push(@height(degree + 1) - @height(degree))
  }

  steps
}

// Returns the steps as letters, such as "LLsLLLs".
pub fn Mode.pattern(self) -> Text {
  claim result.size == @scale.size
  claim every i, step in @steps() {
    result[i] == if step == @scale.small_step { 's' } else { 'L' }
  }

  @steps().map(step => if step == @scale.large_step { "L" } else { "s" }).join("")
}

// The pitch of a degree, from the root at 0 to the next root at the scale's size.
fn Mode.height(self, degree: Int) -> Int {
  require 0 <= degree <= @scale.size

  at = @start + degree
  if at < @notes.size {
    @notes[at] - @root()
  } else {
    @scale.stack.period - @root() + @notes[at - @notes.size]
  }
}

// How much less the mode's pitches add up to than the scale's notes do. Each is lower by the root,
// but those before the root move up a period.
fn Mode.darkness(self) -> i128 {
  i128(@root()) * @scale.size - i128(@start) * @scale.stack.period
}
