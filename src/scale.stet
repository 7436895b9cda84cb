// Finds the steps of a stack's first notes, without listing the notes.

part of scales

// The first `size` notes of a stack, when they have just two kinds of step. It doesn't hold the
// notes, so it's cheap to copy however many there are.
pub type Scale {
  pub readonly stack: Stack,
  pub readonly size: Int,
  pub readonly large_step: Int,
  pub readonly small_step: Int,
  pub readonly large_count: Int,
  pub readonly small_count: Int,
  neighbors: Neighbors,
} where 2 <= size < stack.period, 0 < small_step < large_step < stack.period
  // No size with a third kind of step is ever a Scale.
  claim has_just_steps(@stack, @size, @large_step, @small_step)
  claim @large_count * @large_step + @small_count * @small_step == @stack.period
  claim @large_count + @small_count == @size
  claim are_neighbors_at(@stack, @size, @neighbors) and gives_two_steps(@size, @neighbors)

Scale is Equal

// The usual short name, such as "5L 2s" for five large steps and two small ones.
Scale is Shown {
  fn text(self) -> Text { "{@large_count}L {@small_count}s" }
}

// Why a size isn't a two-step scale. Three steps are given largest first, and `notes_repeat` holds
// the number of different notes that the stack has.
pub type NotTwoSteps =
  | too_few_notes
  | equal_steps(Int)
  | three_steps(Int, Int, Int)
  | notes_repeat(Int)

NotTwoSteps is Shown {
  fn text(self) -> Text {
    match self {
      :too_few_notes => "a scale needs at least two notes"
      :equal_steps(step) => "all of its steps are {step}"
      :three_steps(large, medium, small) => "it has steps of {large}, {medium} and {small}"
      :notes_repeat(count) => "the stack has only {count} different notes"
    }
  }
}

// Returns the scale of this many notes to a period. The time that it takes grows only with the
// number of digits in the period.
pub fn Stack.scale(self, size: Int) -> Scale fails NotTwoSteps {
  claim succeeds == has_two_steps(self, size)
  claim if succeeds { result.stack == self and result.size == size }
  claim if fails NotTwoSteps(reason) { is_true_reason(self, size, reason) }

  if size < 2 { fail :too_few_notes }
  neighbors = Neighbors.at_size(self, size)
  proof two_steps_exactly_when(self, size, neighbors)
  proof why_not_two_steps(self, size, neighbors)
  Neighbors { rise, fall, .. } = neighbors
  if rise == fall {
    if size == neighbors.full_size() { fail :equal_steps(rise) }
    if size > neighbors.full_size() { fail :notes_repeat(neighbors.full_size()) }
  } else if size < neighbors.full_size() {
    fail :three_steps(rise + fall, max(rise, fall), min(rise, fall))
  }

  Scale.of(self, size, neighbors)
}

// In an even scale, or moment of symmetry, an interval of any given number of steps comes in at
// most two sizes. The others come just before the stack runs out of new notes.
pub fn Scale.is_even(self) -> Bool {
  // However it was stacked, a scale with one large step is as even as it can be.
  @size == @neighbors.full_size() or @large_count == 1
}

fn Scale.of(stack: Stack, size: Int, neighbors: Neighbors) -> Scale {
  proved require are_neighbors_at(stack, size, neighbors), gives_two_steps(size, neighbors)
  claim result.stack == stack and result.size == size

  proof two_steps_exactly_when(stack, size, neighbors)
  Neighbors { above, rise, below, fall } = neighbors
  (large_step, small_step, large_count) = if rise > fall {
    (rise, fall, below)
  } else if fall > rise {
    (fall, rise, above)
  } else {
    (rise + fall, rise, neighbors.full_size() - size)
  }

  Scale {
    stack,
    size,
    large_step,
    small_step,
    large_count,
    small_count: size - large_count,
    neighbors,
  }
}

// The two notes on either side of note 0. Note `above` is `rise` higher than it, and note `below`
// is `fall` lower.
//
// By the three-gap theorem, they decide every step. The note after note k is note k + above, which
// is `rise` higher, or else note k - below, which is `fall` higher. If the scale has neither, the
// step is `rise + fall`.
data Neighbors { above: Int, rise: Int, below: Int, fall: Int }
  where above > 0, rise > 0, below > 0, fall > 0, above * fall + below * rise <= Int.max_value()

// With two notes, note 1 is on both sides.
fn Neighbors.first(stack: Stack) -> Neighbors {
  claim are_neighbors(stack, result)

  Neighbors { above: 1, rise: stack.interval, below: 1, fall: stack.period - stack.interval }
}

// The largest size that has these neighbors. No step is `rise + fall` there.
fn Neighbors.full_size(self) -> Int { @above + @below }

// Note `full_size` splits the wider of the two gaps, and so becomes a neighbor. This makes several
// such splits of the same gap at once.
fn Neighbors.split(self, times: Int) -> Neighbors {
  require times > 0, times * min(@rise, @fall) < max(@rise, @fall)

  if @rise > @fall {
    Neighbors { ..self, above: @above + times * @below, rise: @rise - times * @fall }
  } else {
    Neighbors { ..self, below: @below + times * @above, fall: @fall - times * @rise }
  }
}

// How often to split the wider gap on the way to a size, which is until that size is reached or the
// gap is no longer the wider. Returns none if these are already the size's neighbors. Once the gaps
// are equal, the stack has no nearer notes to give.
fn Neighbors.splits_toward(self, size: Int) -> Int? {
  claim (result is none) == (size <= @full_size() or @rise == @fall)
  claim if result is some(times) {
    times > 0
      and times * min(@rise, @fall) < max(@rise, @fall)
      and @split(times).parent_size() < size
  }

  if size <= @full_size() or @rise == @fall { return none }
  (wide, narrow, growth) = if @rise > @fall {
    (@rise, @fall, @below)
  } else {
    (@fall, @rise, @above)
  }

  possible = (wide - 1) / narrow
  needed = (size - @full_size()).ceil_div(growth)
  min(possible, needed)
}

// This is Euclid's algorithm on the two gaps, stopped at the size.
fn Neighbors.at_size(stack: Stack, size: Int) -> Neighbors {
  proved require size >= 2
  claim are_neighbors_at(stack, size, result)

  var neighbors = Neighbors.first(stack)
  while neighbors.splits_toward(size) is some(times) {
    invariant are_neighbors(stack, neighbors) and neighbors.parent_size() < size
    decreases neighbors.rise + neighbors.fall

    proof split_keeps_neighbors(stack, neighbors, times)
    neighbors = neighbors.split(times)
  }

  neighbors
}
