// Arranges a stack's two-step scales in a tree.
//
// A child comes from splitting its parent's large steps in two. Usually only splitting all of them
// leaves two kinds of step, so there's one child. But if they split into halves, any number short
// of all will do, and those children have none of their own.

part of scales

// Returns every two-step scale that has up to `max_size` notes to a period, smallest first. So the
// first is the top of the tree, and each other comes after its parent.
pub fn Stack.family(self, max_size: Int) -> List<Scale> fails TooMany {
  claim succeeds == (two_step_count(self, max_size) <= 1_000_000)
  claim if succeeds { result.size <= 1_000_000 }
  claim if succeeds {
    every scale in result { scale.stack == self and scale.size <= max_size }
  }

  claim if succeeds {
    every i in 1..result.size { result[i - 1].size < result[i].size }
  }

  claim every size in 0..=max_size {
    if succeeds and has_two_steps(self, size) {
      any scale in result { scale.size == size }
    }
  }

  // No two members have the same size, so a small family needn't be counted.
  if max_size > max_list_size and @family_size(max_size) > max_list_size { fail TooMany {} }

  var family = List<Scale>(), neighbors = Neighbors.first(self)
  loop {
    invariant family.size == two_step_count(self, min(max_size, neighbors.parent_size()))
    invariant every scale in family {
      scale.stack == self and scale.size <= min(max_size, neighbors.parent_size())
    }

    invariant every size in 0..=min(max_size, neighbors.parent_size()) {
      if has_two_steps(self, size) {
        any scale in family { scale.size == size }
      }
    }

    decreases neighbors.rise + neighbors.fall

    prove every size in neighbors.parent_size() + 1..=max_size {
      if size <= neighbors.full_size() or neighbors.rise == neighbors.fall {
        has_two_steps(self, size) == gives_two_steps(size, neighbors)
      }
    } by {
      two_steps_exactly_when(self, size, neighbors)
    }

    proof scales_are_counted(
      self,
      neighbors,
      if neighbors.rise == neighbors.fall {
        max_size
      } else {
        min(max_size, neighbors.full_size())
      },
    )
    family.append(neighbors.scales(self, max_size))
    if neighbors.rise == neighbors.fall or neighbors.full_size() >= max_size { return family }
    proof split_keeps_neighbors(self, neighbors, 1)
    neighbors = neighbors.split(1)
  }
}

// Counts a family as quickly as one scale is found, so that a refusal comes at once.
fn Stack.family_size(self, max_size: Int) -> Int {
  proved require max_size >= 2
  claim result == two_step_count(self, max_size)

  // Each split on the way to that size passes one two-step scale.
  var neighbors = Neighbors.first(self), passed = 0
  while neighbors.splits_toward(max_size) is some(times) {
    invariant are_neighbors(self, neighbors) and neighbors.parent_size() < max_size
    invariant passed == two_step_count(self, neighbors.parent_size())
    decreases neighbors.rise + neighbors.fall

    proof split_keeps_neighbors(self, neighbors, times)
    proof each_split_passes_a_scale(self, neighbors, times)
    neighbors = neighbors.split(times)
    passed += times
  }

  proof scales_are_counted(self, neighbors, max_size)
  passed + neighbors.scale_count(max_size)
}

// Returns none for the two-note scale at the top of the tree.
pub fn Scale.parent(self) -> Scale? {
  claim (result is none) == (@size == 2)
  claim if result is some(parent) { parent.stack == @stack and parent.size < @size }

  proof only_first_neighbors_match(@stack, @neighbors)
  if @neighbors.above == @neighbors.below { return none }
  proof merge_keeps_neighbors(@stack, @neighbors)
  Scale.of(@stack, @neighbors.parent_size(), @neighbors.merge())
}

// A parent is the largest even scale that's smaller than its child.
pub proof fn parent_is_the_largest_even_scale(child: Scale, other: Scale) {
  claim if child.parent() is some(parent) { parent.is_even() }
  claim if child.parent() is some(parent) and other.stack == child.stack {
    not (other.is_even() and parent.size < other.size < child.size)
  }

  if other.stack == child.stack and child.neighbors.parent_size() < other.size < child.size {
    two_steps_exactly_when(child.stack, other.size, child.neighbors)
    gaps_are_unique(child.stack, other.size, child.neighbors, other.neighbors)
    two_steps_exactly_when(child.stack, other.size, other.neighbors)
    prove other.small_step == child.neighbors.rise and other.large_step == 2 * other.small_step
    prove other.large_count == child.neighbors.full_size() - other.size
  }
}

// Returns the scales whose parent this is, smallest first.
pub fn Scale.children(self) -> List<Scale> fails TooMany {
  claim if succeeds { result.size <= 1_000_000 }
  claim if succeeds {
    every child: Scale { result.has(child) == (child.parent() == self) }
  }

  claim if succeeds {
    every i in 1..result.size { result[i - 1].size < result[i].size }
  }

  // They're only refused if there are more than the limit. A failed call has no list to count, so
  // this names 1,000,001 of them. Several children only come from halving the large steps, one more
  // each time, so they're the scales of the next sizes in a row.
  claim if fails {
    every size in @size + 1..=@size + 1_000_001 {
      has_two_steps(@stack, size) and @stack.scale(size).parent() == self
    }
  }

  proof children_come_from_a_split(self)
  if @neighbors.rise == @neighbors.fall { return [] }
  next = @neighbors.split(1)
  if next.scale_count(@stack.period) > max_list_size { fail TooMany {} }
  next.scales(@stack, @stack.period)
}

// The later neighbor was the first note that the parent lacked.
fn Neighbors.parent_size(self) -> Int { max(@above, @below) }

// Undoes the latest split.
fn Neighbors.merge(self) -> Neighbors {
  require @above != @below

  if @above > @below {
    Neighbors { ..self, above: @above - @below, rise: @rise + @fall }
  } else {
    Neighbors { ..self, below: @below - @above, fall: @fall + @rise }
  }
}

// Returns the two-step scales that have these neighbors.
fn Neighbors.scales(self, stack: Stack, max_size: Int) -> List<Scale> {
  proved require are_neighbors(stack, self)
  claim result.size == @scale_count(max_size)
  claim every scale in result {
    scale.stack == stack and @parent_size() < scale.size <= min(@full_size(), max_size)
  }

  claim every i in 1..result.size { result[i - 1].size < result[i].size }
  claim every scale in result { scale.neighbors == self }
  claim every size in @parent_size() + 1..=max_size {
    if gives_two_steps(size, self) {
      any scale in result { scale.size == size }
    }
  }

  // A stack and its neighbors have only one scale of each size, so none is missing.
  claim every scale: Scale {
    if scale.stack == stack and scale.neighbors == self and scale.size <= max_size {
      result.has(scale)
    }
  } by {
    if result.first_where(other => other.size == scale.size) is some(other) {
      scales_are_equal(scale, other)
    }
  }

  (first, last) = @scale_sizes()
  var scales = List<Scale>()
  for size in first..=min(last, max_size) { scales.push(Scale.of(stack, size, self)) }
  scales
}

fn Neighbors.scale_count(self, max_size: Int) -> Int {
  (first, last) = @scale_sizes()
  if max_size < first { 0 } else { min(last, max_size) - first + 1 }
}

// The smallest and the largest size at which these neighbors give two kinds of step.
fn Neighbors.scale_sizes(self) -> (Int, Int) {
  if @rise == @fall { (@parent_size() + 1, @full_size() - 1) } else { (@full_size(), @full_size()) }
}
