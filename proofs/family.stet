// Shows that going down the family tree and going up it undo each other.

part of scales

proof fn split_keeps_neighbors(stack: Stack, near: Neighbors, times: Int) {
  require are_neighbors(stack, near)
  require times > 0, times * min(near.rise, near.fall) < max(near.rise, near.fall)
  claim are_neighbors(stack, near.split(times))

  if near.rise > near.fall {
    rise_splits(stack, near, times)
  } else {
    fall_splits(stack, near, times)
  }
}

proof fn merge_keeps_neighbors(stack: Stack, near: Neighbors) {
  require are_neighbors(stack, near), near.above != near.below
  claim are_neighbors(stack, near.merge())

  earlier = min(near.above, near.below)
  notes_add(stack, near.parent_size() - earlier, earlier)
}

proof fn only_first_neighbors_match(stack: Stack, near: Neighbors) {
  require are_neighbors(stack, near)
  claim if near.above == near.below { near.above == 1 }
}

proof fn scales_are_equal(a: Scale, b: Scale) {
  require a.stack == b.stack, a.size == b.size, a.neighbors == b.neighbors
  claim a == b

  prove a.large_count == b.large_count
}

spec fn is_split_of(child: Scale, parent: Scale) -> Bool {
  child.stack == parent.stack
    and parent.neighbors.rise != parent.neighbors.fall
    and child.neighbors == parent.neighbors.split(1)
}

proof fn parent_is_merge(child: Scale, parent: Scale) {
  claim (child.parent() == parent) == is_split_of(child, parent)

  if child.parent() is some(found) and is_split_of(child, parent) {
    scales_are_equal(found, parent)
  }
}

proof fn gaps_are_unique(stack: Stack, size: Int, one: Neighbors, other: Neighbors) {
  require are_neighbors_at(stack, size, one), are_neighbors_at(stack, size, other)
  claim one.rise == other.rise and one.fall == other.fall

  three_gaps(stack, size, one)
  three_gaps(stack, size, other)

  // The gap above note 0 is its own step.
  prove step_at(stack, size, 0) == one.rise

  // The gap below it is the same as the last note's step.
  prove step_at(stack, size, size - 1) == one.fall
}

proof fn scales_are_counted(stack: Stack, near: Neighbors, size: Int) {
  require are_neighbors(stack, near), fits_in_int(size)
  require size <= near.full_size() or near.rise == near.fall
  decreases size
  claim two_step_count(stack, size)
    == two_step_count(stack, min(size, near.parent_size())) + near.scale_count(size)

  if size > near.parent_size() {
    scales_are_counted(stack, near, size - 1)
    two_steps_exactly_when(stack, size, near)
  }
}

proof fn each_split_passes_a_scale(stack: Stack, near: Neighbors, times: Int) {
  require are_neighbors(stack, near)
  require times > 0, times * min(near.rise, near.fall) < max(near.rise, near.fall)
  decreases times
  claim two_step_count(stack, near.split(times).parent_size())
    == two_step_count(stack, near.parent_size()) + times

  scales_are_counted(stack, near, near.full_size())
  if times > 1 {
    split_keeps_neighbors(stack, near, 1)
    each_split_passes_a_scale(stack, near.split(1), times - 1)
  }
}

// The next split leaves equal gaps, and this size comes before they fill the period.
spec fn halves_to(parent: Scale, size: Int) -> Bool {
  if parent.neighbors.rise == parent.neighbors.fall { return false }
  next = parent.neighbors.split(1)
  next.rise == next.fall and parent.size < size < next.full_size()
}

proof fn halving_gives_a_child(parent: Scale, size: Int) {
  require halves_to(parent, size)
  claim has_two_steps(parent.stack, size) and parent.stack.scale(size).parent() == parent

  next = parent.neighbors.split(1)
  split_keeps_neighbors(parent.stack, parent.neighbors, 1)
  two_steps_exactly_when(parent.stack, size, next)
  child = parent.stack.scale(size)
  gaps_are_unique(parent.stack, size, next, child.neighbors)
  notes_are_apart(parent.stack, size, next, next.above, child.neighbors.above)
  notes_are_apart(parent.stack, size, next, next.below, child.neighbors.below)
  parent_is_merge(child, parent)
}

// A scale's children are the scales whose neighbors are its own, split once. If that halves a gap,
// they have the next sizes in a row.
proof fn children_come_from_a_split(parent: Scale) {
  claim every child: Scale { (child.parent() == parent) == is_split_of(child, parent) } by {
    parent_is_merge(child, parent)
  }

  claim if parent.neighbors.rise != parent.neighbors.fall {
    are_neighbors(parent.stack, parent.neighbors.split(1))
  } by {
    split_keeps_neighbors(parent.stack, parent.neighbors, 1)
  }

  claim every size: Int {
    if halves_to(parent, size) {
      has_two_steps(parent.stack, size) and parent.stack.scale(size).parent() == parent
    }
  } by {
    halving_gives_a_child(parent, size)
  }
}
