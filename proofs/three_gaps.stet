// A proof of the three-gap theorem, which lets the code find steps without listing notes.

part of scales

// The two notes are where the record says, and their gaps tile the period.
spec fn are_neighbors(stack: Stack, near: Neighbors) -> Bool {
  stacked(stack, near.above) == near.rise
    and stacked(stack, near.below) == stack.period - near.fall
    and near.above * near.fall + near.below * near.rise == stack.period
}

// Both notes are among the first `size`, and no other there is nearer to note 0.
spec fn are_neighbors_at(stack: Stack, size: Int, near: Neighbors) -> Bool {
  are_neighbors(stack, near)
    and near.above < size
    and near.below < size
    and (size <= near.above + near.below or near.rise == near.fall)
}

// What the theorem says that the step at note k is.
spec fn gap_at(size: Int, near: Neighbors, k: Int) -> Int {
  if k + near.above < size {
    near.rise
  } else if k >= near.below {
    near.fall
  } else {
    near.rise + near.fall
  }
}

// The number of periods that are taken off note k.
spec fn folds(stack: Stack, k: Int) -> Int { k * stack.interval / stack.period }

proof fn unfolded(stack: Stack, k: Int) {
  require k >= 0
  claim stacked(stack, k) == k * stack.interval - folds(stack, k) * stack.period
  claim 0 <= stacked(stack, k) < stack.period
}

proof fn folded(stack: Stack, k: Int, periods: Int, pitch: Int) {
  require k >= 0, 0 <= pitch < stack.period, pitch == k * stack.interval - periods * stack.period
  claim stacked(stack, k) == pitch
}

// Stacking j more intervals adds note j's pitch, give or take a period.
proof fn notes_add(stack: Stack, k: Int, j: Int) {
  require k >= 0, j >= 0

  spec sum = stacked(stack, k) + stacked(stack, j)
  claim stacked(stack, k + j) == if sum < stack.period { sum } else { sum - stack.period }

  if sum < stack.period {
    folded(stack, k + j, folds(stack, k) + folds(stack, j), sum)
  } else {
    folded(stack, k + j, folds(stack, k) + folds(stack, j) + 1, sum - stack.period)
  }
}

proof fn rise_splits(stack: Stack, near: Neighbors, times: Int) {
  require are_neighbors(stack, near), times >= 0, times * near.fall < near.rise
  claim stacked(stack, near.above + times * near.below) == near.rise - times * near.fall

  folded(
    stack,
    near.above + times * near.below,
    folds(stack, near.above) + times * (folds(stack, near.below) + 1),
    near.rise - times * near.fall,
  )
}

proof fn fall_splits(stack: Stack, near: Neighbors, times: Int) {
  require are_neighbors(stack, near), times >= 0, times * near.rise < near.fall
  claim stacked(stack, near.below + times * near.above)
    == stack.period - near.fall + times * near.rise

  folded(
    stack,
    near.below + times * near.above,
    folds(stack, near.below) + times * folds(stack, near.above),
    stack.period - near.fall + times * near.rise,
  )
}

// A move of `notes` along the stack that goes up by `height` is some rises and some falls. Either
// count may be negative.
spec fn is_made_of(near: Neighbors, notes: Int, height: Int, rises: Int, falls: Int) -> Bool {
  notes == rises * near.above - falls * near.below
    and height == rises * near.rise + falls * near.fall
}

// No move within the scale goes up by less than the theorem's step, and none stays level.
proof fn shortest_move(near: Neighbors, notes: Int, height: Int, rises: Int, falls: Int) {
  require is_made_of(near, notes, height, rises, falls)

  spec is_short = -(near.above + near.below) < notes < near.above + near.below
  claim if is_short and height == 0 { notes == 0 }
  claim if is_short and height > 0 {
    height >= near.rise + near.fall
      or (notes >= near.above and height >= near.rise)
      or (notes <= -near.below and height >= near.fall)
  }

  claim if near.rise == near.fall and height > 0 { height >= near.rise }
}

// Every move is made of whole numbers of rises and falls.
proof fn any_move(stack: Stack, near: Neighbors, notes: Int, periods: Int) {
  require are_neighbors(stack, near)

  spec up = folds(stack, near.above)
  spec down = folds(stack, near.below) + 1
  claim is_made_of(
    near,
    notes,
    notes * stack.interval - periods * stack.period,
    notes * down - periods * near.below,
    notes * up - periods * near.above,
  )

  // Scaling the fall by `above` lets the interval cancel out of the tiling.
  fall = down * stack.period - near.below * stack.interval
  multiply_both_sides(near.fall, fall, near.above)

  // The gaps tile the period, so this determinant is 1, and the two counts come out whole.
  determinant = near.above * down - near.below * up
  prove determinant * stack.period == stack.period
  prove determinant == 1
}

// Two notes of a scale differ, and the higher is at least a step above the lower.
proof fn notes_are_apart(stack: Stack, size: Int, near: Neighbors, k: Int, j: Int) {
  require are_neighbors_at(stack, size, near), 0 <= k < size, 0 <= j < size
  claim if k != j and size <= near.above + near.below { stacked(stack, k) != stacked(stack, j) }
  claim not (stacked(stack, k) < stacked(stack, j) < stacked(stack, k) + gap_at(size, near, k))

  notes = j - k
  periods = folds(stack, j) - folds(stack, k)
  any_move(stack, near, notes, periods)
  shortest_move(
    near,
    notes,
    stacked(stack, j) - stacked(stack, k),
    notes * (folds(stack, near.below) + 1) - periods * near.below,
    notes * folds(stack, near.above) - periods * near.above,
  )
}

// The step at a note ends at another note, or at the period.
proof fn step_lands(stack: Stack, size: Int, near: Neighbors, k: Int) {
  require are_neighbors_at(stack, size, near), 0 <= k < size

  spec top = stacked(stack, k) + gap_at(size, near, k)
  claim top == stack.period
    or (top < stack.period and any j in 0..size { stacked(stack, j) == top })

  // Note 0 comes again at the period, so no step passes that.
  unfolded(stack, k)
  periods = -1 - folds(stack, k)
  any_move(stack, near, -k, periods)
  shortest_move(
    near,
    -k,
    stack.period - stacked(stack, k),
    -k * (folds(stack, near.below) + 1) - periods * near.below,
    -k * folds(stack, near.above) - periods * near.above,
  )

  notes_add(stack, k, near.above)
  if k + near.above >= size {
    next = if k >= near.below { k - near.below } else { k + near.above - near.below }
    notes_add(stack, next, near.below)
  }
}

proof fn three_gaps(stack: Stack, size: Int, near: Neighbors) {
  require are_neighbors_at(stack, size, near)
  claim every k in 0..size { step_at(stack, size, k) == gap_at(size, near, k) } by {
    step_lands(stack, size, near, k)
    prove every j in 0..size {
      not (stacked(stack, k) < stacked(stack, j) < stacked(stack, k) + gap_at(size, near, k))
    } by {
      notes_are_apart(stack, size, near, k, j)
    }
  }
}

// With equal gaps, there are two steps until the stack repeats. With others, only at the full size.
spec fn gives_two_steps(size: Int, near: Neighbors) -> Bool {
  if near.rise == near.fall {
    size < near.above + near.below
  } else {
    size == near.above + near.below
  }
}

proof fn two_steps_exactly_when(stack: Stack, size: Int, near: Neighbors) {
  require are_neighbors_at(stack, size, near)

  spec large = if near.rise == near.fall {
    near.rise + near.fall
  } else {
    max(near.rise, near.fall)
  }

  claim if gives_two_steps(size, near) {
    has_just_steps(stack, size, large, min(near.rise, near.fall))
  }

  claim has_two_steps(stack, size) == gives_two_steps(size, near)

  three_gaps(stack, size, near)
  period_is_tiled(stack, near)
  prove step_at(stack, size, 0) == near.rise
  prove step_at(stack, size, size - 1) == near.fall
  prove if size < near.above + near.below {
    step_at(stack, size, size - near.above) == near.rise + near.fall
  }
}

proof fn why_not_two_steps(stack: Stack, size: Int, near: Neighbors) {
  require are_neighbors_at(stack, size, near)

  spec full = near.above + near.below
  claim if near.rise != near.fall and size < full {
    has_three_steps(
      stack,
      size,
      near.rise + near.fall,
      max(near.rise, near.fall),
      min(near.rise, near.fall),
    )
  }

  claim if near.rise == near.fall and size == full {
    size * near.rise == stack.period and every k in 0..size { step_at(stack, size, k) == near.rise }
  }

  claim if near.rise == near.fall {
    stacked(stack, full) == 0 and every k in 1..full { stacked(stack, k) != 0 }
  }

  three_gaps(stack, size, near)
  prove step_at(stack, size, 0) == near.rise
  prove step_at(stack, size, size - 1) == near.fall
  prove if size < full {
    step_at(stack, size, size - near.above) == near.rise + near.fall
  }

  notes_add(stack, near.above, near.below)
  prove every k in 1..full { stacked(stack, k) != 0 } by {
    notes_are_apart(stack, full, near, 0, k)
  }
}

proof fn period_is_tiled(stack: Stack, near: Neighbors) {
  require are_neighbors(stack, near)
  claim near.above + near.below + near.rise + near.fall - 2 <= stack.period
}
