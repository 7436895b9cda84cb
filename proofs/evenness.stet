// Shows that each degree of an even scale has at most two pitches in its modes, a chroma apart.

part of scales

// Every step is small, or a chroma more than that.
proof fn steps_add_chromas(mode: Mode, low: Int, high: Int) {
  require 0 <= low <= high <= mode.scale.size
  decreases high - low

  spec extra = mode.height(high) - mode.height(low) - (high - low) * mode.scale.small_step
  claim extra == 0 or extra >= mode.scale.large_step - mode.scale.small_step

  if low < high {
    step_is_large_or_small(mode, low)
    steps_add_chromas(mode, low + 1, high)
  }
}

// A degree is either before the only large step or after it.
proof fn one_large_step(mode: Mode, degree: Int) {
  require mode.scale.large_count == 1, 0 <= degree <= mode.scale.size

  spec extra = mode.height(degree) - degree * mode.scale.small_step
  claim extra == 0 or extra == mode.scale.large_step - mode.scale.small_step

  steps_add_chromas(mode, 0, degree)
  steps_add_chromas(mode, degree, mode.scale.size)
}

// At the full size, each step goes `above` notes along the stack, and it's a fall just when that
// wraps round. This counts the falls in some steps from note `first`.
spec fn falls_from(scale: Scale, first: Int, steps: Int) -> Int {
  decreases steps

  if steps <= 0 { return 0 }
  before = falls_from(scale, first, steps - 1)
  before + Int(first + steps * scale.neighbors.above - before * scale.size >= scale.size)
}

// The place in the sorted notes that a degree of the first period has.
spec fn place_of(mode: Mode, degree: Int) -> Int {
  at = mode.start + degree
  if at < mode.scale.size { at } else { at - mode.scale.size }
}

// The note after note k is the one that the three-gap theorem names.
proof fn one_step(mode: Mode, degree: Int, k: Int) {
  require mode.scale.size == mode.scale.neighbors.full_size(), 0 <= degree < mode.scale.size
  require 0 <= k < mode.scale.size,
    mode.notes[place_of(mode, degree)] == stacked(mode.scale.stack, k)

  spec near = mode.scale.neighbors
  spec next = if k < near.below { k + near.above } else { k - near.below }
  claim mode.height(degree + 1) - mode.height(degree) == gap_at(mode.scale.size, near, k)
  claim mode.notes[place_of(mode, degree + 1)] == stacked(mode.scale.stack, next)

  stack = mode.scale.stack
  notes_fill_a_period(mode.scale, mode.notes)
  next_in_list(mode.scale, mode.notes, place_of(mode, degree))
  three_gaps(stack, mode.scale.size, near)
  if k < near.below { notes_add(stack, k, near.above) } else { notes_add(stack, next, near.below) }
}

// From a root at note `first`, the falls on the way give a degree's note and its pitch.
proof fn walk_to_degree(mode: Mode, first: Int, degree: Int) {
  require mode.scale.size == mode.scale.neighbors.full_size(), 0 <= degree <= mode.scale.size
  require 0 <= first < mode.scale.size, mode.root() == stacked(mode.scale.stack, first)
  decreases degree

  spec near = mode.scale.neighbors
  spec falls = falls_from(mode.scale, first, degree)
  spec k = first + degree * near.above - falls * mode.scale.size
  claim 0 <= k < mode.scale.size
  claim mode.notes[place_of(mode, degree)] == stacked(mode.scale.stack, k)
  claim mode.height(degree) == (degree - falls) * near.rise + falls * near.fall

  if degree > 0 {
    walk_to_degree(mode, first, degree - 1)
    before = falls_from(mode.scale, first, degree - 1)
    one_step(mode, degree - 1, first + (degree - 1) * near.above - before * mode.scale.size)
  }
}

// Two pitches are the same, or one sharp apart.
spec fn are_within_a_sign(scale: Scale, one: Int, other: Int) -> Bool {
  one == other or magnitude(one - other) == scale.large_step - scale.small_step
}

// Both walks start and end among the same notes, so one has at most one more fall than the other.
proof fn walks_differ_by_a_fall(a: Mode, b: Mode, from_a: Int, from_b: Int, degree: Int) {
  require a.scale == b.scale, a.scale.size == a.scale.neighbors.full_size()
  require 0 <= from_a < a.scale.size, a.root() == stacked(a.scale.stack, from_a)
  require 0 <= from_b < b.scale.size, b.root() == stacked(b.scale.stack, from_b)
  require 0 <= degree <= a.scale.size
  claim are_within_a_sign(a.scale, a.height(degree), b.height(degree))

  near = a.scale.neighbors
  two_steps_exactly_when(a.scale.stack, a.scale.size, near)
  walk_to_degree(a, from_a, degree)
  walk_to_degree(b, from_b, degree)
  more = falls_from(a.scale, from_a, degree) - falls_from(b.scale, from_b, degree)
  prove -1 <= more <= 1

  // A fall in place of a rise moves the degree by one chroma.
  prove a.height(degree) - b.height(degree) == more * (near.fall - near.rise)
}

proof fn even_modes_are_close(a: Mode, b: Mode, degree: Int) {
  require a.scale == b.scale, a.scale.is_even()
  claim are_within_a_sign(a.scale, pitch_of_degree(a, degree), pitch_of_degree(b, degree))

  (stack, size) = (a.scale.stack, a.scale.size)
  within = degree.floor_mod(size)
  prove are_within_a_sign(a.scale, a.height(within), b.height(within)) by {
    if a.scale.large_count == 1 {
      // In each mode, the degree has either no large step below it or one.
      one_large_step(a, within)
      one_large_step(b, within)
    } else {
      prove every i in 0..size {
        every j in 0..size {
          if stacked(stack, i) == a.root() and stacked(stack, j) == b.root() {
            are_within_a_sign(a.scale, a.height(within), b.height(within))
          }
        }
      } by {
        walks_differ_by_a_fall(a, b, i, j, within)
      }
    }
  }
}
