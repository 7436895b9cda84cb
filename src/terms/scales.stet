// What the claims mean by a note of a stack, a step and a mode's pitch. These follow the words of
// SPEC.md. A `size` is a count of notes.

part of scales

// The pitch that k intervals reach, folded into the period.
pub spec fn stacked(stack: Stack, k: Int) -> Int { k * stack.interval % stack.period }

// The lowest of the first `size` notes that's higher than a pitch, or else the period.
pub spec fn next_above(stack: Stack, size: Int, pitch: Int) -> Int {
  decreases size
  claim result <= stack.period
  claim every k in 0..size { not (pitch < stacked(stack, k) < result) }
  claim result == stack.period
    or (pitch < result and any k in 0..size { stacked(stack, k) == result })

  if size <= 0 { return stack.period }
  last = stacked(stack, size - 1)
  nearest = next_above(stack, size - 1, pitch)
  if pitch < last < nearest { last } else { nearest }
}

// The step that starts at note k.
pub spec fn step_at(stack: Stack, size: Int, k: Int) -> Int {
  next_above(stack, size, stacked(stack, k)) - stacked(stack, k)
}

// The first `size` notes have both of these steps, and no other.
pub spec fn has_just_steps(stack: Stack, size: Int, large: Int, small: Int) -> Bool {
  large > small
    and (any k in 0..size { step_at(stack, size, k) == large })
    and (any k in 0..size { step_at(stack, size, k) == small })
    and every k in 0..size {
      step_at(stack, size, k) == large or step_at(stack, size, k) == small
    }
}

pub spec fn has_two_steps(stack: Stack, size: Int) -> Bool {
  any large in 1..=stack.period {
    any small in 1..large { has_just_steps(stack, size, large, small) }
  }
}

// The first `size` notes have all three of these steps, and no other.
pub spec fn has_three_steps(stack: Stack, size: Int, large: Int, medium: Int, small: Int) -> Bool {
  large > medium > small
    and (any k in 0..size { step_at(stack, size, k) == large })
    and (any k in 0..size { step_at(stack, size, k) == medium })
    and (any k in 0..size { step_at(stack, size, k) == small })
    and every k in 0..size { [large, medium, small].has(step_at(stack, size, k)) }
}

// How many sizes have two kinds of step, up to this one.
pub spec fn two_step_count(stack: Stack, max_size: Int) -> Int {
  decreases max_size
  claim 0 <= result <= max(max_size, 0)

  if max_size <= 0 { return 0 }
  two_step_count(stack, max_size - 1) + Int(has_two_steps(stack, max_size))
}

// Whether what a refusal says about the first `size` notes is true.
pub spec fn is_true_reason(stack: Stack, size: Int, reason: NotTwoSteps) -> Bool {
  match reason {
    :too_few_notes => size < 2
    :equal_steps(step) => size * step == stack.period
      and every k in 0..size { step_at(stack, size, k) == step }
    :three_steps(large, medium, small) => has_three_steps(stack, size, large, medium, small)
    :notes_repeat(count) => 0 < count < size
      and stacked(stack, count) == 0
      and every k in 1..count { stacked(stack, k) != 0 }
  }
}

// Whether a pitch in the first period is one of the scale's notes.
pub spec fn is_note(scale: Scale, pitch: Int) -> Bool {
  any k in 0..scale.size { stacked(scale.stack, k) == pitch }
}

// The list has each of the scale's notes once, in rising order, and nothing else.
pub spec fn are_notes_of(scale: Scale, notes: [Int]) -> Bool {
  notes.size == scale.size
    and (every k in 0..scale.size { notes.has(stacked(scale.stack, k)) })
    and (every note in notes { is_note(scale, note) })
    and every j in 0..notes.size {
      every i in 0..j { notes[i] < notes[j] }
    }
}

// Whether a pitch that's measured from the mode's root is one of its notes, in any period.
pub spec fn has_pitch(mode: Mode, pitch: Int) -> Bool {
  period = mode.scale.stack.period
  is_note(mode.scale, (mode.root() + (pitch % period + period) % period) % period)
}

// The outer mode has the same root, and at least as many notes of the same stack.
pub spec fn is_inside(inner: Mode, outer: Mode) -> Bool {
  inner.scale.stack == outer.scale.stack
    and inner.scale.size <= outer.scale.size
    and inner.root() == outer.root()
}

pub spec fn divisions_of(mode: Mode) -> Int { mode.scale.stack.divisions }
