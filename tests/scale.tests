import scales { Scale, Stack }
import ./samples { small_scales, small_stacks }
import ./model

test "seven fifths make the diatonic scale" {
  scale = Stack(divisions: 12, interval: 7).scale(7)
  expect "{scale}" == "5L 2s"
  expect (scale.large_step, scale.small_step) == (2, 1)
  expect scale.is_even()
}

test "eight fifths have two kinds of step, but aren't even" {
  scale = Stack(divisions: 12, interval: 7).scale(8)
  expect "{scale}" == "4L 4s"
  expect not scale.is_even()
}

test "eleven fifths are even, since they're also eleven semitones" {
  expect Stack(divisions: 12, interval: 7).scale(11).is_even()
}

test "a size that's refused says why" {
  fifths = Stack(divisions: 12, interval: 7)
  expect fifths.scale(each(1, 0, Int.min_value())) fails :too_few_notes
  expect fifths.scale(6) fails :three_steps(3, 2, 1)
  expect fifths.scale(12) fails :equal_steps(1)
  expect fifths.scale(each(13, Int.max_value())) fails :notes_repeat(12)
  expect Stack(divisions: 24, interval: 14).scale(12) fails :equal_steps(2)
}

fn expect_as_modeled(stack: Stack, size: Int) {
  notes = model.notes(stack.interval, stack.period, size)
  steps = model.steps(notes, stack.period)
  match model.kinds(steps) {
    [_] if notes.size < size => expect stack.scale(size) fails :notes_repeat(n) and n == notes.size
    [only] => expect stack.scale(size) fails :equal_steps(step) and step == only
    [small, large] => {
      scale = stack.scale(size)
      expect (scale.size, scale.large_step, scale.small_step) == (size, large, small)
      expect scale.large_count == steps.count(step => step == large)
      expect scale.small_count == steps.count(step => step == small)
    }
    kinds => expect stack.scale(size) fails :three_steps(a, b, c) and kinds == [c, b, a]
  }
}

test "every size of every small stack has the steps that stacking gives" {
  for stack in small_stacks(36) {
    for size in 2..=stack.period + 1 { expect_as_modeled(stack, size) }
  }
}

test "so do the first sizes of any stack" (interval: Int, period: Int) {
  stack = Stack(12, interval, period) catch _ { return }
  for size in 2..=20 { expect_as_modeled(stack, size) }
}

fn expect_even_as_modeled(scale: Scale) {
  period = scale.stack.period
  expect scale.is_even()
    == model.is_even(model.notes(scale.stack.interval, period, scale.size), period)
}

test "a scale is even if no interval comes in three sizes" {
  for scale in small_scales(24) { expect_even_as_modeled(scale) }
}

test "so are the first scales of any stack" (interval: Int, period: Int) {
  stack = Stack(12, interval, period) catch _ { return }
  for scale in stack.family(max_size: 20) { expect_even_as_modeled(scale) }
}

test "the largest period is quick, and doesn't overflow" {
  period = Int.max_value()
  stack = Stack(period, each(1, period - 1))
  scale = stack.scale(period - 1)
  expect (scale.large_count, scale.large_step, scale.small_step) == (1, 2, 1)
  expect stack.scale(period) fails :equal_steps(1)
}
