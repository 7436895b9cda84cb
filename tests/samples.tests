// Scales and modes that several tests use.

import scales { Mode, Scale, Stack }
import ./model

pub fn small_scales(max_period: Int) -> List<Scale> {
  model.small_stacks(max_period)
    .flat_map(((interval, period)) => Stack(period, interval).family(period))
}

pub fn small_modes(max_period: Int) -> List<Mode> {
  small_scales(max_period).flat_map(scale => scale.modes())
}

// The major scale, in a tuning with this fifth.
pub fn major(divisions: Int, fifth: Int) -> Mode { Stack(divisions, fifth).scale(7).modes()[1] }

// Modes whose sums come near the ends of Int, or have the most periods in it.
pub fn extreme_modes() -> List<Mode> {
  period = Int.max_value()
  stacks = [
    Stack(3, 1),
    Stack(period, 1),
    Stack(period, period - 1),
    Stack(period, period / 2),
    Stack(period, period / 12 * 7 + 999),
  ]
  stacks.flat_map(stack => stack.family(max_size: 7)).flat_map(scale => scale.modes())
}
