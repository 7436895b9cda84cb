import scales { Scale, Stack }
import ./samples { small_scales }
import ./model

test "the diatonic modes run from Lydian to Locrian, whether fifths or fourths are stacked" {
  modes = Stack(divisions: 12, interval: each(7, 5)).scale(7).modes()
  expect modes.map(mode => "{mode}")
    == ["LLLsLLs", "LLsLLLs", "LLsLLsL", "LsLLLsL", "LsLLsLL", "sLLLsLL", "sLLsLLL"]
  expect modes[1].steps() == [2, 2, 1, 2, 2, 2, 1]
  expect modes[1].pitches() == [0, 2, 4, 5, 7, 9, 11]
}

test "a period of three semitones gives the two octatonic modes" {
  modes = Stack(divisions: 12, interval: 7, period: 3).scale(2).modes()
  expect modes.map(mode => mode.steps()) == [[2, 1], [1, 2]]
}

test "a mode is found by its root, in any period" {
  diatonic = Stack(divisions: 12, interval: 7).scale(7)
  expect diatonic.notes() == [0, 2, 4, 6, 7, 9, 11]
  expect diatonic.mode_on(each(7, 19, -5)) == diatonic.modes()[1]
  expect diatonic.mode_on(5) is none
}

fn expect_modes_as_modeled(scale: Scale) {
  period = scale.stack.period
  notes = model.notes(scale.stack.interval, period, scale.size)
  expect scale.notes() == notes

  roots = notes.sorted_by(root => (-model.brightness(notes, root, period), root))
  expect scale.modes().map(mode => mode.root()) == roots
  for mode in scale.modes() {
    pitches = model.from_root(notes, mode.root(), period)
    steps = model.steps(pitches, period)
    expect mode.pitches() == pitches
    expect mode.steps() == steps
    expect mode.pattern() == steps.map(step => if step == steps.max() { "L" } else { "s" }).join("")
  }
}

test "every mode of every small scale is the stack heard from one of its notes" {
  for scale in small_scales(20) { expect_modes_as_modeled(scale) }
}

test "so are the modes of larger scales, even or not" {
  stack = each(Stack(53, 31), Stack(1200, 702), Stack(12, 7, period: 60))
  for scale in stack.family(max_size: 60) { expect_modes_as_modeled(scale) }
}

test "so are the first modes of any stack" (interval: Int, period: Int) {
  stack = Stack(12, interval, period) catch _ { return }
  for scale in stack.family(max_size: 12) { expect_modes_as_modeled(scale) }
}

test "in an even scale, each mode is the one before it with one note lowered" {
  for scale in small_scales(20).filter(scale => scale.is_even()) {
    modes = scale.modes().map(mode => mode.pitches())
    for i in 1..modes.size {
      drops = List.filled_by(scale.size, degree => modes[i - 1][degree] - modes[i][degree])
      expect drops.filter(drop => drop != 0) == [scale.large_step - scale.small_step]
    }
  }
}

test "modes in a huge period don't overflow" {
  period = Int.max_value()
  for scale in Stack(period, each(1, period - 1, period / 12 * 7 + 999)).family(max_size: 12) {
    for mode in scale.modes() { expect mode.steps().sum() == period }
  }
}
