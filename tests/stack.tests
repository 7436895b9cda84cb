import scales { Stack }

test "the period is an octave unless it's given" {
  expect Stack(divisions: 12, interval: 7).period == 12
  expect Stack(divisions: 12, interval: 1, period: 3).period == 3
  expect Stack(divisions: 12, interval: 7, period: 19).period == 19
}

test "an interval is folded into the period" {
  expect Stack(12, each(19, -5, 7 + 1200)) == Stack(12, 7)
  expect Stack(12, 7, period: 6).interval == 1
  expect Stack(12, Int.min_value()).interval == 4
}

test "a stack that can't have two notes is refused" {
  expect Stack(each(0, -12), 7, period: 12) fails :divisions_not_positive
  expect Stack(12, 7, period: each(0, -12)) fails :period_not_positive
  expect Stack(12, each(0, 12, -24)) fails :interval_is_whole_periods
  expect Stack(12, 7, period: 1) fails :interval_is_whole_periods
}

test "cents and frequencies go by the octave, whatever the period" {
  stack = Stack(12, 7, period: each(12, 4, 19))
  expect stack.cents(7) == 700.0
  expect stack.cents(-12) == -1200.0
  expect stack.frequency(-12, 440.0) == 220.0
  expect stack.frequency(3, 440.0).to_fixed(2) == "523.25"
}
