import scales { Stack }

test "the period is an octave unless it's given" {
  expect Stack(divisions: 12, interval: 7).period == 12
  expect Stack(divisions: 12, interval: 1, period: 3).period == 3
  expect Stack(divisions: 12, interval: 7, period: 19).period == 19
}

test "an interval is folded into the period" {
  expect Stack(12, each(19, -5, 7 + 1200)) == Stack(12, 7)
  expect Stack(12, 7, period: 6).interval == 1
  expect Stack(12, Int.min_value()).interval == 4
}

test "a stack that can't have two notes is refused" {
  expect Stack(each(0, -12), 7, period: 12) fails :divisions_not_positive
  expect Stack(12, 7, period: each(0, -12)) fails :period_not_positive
  expect Stack(12, each(0, 12, -24)) fails :interval_is_whole_periods
  expect Stack(12, 7, period: 1) fails :interval_is_whole_periods
}

test "cents and frequencies go by the octave, whatever the period" {
  stack = Stack(12, 7, period: each(12, 4, 19))
  expect stack.cents(7) == 700.0
  expect stack.cents(-12) == -1200.0
  expect stack.frequency(-12, 440.0) == 220.0
  expect stack.frequency(3, 440.0).to_fixed(2) == "523.25"
}

test "cents and frequencies go by the stack's own divisions" {
  expect Stack(24, 14).cents(1) == 50.0
  expect Stack(1200, 702).cents(702) == 702.0
  expect Stack(19, 11).cents(11).to_fixed(2) == "694.74"
  expect Stack(31, 18, period: 49).cents(-18).to_fixed(2) == "-696.77"

  expect Stack(24, 14).frequency(1, 440.0).to_fixed(2) == "452.89"
  expect Stack(53, 31).frequency(31, 200.0).to_fixed(2) == "299.99"
  expect Stack(31, 18, period: 49).frequency(-18, 300.0).to_fixed(2) == "200.60"
}

test "in any divisions, an octave is 1200 cents and doubles the frequency" {
  for divisions in List.filled_by(100, i => i + 1) + [1200, 1 << 40] {
    stack = Stack(divisions, 1, period: 5)
    pitches = [-divisions, 0, divisions, 3 * divisions]
    expect pitches.map(pitch => stack.cents(pitch)) == [-1200.0, 0.0, 1200.0, 3600.0]
    expect pitches.map(pitch => stack.frequency(pitch, 100.0)) == [50.0, 100.0, 200.0, 800.0]
  }
}

test "a frequency beyond an F64 is infinity or 0" {
  expect Stack(12, 7).frequency(12 * 1100, 440.0) == F64.infinity()
  expect Stack(12, 7).frequency(-12 * 1100, 440.0) == 0.0
}

test "the highest and lowest pitches have cents and frequencies" {
  stack = Stack(Int.max_value(), 1)
  pitches = [Int.min_value(), Int.max_value()]
  expect pitches.map(pitch => stack.cents(pitch)) == [-1200.0, 1200.0]
  expect pitches.map(pitch => stack.frequency(pitch, 440.0)) == [220.0, 880.0]
}
