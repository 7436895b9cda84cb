import scales { Scale, Stack }
import ./samples { small_stacks }
import ./model

fn sizes(family: [Scale]) -> List<Int> { family.map(scale => scale.size) }

test "the family of fifths in 12 divisions" {
  family = Stack(divisions: 12, interval: 7).family(max_size: 12)
  expect family.map(scale => "{scale}").join(", ")
    == "1L 1s, 2L 1s, 2L 3s, 5L 2s, 4L 4s, 3L 6s, 2L 8s, 1L 10s"
  expect family.map(scale => scale.parent()?.size else 0) == [0, 2, 3, 5, 7, 7, 7, 7]
  expect sizes(family[3].children()) == [8, 9, 10, 11]
}

test "a nearly pure fifth gives the sizes that tuners know" {
  expect sizes(Stack(divisions: 1200, interval: 702).family(max_size: 60))
    == [2, 3, 5, 7, 12, 17, 29, 41, 53]
}

test "a family of minor thirds in 19 divisions skips some sizes, and ends in uneven children" {
  thirds = Stack(divisions: 19, interval: 5)
  family = thirds.family(max_size: 19)
  expect sizes(family) == [2, 3, 4, 7, 11, 15, 16, 17, 18]
  expect sizes(family.filter(scale => not scale.is_even())) == [16, 17]
  expect thirds.scale(5) fails :three_steps(5, 4, 1)

  fifteen = thirds.scale(15)
  expect "{fifteen}" == "4L 11s"
  expect fifteen.parent()?.size == 11
  expect sizes(fifteen.children()) == [16, 17, 18]
}

test "a family may be empty" {
  expect Stack(divisions: 12, interval: 6).family(max_size: 100).is_empty()
  expect Stack(divisions: 12, interval: 7).family(each(1, 0, Int.min_value())).is_empty()
}

test "a family has just the sizes with two kinds of step" {
  for stack in small_stacks(30) {
    (interval, period) = (stack.interval, stack.period)
    var expected = List<Scale>()
    for size in 1..=period + 1 {
      steps = model.steps(model.notes(interval, period, size), period)
      if model.kinds(steps).size == 2 { expected.push(stack.scale(size)) }
      expect stack.family(size) == expected
    }

    expect stack.family(Int.max_value()) == expected
  }
}

test "parents and children agree, and a child keeps its parent's notes" {
  for stack in small_stacks(30) {
    (interval, period) = (stack.interval, stack.period)
    family = stack.family(period)
    for i, scale in family {
      expect scale.parent() == family[..i].filter(other => other.is_even()).last()
      expect scale.children() == family.filter(other => other.parent() == scale)
      for child in scale.children() {
        notes = model.notes(interval, period, child.size)
        expect model.notes(interval, period, scale.size).all(note => notes.has(note))
      }
    }
  }
}

test "a golden interval in a huge period gives the Fibonacci numbers" {
  stack = Stack(divisions: 7_540_113_804_746_346_429, interval: 4_660_046_610_375_530_309)
  family = stack.family(max_size: 4_660_046_610_375_530_309)
  expect family.size == 89
  for i in 2..family.size {
    expect family[i].size == family[i - 1].size + family[i - 2].size
    expect family[i].parent() == family[i - 1]
  }
}
