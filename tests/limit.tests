// The limit of 1,000,000 on a list of notes, modes or scales.

import scales { Stack }

const too_many = "there are too many to list, since the limit is 1,000,000"

// It has a scale of every size from 2 notes to 2^62 - 1.
fn ones() -> Stack { Stack(1 << 62, 1) }

fn refusal<T, E: Shown>(call: fn() -> T fails E) -> Text {
  _ = call() catch e { return "{e}" }
  "it isn't refused"
}

test "a scale at the limit lists all of its notes and modes" {
  scale = ones().scale(1_000_000)
  expect scale.notes() == List.filled_by(1_000_000, pitch => pitch)
  expect scale.modes().size == 1_000_000
  expect scale.mode_on(999_999)?.root() == 999_999
  expect scale.mode_on(-1) is none
}

test "a larger scale's notes and modes are refused, even on a root that isn't a note" {
  scale = ones().scale(each(1_000_001, 1 << 60))
  expect refusal(() => scale.notes()) == too_many
  expect refusal(() => scale.modes()) == too_many
  expect refusal(() => scale.mode_on(each(0, -1))) == too_many
}

test "a huge scale still has its steps, its evenness and its place in the tree" {
  scale = ones().scale(1 << 60)
  expect scale.is_even()
  expect (scale.large_count, scale.small_count) == (1, (1 << 60) - 1)
  expect (scale.large_step, scale.small_step) == ((3 << 60) + 1, 1)
  expect scale.parent()?.size == (1 << 60) - 1
  expect scale.children().map(child => child.size) == [(1 << 60) + 1]
}

test "the limit is on a family's members, and not on their size" {
  expect ones().family(1_000_001).size == 1_000_000
  expect Stack(12, 7).family(Int.max_value()).size == 8
}

test "a larger family is refused" { expect refusal(() => ones().family(1_000_002)) == too_many }

test "a scale at the limit lists all of its children" {
  expect Stack(2_000_003, 2).scale(1_000_002).children().map(child => child.size)
    == List.filled_by(1_000_000, i => 1_000_003 + i)
}

test "more children than that are refused" {
  expect refusal(() => Stack(2_000_005, 2).scale(1_000_003).children()) == too_many
}
