// The limit of 1,000,000 on a list of notes, modes or scales.

import scales { Keyboard, Stack }
import ./samples { written }

const too_many = "there are too many to list, since the limit is 1,000,000"

// It has a scale of every size from 2 notes to 2^62 - 1.
fn ones() -> Stack { Stack(1 << 62, 1) }

test "a scale at the limit lists all of its notes and modes" {
  scale = ones().scale(1_000_000)
  expect scale.notes() == List.filled_by(1_000_000, pitch => pitch)
  expect scale.modes().size == 1_000_000
  expect scale.mode_on(999_999)?.root() == 999_999
  expect scale.mode_on(-1) is none
}

test "a mode at the limit has names and a keyboard, though that has more keys than the limit" {
  mode = Stack(2_000_000, 1).scale(1_000_000).modes()[0]
  keyboard = Keyboard(mode, :black_keys)
  expect keyboard.keys_per_period() == 1_000_001
  expect [60, 61, 62].map(key => keyboard.pitch(key)) == [8_000_000, 9_000_000, 9_000_001]
  expect keyboard.scl().lines().size == 1_000_003
  expect keyboard.kbm().lines().size == 1_000_008
  expect written([mode.spell(-1)], mode, root: "A") == "BDWGN-1"
}

test "a larger scale's notes and modes are refused, even on a root that isn't a note" {
  scale = ones().scale(each(1_000_001, 1 << 60))
  expect scale.notes() fails e and "{e}" == too_many
  expect scale.modes() fails e and "{e}" == too_many
  expect scale.mode_on(each(0, -1)) fails e and "{e}" == too_many
}

test "a huge scale still has its steps, its evenness and its place in the tree" {
  scale = ones().scale(1 << 60)
  expect scale.is_even()
  expect (scale.large_count, scale.small_count) == (1, (1 << 60) - 1)
  expect (scale.large_step, scale.small_step) == ((3 << 60) + 1, 1)
  expect scale.parent()?.size == (1 << 60) - 1
  expect scale.children().map(child => child.size) == [(1 << 60) + 1]
}

test "the limit is on a family's members, and not on their size" {
  expect ones().family(1_000_001).size == 1_000_000
  expect Stack(12, 7).family(Int.max_value()).size == 8
}

test "a larger family is refused" {
  expect ones().family(each(1_000_002, Int.max_value())) fails e and "{e}" == too_many
}

test "a scale at the limit lists all of its children" {
  expect Stack(2_000_003, 2).scale(1_000_002).children().map(child => child.size)
    == List.filled_by(1_000_000, i => 1_000_003 + i)
}

test "more children than that are refused" {
  expect Stack(2_000_005, 2).scale(1_000_003).children() fails e and "{e}" == too_many
  expect Stack((1 << 61) + 1, 2).scale((1 << 60) + 1).children() fails e and "{e}" == too_many
}

test "the limit is exact for a family whose sizes skip, or that ends in many children" {
  // The sizes run from 2 to 600,001, and then go up by 600,000.
  runs = Stack(600_000 * 500_000 + 1, 500_000)
  largest = 600_001 + 400_000 * 600_000
  expect runs.family(largest + 599_999).last()?.size == largest
  expect runs.family(largest).size == 1_000_000
  expect runs.family(largest + 600_000) fails e and "{e}" == too_many

  // Every size has two steps here, and those past half of the period are one scale's children.
  expect Stack(1_000_001, 2).family(Int.max_value()).size == 999_999
  expect Stack(1_000_003, 2).family(1_000_001).size == 1_000_000
  expect Stack(1_000_003, 2).family(Int.max_value()) fails e and "{e}" == too_many
}

// Listing even the first million each time would stop this from finishing.
test "a refusal comes at once" {
  halves = Stack((1 << 61) + 1, 2).scale((1 << 60) + 1)
  for _ in 0..20_000 {
    expect halves.notes() fails e and "{e}" == too_many
    expect halves.children() fails e and "{e}" == too_many
    expect halves.stack.family(Int.max_value()) fails e and "{e}" == too_many
  }
}
