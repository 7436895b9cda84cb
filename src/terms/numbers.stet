// What the claims mean by distance and range. These are about any numbers, and not about music.

part of scales

pub spec fn magnitude(number: Int) -> Int { max(number, -number) }

pub spec fn is_as_near(target: Int, chosen: Int, other: Int) -> Bool {
  magnitude(chosen - target) <= magnitude(other - target)
}

pub spec fn fits_in_int(number: Int) -> Bool { Int.min_value() <= number <= Int.max_value() }
