// What the claims mean by the cents in a Scala text, and by how a synthesizer reads them.

part of scales

// The whole number of millionths of a cent that's nearest to a height, where a half goes up.
pub spec fn millionths_in(stack: Stack, height: Int) -> Int {
  claim -stack.divisions
    < 2 * (result * stack.divisions - height * 1200 * 1_000_000)
    <= stack.divisions

  exact = height * 1200 * 1_000_000
  below = exact.floor_div(stack.divisions)
  if 2 * exact.floor_mod(stack.divisions) >= stack.divisions { below + 1 } else { below }
}

pub spec fn six_decimals(millionths: Int) -> [u8] {
  signed_decimal(millionths / 1_000_000) + "." + zero_padded(millionths % 1_000_000, 6)
}

// The millionths of a cent that a .scl text lists, for each key after the root up to the period.
pub spec fn scala_degrees(keyboard: Keyboard) -> [Int] {
  stack = keyboard.mode.scale.stack
  (keyboard.heights[1..] + [stack.period]).map(height => millionths_in(stack, height))
}

// How far above the root key a synthesizer tunes a key, in millionths of a cent, when the mapping
// takes the degrees in order.
pub spec fn scala_height(degrees: [Int], root_key: Int, key: Int) -> Int {
  period = degrees.last() else return 0
  within = (key - root_key).floor_mod(degrees.size)
  (key - root_key).floor_div(degrees.size) * period
    + if within > 0 { degrees[within - 1] } else { 0 }
}
