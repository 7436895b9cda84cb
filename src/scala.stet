// Writes a keyboard's tuning in Scala's two formats, which synthesizers load.

part of scales

// Returns the text of a .scl file. After a description and the number of keys to a period, it has
// the cents above the root of each later key, up to the period itself.
pub fn Keyboard.scl(self) -> Text {
  claim result
    == "{@mode.scale} in {@mode.scale.stack.divisions} divisions\n{@keys_per_period()}\n"
      + scala_degrees(self).map(millionths => six_decimals(millionths) + "\n").join("")

  stack = @mode.scale.stack
  lines = (@heights[1..] + [stack.period]).map(height => stack.cents_line(height))
  "{@mode.scale} in {stack.divisions} divisions\n{@keys_per_period()}\n{lines.join("")}"
}

// Returns the text of a .kbm file, which lays the scale of `scl` on all 128 keys in order.
pub fn Keyboard.kbm(self) -> Text {
  claim result
    == "{@keys_per_period()}\n0\n127\n{@root_key}\n{@reference_key}\n"
      + "{@reference_frequency.to_fixed(6)}\n{@keys_per_period()}\n"
      + range_list(0, @keys_per_period()).map(number => signed_decimal(number) + "\n").join("")

  size = @keys_per_period()
  hertz = @reference_frequency.to_fixed(6)
  lines = List.filled_by(size, number => "{number}\n")
  "{size}\n0\n127\n{@root_key}\n{@reference_key}\n{hertz}\n{size}\n{lines.join("")}"
}

// By the scale's rounded cents, every key is within 33 millionths of a cent of its true interval
// from the reference key. Rounding the reference frequency adds at most 866 millionths, at 1 Hz,
// which keeps the two within a thousandth of a cent. That part is only tested.
pub proof fn scala_intervals_are_true(keyboard: Keyboard, key: MidiKey) {
  spec degrees = scala_degrees(keyboard)
  spec divisions = keyboard.mode.scale.stack.divisions
  spec tuned = scala_height(degrees, keyboard.root_key, key)
    - scala_height(degrees, keyboard.root_key, keyboard.reference_key)
  spec exact = keyboard.pitch(key) - keyboard.pitch(keyboard.reference_key)

  claim magnitude(tuned * divisions - exact * 1200 * 1_000_000) <= 33 * divisions

  scala_height_is_rounded(keyboard, key)
  scala_height_is_rounded(keyboard, keyboard.reference_key)
  rounding_adds_up(
    keyboard.mode.scale.stack,
    keyboard.heights.size,
    key - keyboard.root_key,
    keyboard.reference_key - keyboard.root_key,
  )
}

// This doesn't use `cents`, since an F64 has too few digits to round every pitch correctly.
fn Stack.cents_line(self, height: Int) -> Text {
  proved require height >= 0
  claim result == six_decimals(millionths_in(self, height)) + "\n"

  millionths = (i128(height) * 2_400_000_000 + @divisions) / (i128(@divisions) * 2)
  "{millionths / 1_000_000}.{Int(millionths % 1_000_000).zero_pad(6)}\n"
}
