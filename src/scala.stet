// Writes a keyboard's tuning in Scala's two formats, which synthesizers load.

part of scales

// Returns the text of a .scl file. After a description and the number of keys to a period, it has
// the cents above the root of each later key, up to the period itself.
pub fn Keyboard.scl(self) -> Text {
  stack = @mode.scale.stack
  lines = (@heights[1..] + [stack.period]).map(height => stack.cents_line(height))
  "{@mode.scale} in {stack.divisions} divisions\n{@keys_per_period()}\n{lines.join("")}"
}

// Returns the text of a .kbm file, which lays the scale of `scl` on all 128 keys in order.
pub fn Keyboard.kbm(self) -> Text {
  size = @keys_per_period()
  hertz = @reference_frequency.to_fixed(6)
  lines = List.filled_by(size, number => "{number}\n")
  "{size}\n0\n127\n{@root_key}\n{@reference_key}\n{hertz}\n{size}\n{lines.join("")}"
}

// This doesn't use `cents`, since an F64 has too few digits to round every pitch correctly.
fn Stack.cents_line(self, height: Int) -> Text {
  proved require height >= 0

  millionths = (i128(height) * 2_400_000_000 + @divisions) / (i128(@divisions) * 2)
  "{millionths / 1_000_000}.{Int(millionths % 1_000_000).zero_pad(6)}\n"
}
