// Tunes keys from a .scl and a .kbm text as Scala's formats describe. It calls none of the
// package's code.

// Returns the frequency of each key from 0 to 127.
pub fn load(scl: Str, kbm: Str) -> List<F64> {
  (scale, mapping) = (scl.lines(), kbm.lines())

  // Degree 0 isn't listed, and the last degree is the one at which the scale repeats.
  degrees = List.filled(1, i128(0)) + scale[2..].map(millionths)
  expect whole(scale[1]) == degrees.size - 1

  [size, first, last, middle, reference] = mapping[..5].map(whole) else never
  hertz = mapping[5].to_float() else panic("the frequency isn't a number")
  period = degrees[whole(mapping[6])]
  entries = mapping[7..].map(whole)
  expect first == 0 and last == 127 and entries.size == size

  heights = List.filled_by(128, key => {
    period * (key - middle).floor_div(size) + degrees[entries[(key - middle).floor_mod(size)]]
  })

  heights.map(height => hertz * (F64(height - heights[reference]) / 1.2e9).exp2())
}

fn whole(line: Str) -> Int { line.to_int() else panic("\"{line}\" isn't a whole number") }

// A line without a point would be a ratio, and not cents.
fn millionths(line: Str) -> i128 {
  (cents, rest) = line.cut('.')
  decimals = rest else panic("\"{line}\" has no point")
  expect decimals.size == 6
  i128.parse(cents) * 1_000_000 + whole(decimals)
}
