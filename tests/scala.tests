import scales { Keyboard, Layout, MidiKey, Stack }
import ./samples { major, mode_on, nine_in_a_twelfth, quarter_octave_keyboard, small_modes }
import ./synthesizer

fn lines(text: Str) -> Text { text.replace("/", "\n") }

test "a keyboard in 31 divisions has twelve keys in each text" {
  keyboard = Keyboard(major(31, 18), :black_keys, flats: [2, 6])
  expect keyboard.scl() == lines(
    "5L 2s in 31 divisions/12/77.419355/193.548387/309.677419/387.096774/503.225806/580.645161/"
      + "696.774194/774.193548/890.322581/1006.451613/1083.870968/1200.000000/"
  )

  expect keyboard.kbm() == lines("12/0/127/60/69/440.000000/12/0/1/2/3/4/5/6/7/8/9/10/11/")
}

test "the scale ends with the period, which needn't be an octave" {
  keyboard = Keyboard(
    nine_in_a_twelfth(),
    root_key: 48,
    root_period: 0,
    reference_key: 48,
    reference_frequency: 220.0,
  )
  expect keyboard.scl() == lines(
    "4L 5s in 41 divisions/9/292.682927/439.024390/731.707317/878.048780/1170.731707/"
      + "1317.073171/1609.756098/1756.097561/1902.439024/"
  )

  expect keyboard.kbm() == lines("9/0/127/48/48/220.000000/9/0/1/2/3/4/5/6/7/8/")
}

test "a period of a quarter of an octave ends at 300 cents, after the root's flat" {
  keyboard = quarter_octave_keyboard()
  expect keyboard.scl() == lines("1L 1s in 16 divisions/3/75.000000/150.000000/300.000000/")
  expect keyboard.kbm() == lines("3/0/127/0/3/256.000000/3/0/1/2/")
}

fn two_note_scl(stack: Stack) -> Text { Keyboard(stack.scale(2).modes()[0], root_period: 4).scl() }

test "half of a millionth of a cent goes up" {
  expect two_note_scl(Stack(2048, 1199))
    == lines("1L 1s in 2048 divisions/2/702.539063/1200.000000/")
}

test "cents are rounded from their exact value, which an F64 can't hold" {
  expect two_note_scl(Stack(1 << 56, (1199 << 45) - 1)).lines()[2] == "702.539062"
  expect two_note_scl(Stack(1 << 56, (1 << 56) - 1)).lines()[2] == "1200.000000"
  expect two_note_scl(Stack(Int.max_value(), 1, period: 3)).lines()[2] == "0.000000"
}

test "a scale covers a whole period, however far beyond the keyboard's ends that is" {
  mode = mode_on(Stack(1, 1, period: Int.max_value()).scale(200), 0)
  scale = Keyboard(mode, :black_keys, root_key: 0, root_period: 0).scl()
  expect scale.lines()[..3].join("/") == "1L 199s in 1 divisions/201/1200.000000"
  expect scale.lines()[201..].join("/")
    == "11068046444225730967200.000000/11068046444225730968400.000000"
}

// This takes in more than the audible keys, since a keyboard's ends have the most rounding.
fn expect_in_tune(keyboard: Keyboard) {
  for key, hertz in synthesizer.load(keyboard.scl(), keyboard.kbm()) {
    wanted = keyboard.frequency(key)
    if 1e-100 < wanted < 1e100 { expect (1200.0 * (hertz / wanted).log2()).abs() <= 0.001 }
  }
}

// Six decimals lose the most from a frequency that's just under 1.0000005 Hz.
test "a synthesizer plays every small keyboard in tune, from the worst reference" {
  (root_key, reference_key) = each((60, 69), (0, 127), (127, 0))
  for mode in small_modes(11) {
    for layout in Layout.all {
      expect_in_tune(Keyboard(mode, layout, [], root_key, 4, reference_key, 1.000_000_499_999))
    }
  }
}

test "a synthesizer plays the root's flat in tune, on either side of the root" {
  expect_in_tune(Keyboard(Stack(19, 11).scale(7).modes()[2], :black_keys, flats: [0], root_key: 67))
}

type BoundedDivisions = Int where 3 <= it <= 1 << 40
type Microhertz = Int where 1_000_000 <= it < 100_000_000_000

test "a synthesizer plays any keyboard in tune" (
  divisions: BoundedDivisions,
  period: BoundedDivisions,
  interval: Int,
  layout: Layout,
  root_key: MidiKey,
  root_period: i16,
  reference_key: MidiKey,
  reference: Microhertz,
) {
  stack = Stack(divisions, 1 + interval.floor_mod(period - 1), period)
  hertz = (F64(reference) + 0.49) / 1e6
  family = stack.family(max_size: 200)
  for scale in family.first_items(2) + family.last_items(2) {
    mode = scale.modes()[interval.floor_mod(scale.size)]
    expect_in_tune(Keyboard(mode, layout, [], root_key, root_period, reference_key, hertz))
  }
}
