// Work or memory that grew with the square of a scale's size would stop these from finishing.

import scales { Keyboard, Notation, Note, Scale, Stack }
import ./samples { mode_on }

// A golden interval, whose sizes are the Fibonacci numbers.
fn large_scale() -> Scale {
  Stack(divisions: 1_346_269, interval: 832_040).scale(196_418)
}

test "a large scale has all of its modes" {
  scale = large_scale()
  modes = scale.modes()
  expect modes.map(mode => mode.root()).sorted() == scale.notes()

  (brightest, darkest) = (modes[0].steps(), modes[scale.size - 1].steps())
  expect brightest.sum() == 1_346_269
  expect brightest[0] == scale.large_step
  expect darkest == brightest.reversed()
}

test "a long melody in a large scale goes to its child, and is written and read back" {
  scale = large_scale()
  from = mode_on(scale, 0)
  to = mode_on(scale.children()[0], 0)
  melody = List.filled_by(50_000, i => Note { degree: 11 * i - scale.size })

  notation = Notation.lettered(to)
  texts = from.translate(melody, to).map(note => notation.write(note))
  expect to.fit(texts.map(text => notation.read(text)), from) == melody
}

test "a whole large scale goes from its brightest mode to its darkest with no offset" {
  scale = large_scale()
  modes = scale.modes()
  melody = List.filled_by(scale.size, degree => Note { degree })
  translated = modes[0].translate(melody, modes[scale.size - 1])
  expect translated[0] == melody[0]
  expect translated[1..] == melody[1..].map(note => Note { ..note, accidental: :sharp })
}

test "a long melody in a large scale goes to finer divisions, and is fitted and played back" {
  from = mode_on(large_scale(), 0)
  finer = Stack(divisions: 1_346_269 << 40, interval: 832_040 << 40).scale(from.scale.size)
  to = mode_on(finer, 0)
  melody = List.filled_by(50_000, i => Note { degree: 11 * i - from.scale.size })
  expect from.translate(melody, to) == melody
  expect to.fit(melody.map(note => Note { ..note, offset: -1 }), from) == melody

  keyboard = Keyboard(from)
  keys = List.filled_by(50_000, i => i % 128)
  expect keyboard.play(keys.map(key => keyboard.note(key)), to) == keys
}

test "a mode is found among half a million, which gives its place by brightness" {
  scale = large_scale().stack.scale(514_229)
  modes = scale.modes()
  darkest = mode_on(scale, modes[scale.size - 1].root())
  expect modes.find(darkest) == scale.size - 1
}

// Each call is made once for every mode, so none of them has time to go through the notes.
test "a call that lists no notes is quick for every mode of a large scale" {
  scale = large_scale()
  others = scale.notes()[..4].map(root => mode_on(scale, root))
  for mode in scale.modes() {
    for other in others { expect (mode == other) == (mode.root() == other.root()) }

    note = mode.spell(100)
    expect mode.pitch(note) == 100
    expect others[0].pitch(mode.translate([note], others[0])[0]) == 100
    expect mode.fit([note], others[0]) == [others[0].nearest(100)]
  }
}

test "a mode with more notes than there are keys is laid out, played and written in full" {
  scale = large_scale()
  mode = mode_on(scale, 0)
  steps = mode.steps()
  flats = List.filled_by(scale.size - 1, i => i + 1).filter(i => steps[i - 1] == scale.large_step)
  keyboard = Keyboard(mode, :black_keys, flats)
  size = scale.size + scale.large_count
  expect keyboard.keys_per_period() == size

  keys = List.filled_by(50_000, i => i % 128)
  expect keyboard.play(keys.map(key => keyboard.note(key)), mode) == keys

  (scl, kbm) = (keyboard.scl(), keyboard.kbm())
  expect scl.lines().size == size + 2 and scl.ends_with("\n1200.000000\n")
  expect kbm.lines().size == size + 7 and kbm.ends_with("\n{size - 1}\n")
}
