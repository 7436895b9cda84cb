// Scales, modes and notes that several tests use.

import scales { Accidental, Keyboard, Mode, Notation, Note, Scale, Stack }
import ./model

// Each period comes as an octave, and as that many of 12 divisions, so that a test notices if one
// is mistaken for the other.
pub fn small_stacks(max_period: Int) -> List<Stack> {
  var stacks = List<Stack>()
  for period in 2..=max_period {
    for interval in 1..period {
      stacks.push(Stack(period, interval))
      if period != 12 { stacks.push(Stack(12, interval, period)) }
    }
  }

  stacks
}

pub fn small_scales(max_period: Int) -> List<Scale> {
  small_stacks(max_period).flat_map(stack => stack.family(stack.period))
}

pub fn small_modes(max_period: Int) -> List<Mode> {
  small_scales(max_period).flat_map(scale => scale.modes())
}

// For a root that has to be one of the scale's notes, as 0 always is.
pub fn mode_on(scale: Scale, root: Int) -> Mode {
  scale.mode_on(root) else panic("{root} isn't a note of {scale}")
}

pub fn mode_with(stack: Stack, pattern: Str) -> Mode {
  modes = stack.scale(pattern.size).modes()
  modes.first_where(mode => mode.pattern() == pattern) else panic("there's no such mode")
}

// The major scale, in a tuning with this fifth.
pub fn major(divisions: Int, fifth: Int) -> Mode { Stack(divisions, fifth).scale(7).modes()[1] }

pub fn a_minor() -> Mode { mode_with(Stack(12, 7), "LsLLsLL") }

// The notes C, D, E, G and A.
pub fn pentatonic() -> Mode { mode_on(Stack(12, 7).scale(5), 0) }

pub fn plain(degrees: [Int]) -> List<Note> { degrees.map(degree => Note { degree }) }

// Reads a melody in a mode's letters. Only the mode's size matters, so the default suits any mode
// of seven notes.
pub fn tune(text: Str, mode: Mode = major(12, 7), root: Str = "C") -> List<Note> {
  notation = Notation.lettered(mode, root)
  text.words().map(word => notation.read(word))
}

// Writes a melody as `tune` reads it.
pub fn written(melody: [Note], mode: Mode = major(12, 7), root: Str = "C") -> Text {
  notation = Notation.lettered(mode, root)
  melody.map(note => notation.write(note)).join(" ")
}

// A note that has this pitch in any mode.
pub fn at_pitch(pitch: Int) -> Note { Note { degree: 0, offset: pitch } }

// The major scale of 12 divisions, with each division cut into 10^17.
pub fn finest_major() -> Mode { major(1_200_000_000_000_000_000, 700_000_000_000_000_000) }

// A mode that any divisions can have, with steps of 3 and 2.
pub fn two_notes(divisions: Int) -> Mode { Stack(divisions, 3, period: 5).scale(2).modes()[0] }

// Modes of a few sizes and periods, in divisions that share all, some or none of their pitches.
pub fn mixed_modes() -> List<Mode> {
  stacks = [
    Stack(5, 2),
    Stack(12, 7),
    Stack(12, 5, period: 19),
    Stack(15, 2),
    Stack(24, 7),
    Stack(24, 5, period: 12),
    Stack(31, 18),
    Stack(41, 15, period: 65),
  ]
  stacks.flat_map(stack => stack.family(max_size: 7)).map(scale => scale.modes()[1])
}

// Modes whose sums come near the ends of Int, or have the most periods in it.
pub fn extreme_modes() -> List<Mode> {
  period = Int.max_value()
  stacks = [
    Stack(3, 1),
    Stack(period, 1),
    Stack(period, period - 1),
    Stack(period, period / 2),
    Stack(period, period / 12 * 7 + 999),
  ]
  stacks.flat_map(stack => stack.family(max_size: 7)).flat_map(scale => scale.modes())
}

// The model's simplest spellings of a pitch, from the lower neighbor first.
pub fn simplest_notes(mode: Mode, pitch: Int, own: Int? = none) -> List<Note> {
  model.simplest_spellings(model_pitches(mode), mode.scale.stack.period, pitch, own).map(as_note)
}

// One period of a mode, as the model works it out.
pub fn model_pitches(mode: Mode) -> List<Int> {
  (interval, period) = (mode.scale.stack.interval, mode.scale.stack.period)
  model.from_root(model.notes(interval, period, mode.scale.size), mode.root(), period)
}

pub fn as_note(found: model.Spelling) -> Note {
  accidentals: List<Accidental> = [:double_flat, :flat, :natural, :sharp, :double_sharp]
  Note { degree: found.degree, accidental: accidentals[found.sharps + 2], offset: found.offset }
}

// Interval 15 in 41 divisions, with a period of 65 that's near a twelfth.
pub fn nine_in_a_twelfth() -> Mode { Stack(41, 15, period: 65).scale(9).modes()[0] }

// Its period is a quarter of an octave, and has three keys. Key 0 is the root, and key 3 the next.
pub fn quarter_octave_keyboard() -> Keyboard {
  Keyboard(
    mode_with(Stack(16, 1, period: 4), "sL"),
    :black_keys,
    flats: [0],
    root_key: 0,
    reference_key: 3,
    reference_frequency: 256.0,
  )
}
