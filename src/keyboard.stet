// Lays a mode on the keys of a MIDI keyboard.

part of scales

const key_count = 128

pub type MidiKey = Int where 0 <= it < key_count

// In the plain layout, each key plays the next degree. With black keys, every large step also has
// one key inside it, as on a piano.
pub type Layout = plain | black_keys

// A mode on MIDI keys 0 to 127, in a layout that repeats each period.
pub type Keyboard {
  pub readonly mode: Mode,
  pub readonly root_key: MidiKey,
  pub readonly reference_key: MidiKey,
  pub readonly reference_frequency: F64,
  // How far above the root each key of one period is, even if that's more keys than there are.
  heights: List<Int>,
  notes: List<Note>,
  pitches: List<Int>,
} where notes.size == key_count, pitches.size == key_count

// Why a keyboard can't be made. `pitch_out_of_range` holds the lowest key that's at fault.
pub type BadKeyboard =
  | bad_root_key(Int)
  | bad_reference_key(Int)
  | bad_reference_frequency
  | no_such_degree(Int)
  | no_black_key_below(Int)
  | pitch_out_of_range(Int)

BadKeyboard is Shown {
  fn text(self) -> Text {
    match self {
      :bad_root_key(key) => "the root key is {key}, but keys run from 0 to 127"
      :bad_reference_key(key) => "the reference key is {key}, but keys run from 0 to 127"
      :bad_reference_frequency => "the reference frequency isn't a number from 1 to 100,000 Hz"
      :no_such_degree(degree) => "a flat is listed for degree {degree}, which the scale lacks"
      :no_black_key_below(degree) => "degree {degree} has no black key below it to play its flat"
      :pitch_out_of_range(key) => "the pitch of key {key} would be too high or too low"
    }
  }
}

pub data NoSuchKey { key: Int }

NoSuchKey is Shown {
  fn text(self) -> Text { "there's no key {@key}, since keys run from 0 to 127" }
}

// The root key plays the mode's root in `root_period`. A black key plays the sharp of the degree
// below it, or the flat of the one above if that's in `flats`, which count from 0 at the root.
// The reference key sounds at the reference frequency, in Hz.
pub fn Keyboard.new(
  take mode: Mode,
  layout: Layout = :plain,
  flats: [Int] = [],
  root_key: Int = 60,
  root_period: Int = 4,
  reference_key: Int = 69,
  reference_frequency: F64 = 440.0,
) -> Keyboard fails BadKeyboard {
  root = MidiKey.of(root_key) else fail :bad_root_key(root_key)
  reference = MidiKey.of(reference_key) else fail :bad_reference_key(reference_key)
  if not (1.0 <= reference_frequency <= 100_000.0) { fail :bad_reference_frequency }
  for degree in flats {
    if not (0 <= degree < mode.scale.size) { fail :no_such_degree(degree) }
    below = (degree - 1).floor_mod(mode.scale.size)
    if not mode.has_black_key_above(below, layout) { fail :no_black_key_below(degree) }
  }

  cycle = mode.key_cycle(layout, Set.of(flats))
  heights = cycle.map(note => Int(mode.wide_pitch(note)))
  var notes = List<Note>(), pitches = List<Int>()
  for key in 0..key_count {
    periods = i128(root_period) + (key - root).floor_div(cycle.size)
    within = (key - root).floor_mod(cycle.size)
    pitch =
      Int.of(periods * mode.scale.stack.period + heights[within]) else fail :pitch_out_of_range(key)

    degree = Int(periods * mode.scale.size + cycle[within].degree)
    notes.push(Note { ..cycle[within], degree })
    pitches.push(pitch)
  }

  Keyboard {
    mode,
    root_key: root,
    reference_key: reference,
    reference_frequency,
    heights,
    notes,
    pitches,
  }
}

pub fn Keyboard.keys_per_period(self) -> Int { @heights.size }

pub fn Keyboard.note(self, key: Int) -> Note fails NoSuchKey { @notes[midi_key(key)] }

// Returns how many divisions a key is above the root in period 0.
pub fn Keyboard.pitch(self, key: Int) -> Int fails NoSuchKey { @pitches[midi_key(key)] }

// Returns a key's frequency in Hz.
pub fn Keyboard.frequency(self, key: Int) -> F64 fails NoSuchKey {
  // Two pitches may be further apart than an Int holds, and each may be too large for an F64 to
  // hold exactly.
  rise = i128(@pitch(key)) - @pitches[@reference_key]
  @reference_frequency * @mode.scale.stack.ratio(F64(rise))
}

// Returns the notes of one period's keys, from the root up. The last may be the next root's flat.
fn Mode.key_cycle(self, layout: Layout, flats: Set<Int>) -> List<Note> {
  var cycle = List<Note>()
  for degree in 0..@scale.size {
    cycle.push(Note { degree })
    if not @has_black_key_above(degree, layout) { continue }
    if flats.has((degree + 1) % @scale.size) {
      cycle.push(Note { degree: degree + 1, accidental: :flat })
    } else {
      cycle.push(Note { degree, accidental: :sharp })
    }
  }

  cycle
}

fn Mode.has_black_key_above(self, degree: Int, layout: Layout) -> Bool {
  require 0 <= degree < @scale.size

  layout == :black_keys and @height(degree + 1) - @height(degree) == @scale.large_step
}

fn midi_key(key: Int) -> MidiKey fails NoSuchKey { MidiKey.of(key) else fail NoSuchKey { key } }
