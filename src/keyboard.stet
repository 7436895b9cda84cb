// A mode on the keys of a MIDI keyboard, and what each key plays.

part of scales

const key_count = 128

pub type MidiKey = Int where 0 <= it < key_count

// A mode on MIDI keys 0 to 127, in a layout that repeats each period.
pub type Keyboard {
  pub readonly mode: Mode,
  pub readonly root_key: MidiKey,
  pub readonly reference_key: MidiKey,
  pub readonly reference_frequency: F64,
  // How far above the root each key of one period is, even if that's more keys than there are.
  heights: List<Int>,
  notes: List<Note>,
  pitches: List<Int>,
} where notes.size == key_count, pitches.size == key_count
  claim every key in 0..key_count { @pitches[key] == pitch_of(@mode, @notes[key]) }

  // Each key is higher than those before it, and no note of the mode between the ends is left out.
  claim every high in 0..key_count {
    every low in 0..high { @pitches[low] < @pitches[high] }
  }

  claim every degree: Int {
    if @pitches[0] <= pitch_of_degree(@mode, degree) <= @pitches[key_count - 1] {
      @notes.has(Note { degree })
    }
  }

  // One period's heights give the pitch of every key.
  claim @heights.size >= 2 and @heights[0] == 0
  claim every height in @heights { 0 <= height < @mode.scale.stack.period }
  claim every key in 0..key_count {
    @pitches[key] - @pitches[@root_key]
      == (key - @root_key).floor_div(@heights.size) * @mode.scale.stack.period
        + @heights[(key - @root_key).floor_mod(@heights.size)]
  }

// Why a keyboard can't be made. `pitch_out_of_range` holds the lowest key that's at fault.
pub type BadKeyboard =
  | bad_root_key(Int)
  | bad_reference_key(Int)
  | bad_reference_frequency
  | no_such_degree(Int)
  | no_black_key_below(Int)
  | pitch_out_of_range(Int)

BadKeyboard is Shown {
  fn text(self) -> Text {
    match self {
      :bad_root_key(key) => "the root key is {key}, but keys run from 0 to 127"
      :bad_reference_key(key) => "the reference key is {key}, but keys run from 0 to 127"
      :bad_reference_frequency => "the reference frequency isn't a number from 1 to 100,000 Hz"
      :no_such_degree(degree) => "a flat is listed for degree {degree}, which the scale lacks"
      :no_black_key_below(degree) => "degree {degree} has no black key below it to play its flat"
      :pitch_out_of_range(key) => "the pitch of key {key} would be too high or too low"
    }
  }
}

pub data NoSuchKey { key: Int }

NoSuchKey is Shown {
  fn text(self) -> Text { "there's no key {@key}, since keys run from 0 to 127" }
}

// The root key plays the mode's root in `root_period`, or if that isn't given, the root that's
// nearest to four octaves above pitch 0. A black key plays the sharp of the degree below it, or the
// flat of the one above if that's in `flats`, which count from 0 at the root. The reference key
// sounds at the reference frequency, in Hz.
pub fn Keyboard.new(
  take mode: Mode,
  layout: Layout = :plain,
  flats: [Int] = [],
  root_key: Int = 60,
  root_period: Int? = none,
  reference_key: Int = 69,
  reference_frequency: F64 = 440.0,
) -> Keyboard fails BadKeyboard {
  spec given = old mode
  spec period_number = root_period else given.scale.stack.default_root_period()

  claim succeeds
    == (0 <= root_key <= 127
      and 0 <= reference_key <= 127
      and 1.0 <= reference_frequency <= 100_000.0
      and (every degree in flats { can_be_flat(given, layout, degree) })
      and every key in 0..=127 {
        fits_in_int(pitch_at(given, flats, key_place(given, layout, period_number, key - root_key)))
      })

  claim if succeeds {
    result.mode == given
      and result.root_key == root_key
      and result.reference_key == reference_key
      and result.reference_frequency == reference_frequency
  }

  claim if succeeds {
    every key in 0..=127 {
      is_note_at(
        given,
        flats,
        key_place(given, layout, period_number, key - root_key),
        result.notes[key],
      )
    }
  }

  // Unless a period is given, a tune that's written around C4 lies around the root key.
  claim if succeeds and root_period is none {
    is_nearest_root(given.scale.stack, 4 * divisions_of(given), result.pitches[root_key])
  }

  // That many keys lead from one root to the next, and the heights are theirs.
  claim if succeeds {
    key_place(given, layout, 0, result.keys_per_period()) == key_place(given, layout, 1, 0)
      and every i, height in result.heights {
        height == pitch_at(given, flats, key_place(given, layout, 0, i))
      }
  }

  if not (0 <= root_key < key_count) { fail :bad_root_key(root_key) }
  if not (0 <= reference_key < key_count) { fail :bad_reference_key(reference_key) }
  if not (1.0 <= reference_frequency <= 100_000.0) { fail :bad_reference_frequency }
  mode.check_flats(layout, flats)

  Keys { heights, notes, pitches } =
    mode.lay_out(layout, flats, root_key, mode.scale.stack.period_number(root_period))
  proof keys_are_in_order(mode, layout, flats, period_number, root_key, notes, pitches)
  Keyboard { mode, root_key, reference_key, reference_frequency, heights, notes, pitches }
}

pub fn Keyboard.keys_per_period(self) -> Int { @heights.size }

pub fn Keyboard.note(self, key: Int) -> Note fails NoSuchKey {
  claim succeeds == (0 <= key <= 127)
  claim if succeeds { result == @notes[key] }

  @notes[midi_key(key)]
}

// Returns how many divisions a key is above the root in period 0.
pub fn Keyboard.pitch(self, key: Int) -> Int fails NoSuchKey {
  claim succeeds == (0 <= key <= 127)
  claim if succeeds { result == pitch_of(@mode, @note(key)) }

  @pitches[midi_key(key)]
}

// Returns a key's frequency in Hz.
pub fn Keyboard.frequency(self, key: Int) -> F64 fails NoSuchKey {
  claim succeeds == (0 <= key <= 127)

  // Two pitches may be further apart than an Int holds, and each may be too large for an F64 to
  // hold exactly.
  rise = i128(@pitch(key)) - @pitches[@reference_key]
  @reference_frequency * @mode.scale.stack.ratio(F64(rise))
}

fn midi_key(key: Int) -> MidiKey fails NoSuchKey { MidiKey.of(key) else fail NoSuchKey { key } }
