// The interval that's repeated, and the period that its notes are folded into.

part of scales

// Note k of a stack is k intervals above pitch 0, less any whole periods.
pub type Stack { pub readonly divisions: Int, pub readonly interval: Int, pub readonly period: Int }
  where divisions > 0, 0 < interval < period

Stack is Equal

pub type BadStack = divisions_not_positive | period_not_positive | interval_is_whole_periods

BadStack is Shown {
  fn text(self) -> Text {
    match self {
      :divisions_not_positive => "an octave needs at least one division"
      :period_not_positive => "a period needs at least one division"
      :interval_is_whole_periods => "the interval folds onto the first note, so it adds no others"
    }
  }
}

// The period is one octave unless it's given. An interval that's negative, or wider than the
// period, is folded into it, which gives the same notes.
pub fn Stack.new(divisions: Int, interval: Int, period: Int? = none) -> Stack fails BadStack {
  spec wanted = period else divisions

  claim succeeds == (divisions > 0 and wanted > 0 and interval.floor_mod(wanted) != 0)
  claim if succeeds { result.divisions == divisions and result.period == wanted }
  claim if succeeds { result.interval == interval.floor_mod(wanted) }

  if divisions <= 0 { fail :divisions_not_positive }
  width = period else divisions
  if width <= 0 { fail :period_not_positive }
  folded = interval.floor_mod(width)
  if folded == 0 { fail :interval_is_whole_periods }
  Stack { divisions, interval: folded, period: width }
}

// An octave is 1200 cents.
pub fn Stack.cents(self, pitch: Int) -> F64 { 1200.0 * F64(pitch) / F64(@divisions) }

// Returns the frequency of a pitch, given that of pitch 0.
pub fn Stack.frequency(self, pitch: Int, base: F64) -> F64 { base * @ratio(F64(pitch)) }

// What a frequency is multiplied by when it rises this many divisions.
fn Stack.ratio(self, rise: F64) -> F64 { F64(2).pow(rise / F64(@divisions)) }
