// Ties the sorted list of a scale's notes to the steps that the three-gap theorem gives.

part of scales

proof fn notes_differ(scale: Scale) {
  claim every k in 0..scale.size {
    every j in 0..k { stacked(scale.stack, j) != stacked(scale.stack, k) }
  } by {
    notes_are_apart(scale.stack, scale.size, scale.neighbors, k, j)
  }
}

proof fn notes_fill_a_period(scale: Scale, notes: [Int]) {
  require are_notes_of(scale, notes)
  claim notes[0] == 0
  claim every note in notes { 0 <= note < scale.stack.period }

  prove notes.has(stacked(scale.stack, 0))
}

proof fn next_in_list(scale: Scale, notes: [Int], at: Int) {
  require are_notes_of(scale, notes), 0 <= at < notes.size

  spec next = if at + 1 < notes.size { notes[at + 1] } else { scale.stack.period }
  claim next_above(scale.stack, scale.size, notes[at]) == next
  claim next - notes[at] == scale.large_step or next - notes[at] == scale.small_step

  notes_fill_a_period(scale, notes)
  prove is_note(scale, notes[at])
}

proof fn step_is_large_or_small(mode: Mode, degree: Int) {
  require 0 <= degree < mode.scale.size

  spec step = mode.height(degree + 1) - mode.height(degree)
  claim step == mode.scale.large_step or step == mode.scale.small_step

  at = mode.start + degree
  notes_fill_a_period(mode.scale, mode.notes)
  next_in_list(mode.scale, mode.notes, if at < mode.scale.size { at } else { at - mode.scale.size })
}

proof fn first_pitches_add_up(mode: Mode, count: Int) {
  require 0 <= count <= mode.scale.size
  decreases count

  spec wrapped = max(mode.start + count - mode.scale.size, 0)
  claim mode.pitches()[..count].sum()
    == mode.notes[mode.start..mode.start + count - wrapped].sum()
      + mode.notes[..wrapped].sum()
      + wrapped * mode.scale.stack.period
      - count * mode.root()

  if count > 0 { first_pitches_add_up(mode, count - 1) }
}

proof fn darkness_lowers_pitches(mode: Mode) {
  claim mode.pitches().sum() == mode.notes.sum() - mode.darkness()

  first_pitches_add_up(mode, mode.scale.size)
}
