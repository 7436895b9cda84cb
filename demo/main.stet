// Grows scales from a fifth in 12 divisions, and carries a tune from one to its parent.

import scales { Notation, Note, Scale, Stack }

fn depth(scale: Scale) -> Int {
  var count = 0, current = scale
  while current.parent() is some(parent) { (count, current) = (count + 1, parent) }
  count
}

fn written(melody: [Note], names: Notation) -> Text {
  melody.map(note => names.write(note)).join(" ")
}

fn main() {
  fifths = Stack(divisions: 12, interval: 7)
  Console.print("The family of fifths")
  for scale in fifths.family(max_size: 12) {
    indent = "  ".repeat(depth(scale) + 1)
    steps = "steps of {scale.large_step} and {scale.small_step}"
    remark = if scale.is_even() { "" } else { ", uneven" }
    Console.print("{indent}{scale.size} notes: {scale}, {steps}{remark}")
  }

  diatonic = fifths.scale(7)
  modes = diatonic.modes()
  major = modes[1]
  names = Notation.lettered(major, root: "C")
  rising = "C4 D4 E4 F4 G4 A4 B4".words().map(word => names.read(word))
  Console.print("\nThe modes of {diatonic} on C, brightest first")
  for mode in modes {
    Console.print("  {mode}  {written(mode.translate(rising, major), names)}")
  }

  pentatonic = fifths.scale(5).mode_on(0) else panic("every scale has a note at 0")
  tune = "E4 F4 G4 B4 C5".words().map(word => names.read(word))
  fitted = pentatonic.translate(major.fit(tune, pentatonic), major)
  Console.print("\nA tune, and the nearest that five keys can play")
  Console.print("  {written(tune, names)}")
  Console.print("  {written(fitted, names)}")
}
