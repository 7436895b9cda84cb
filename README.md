# scales
This Stet package is for people who make synthesizers and unusual keyboards. You give it one interval, such as a fifth. It repeats that interval, folds the notes into an octave, and finds the sizes at which they make a scale with just two kinds of step. Five notes that are a fifth apart make the pentatonic scale, and seven make the major scale and its modes.

The package arranges those scales in a family tree, lists their modes, names their notes, and carries melodies from one to another. It can also lay a mode on a MIDI keyboard, and write the tuning for a synthesizer.

## From an interval to a scale
Add the package to your program with `stet add DIR music/scales`, where DIR is this folder. Put this in the program's src/main.stet, and `stet run` prints what the comments show.

```stet
import music/scales { Notation, Note, Stack }

fn main() {
  // A fifth is 7 of a piano's 12 semitones. "5L 2s" has five large steps and two small ones.
  fifths = Stack(divisions: 12, interval: 7)
  Console.print("{fifths.family(max_size: 7)}")  // [1L 1s, 2L 1s, 2L 3s, 5L 2s]

  // Major is the second brightest mode of the scale with seven notes.
  major = fifths.scale(7).modes()[1]
  Console.print("{major} {major.steps()}")  // LLsLLLs [2, 2, 1, 2, 2, 2, 1]

  // Pitch 54 is four octaves and six semitones above C0.
  names = Notation.lettered(major, root: "C")
  Console.print(names.write(major.spell(54)))  // F#4
  Console.print("{major.pitch(names.read("Gb4"))}")  // 54

  // This plays a pentatonic mode's five degrees, and spells the same sounds in major.
  pentatonic = fifths.scale(5).modes()[4]
  tune = [0, 1, 2, 3, 4].map(degree => Note { degree })
  translated = pentatonic.translate(tune, major)
  Console.print(translated.map(note => names.write(note)).join(" "))  // C0 D0 E0 G0 A0
}
```

demo/main.stet is a longer program to start from.

## What the words mean
- A **pitch** is a whole number of equal divisions of the octave. A piano has 12 divisions, and its fifth is 7 of them.
- A **Stack** is an interval to repeat, and the **period** that its notes are folded into. The period is an octave unless you give another.
- A **Scale** is a stack's first few notes, when they have just two kinds of step. Its **size** is the number of notes in a period. The name `5L 2s` means five large steps and two small ones.
- A **Mode** is a scale as it's heard from one of its notes, the **root**. A mode's pitches count from its root in period 0, which is pitch 0.
- A **Note** is a degree, an accidental and an offset. Degree 0 is the root, and degrees run on through the periods as a keyboard's keys do. A sharp adds the large step less the small one. An offset counts single divisions of the mode that it's written in. A melody is a list of Notes.
- A **Notation** names a mode's degrees, so that Notes can be written as text. The period's number comes after any accidental and before any offset, as in `C4`, `Bb-1` and `F#3+2`.

## The calls
### Scales and modes
- `Stack(divisions, interval, period)` makes a stack. The period may be left out, or be narrower or wider than an octave.
- `stack.family(max_size)` lists every two-step scale of up to that many notes, smallest first.
- `stack.scale(size)` gives one of them. Any other size fails, and says why, as in `three_steps(3, 2, 1)`.
- `stack.cents(pitch)` gives a pitch in cents, and `stack.frequency(pitch, base)` gives its frequency when pitch 0 has the frequency `base`.
- `scale.large_step` and `small_step` are its two steps, and `large_count` and `small_count` say how many it has of each.
- `scale.is_even()` says whether it's a moment of symmetry, in which no interval comes in three sizes. The family has uneven scales too, such as those of 8, 9 and 10 fifths in 12 divisions.
- `scale.parent()` and `scale.children()` give its place in the tree. The parent is the largest even scale that's smaller.
- `scale.notes()` lists its pitches in one period, rising from 0.
- `scale.modes()` lists its modes, brightest first, and `scale.mode_on(root)` gives the one that starts on a given note.
- `mode.pattern()`, `mode.steps()` and `mode.pitches()` give one period as letters, as steps, or as pitches above the root.

### Notes and melodies
- `mode.spell(pitch, prefer)` turns any pitch into a Note, and `mode.pitch(note)` turns it back. `prefer` is `:sharps` or `:flats`.
- `mode.nearest(pitch)` gives the nearest of the mode's own notes.
- `Notation.lettered(mode, root)` names the degrees with letters, starting at the root's. `Notation(mode, names)` takes your own names.
- `notation.write(note)` turns a Note into text, and `notation.read(text)` turns it back.
- `mode.translate(melody, to, prefer)` spells the same sounds in another mode whose divisions have them.
- `mode.fit(melody, to)` moves each note to the nearest in cents that the other mode has, in any divisions.

### Keyboards
- `Keyboard(mode, layout, flats, root_key, root_period, reference_key, reference_frequency)` lays the mode on MIDI keys 0 to 127. The layout is `:plain` or `:black_keys`. Unless they're given, it's plain with no flats, key 60 plays the root that's nearest to four octaves above pitch 0, and key 69 sounds at 440 Hz.
- `keyboard.note(key)`, `keyboard.pitch(key)` and `keyboard.frequency(key)` say what a key plays.
- `keyboard.keys_per_period()` says how many keys lead from one root to the next, which may be more than 128.
- `keyboard.play(melody, from, choice)` gives the key with each note's size in cents, for a melody in the mode `from`, in any divisions. A note that has none fails with its position, as in `between_keys(1)` or `beyond_ends(1)`. With `:nearest`, a note between two keys takes the nearer.
- `keyboard.scl()` and `keyboard.kbm()` give its scale and its mapping, as texts in Scala's formats.

## From an interval to a synthesizer
This lays the major scale of 31 divisions on a piano's keys, with E flat and B flat in place of two sharps, and writes the tuning in Scala's formats.

```stet
import music/scales { Keyboard, Notation, Stack }

fn main() {
  major = Stack(divisions: 31, interval: 18).scale(7).modes()[1]
  keyboard = Keyboard(major, :black_keys, flats: [2, 6])

  names = Notation.lettered(major, root: "C")
  Console.print(names.write(keyboard.note(63)))  // Eb4
  Console.print(keyboard.frequency(60).to_fixed(3))  // 263.092

  chord = "C4 Eb4 G4".words().map(word => names.read(word))
  Console.print("{keyboard.play(chord, from: major)}")  // [60, 63, 67]

  Console.print(keyboard.scl())
  Console.print(keyboard.kbm())
}
```

Save the first text as a .scl file and the second as a .kbm file, and load both into the synthesizer. With a `/` for the end of each line, they are:

```text
5L 2s in 31 divisions/12/77.419355/193.548387/309.677419/387.096774/503.225806/580.645161/696.774194/774.193548/890.322581/1006.451613/1083.870968/1200.000000/
12/0/127/60/69/440.000000/12/0/1/2/3/4/5/6/7/8/9/10/11/
```

## From 12 divisions to another instrument
A note goes over by its size in cents above the root in period 0, so pitch 7 of 12 divisions is pitch 14 of 24. This takes one tune to instruments in 24 and 31 divisions.

```stet
import music/scales { Keyboard, Mode, Notation, Note, Stack }

fn major(divisions: Int, fifth: Int) -> Mode { Stack(divisions, fifth).scale(7).modes()[1] }

fn written(melody: [Note], mode: Mode) -> Text {
  names = Notation.lettered(mode, root: "C")
  melody.map(note => names.write(note)).join(" ")
}

fn main() {
  twelve = major(12, 7)
  names = Notation.lettered(twelve, root: "C")
  tune = "C4 D#4 G4 A#4".words().map(word => names.read(word))

  // 24 divisions have every pitch of 12, so the tune sounds just the same.
  quarter_tones = major(24, 14)
  translated = twelve.translate(tune, quarter_tones)
  Console.print(written(translated, quarter_tones))  // C4 D#4 G4 A#4
  Console.print("{translated.map(note => quarter_tones.pitch(note))}")  // [96, 102, 110, 116]

  // 31 divisions don't, so take the mode's nearest notes, or a keyboard's nearest keys.
  meantone = major(31, 18)
  Console.print(written(twelve.fit(tune, meantone), meantone))  // C4 E4 G4 B4
  keyboard = Keyboard(meantone, :black_keys, flats: [2, 6])
  Console.print("{keyboard.play(tune, from: twelve, choice: :nearest)}")  // [60, 63, 67, 70]
}
```

`translate` never changes how a melody sounds. So it fails with `DifferentDivisions` if a note falls between two of the other mode's divisions, as all but the first of this tune's do in 31.

A Note has a pitch in any mode. So to turn a major tune minor, or to hear it in 19 divisions, give the same Notes to that mode's `pitch`. `translate`, `fit` and `play` go by sound instead, with the two roots at the same pitch, even if the two modes have different periods.

## How notes are spelled
A name with no sign is always one of the mode's own notes, so in a minor mode that's lettered from C, `E4` is the minor third. To see `Eb4`, translate to the major mode and write with its letters, as the demo does.

`spell` only uses the two degrees on either side of a pitch, with up to two sharps or flats, and adds an offset if none of those reaches it. Between modes of one size, `translate` tries each note's own degree too. So in 22 divisions, where E# lies between F and G, `E#4` comes back from its own mode as it was, though its bare pitch is spelled `F#4-1`. Fewer accidentals still win, so in 12 divisions it comes back as `F4`.

## Limits
### Where a tune lands on a keyboard
Unless you give `root_period`, the root key plays the root that's nearest to four octaves above pitch 0, or the lower of two that are equally near. That's period 4 if the period is an octave, and period 16 if it's a quarter of one. If some key's pitch would then be too high or too low, the keyboard is refused, and you can give a period.

That root may be up to half a period from four octaves, and the reference key still sets the frequencies. So `C4` needn't be on the root key, or sound at middle C. With a period of 65 in 41 divisions, key 60 has pitch 195 where four octaves are 164, and in the mode `LsLsLsLss` of interval 15 with black keys, the nearest key to `C4` is 54.

Letters only name a mode's degrees, which sets two more limits for a tune such as `A4 B4 C4` in A minor:
- **The two modes' roots are at the same pitch,** whatever their letters. So minor's `A4` is major's `C4`, and on major's keyboard the tune starts on key 60.
- **A period's number changes at the root,** and not at C. So the note just above `B4` is `C4`, and `C5` is an octave higher than that.

To play it on keys 69, 71 and 72, number its notes from A, and lay minor itself on a keyboard with its root on key 69.

```stet
import music/scales { Keyboard, Notation, Stack }

fn main() {
  modes = Stack(divisions: 12, interval: 7).scale(7).modes()
  (major, minor) = (modes[1], modes[4])
  names = Notation.lettered(minor, root: "A")
  tune = "A4 B4 C4".words().map(word => names.read(word))
  Console.print("{Keyboard(major, :black_keys).play(tune, from: minor)}")  // [60, 62, 63]

  keyboard = Keyboard(minor, :black_keys, root_key: 69)
  Console.print("{keyboard.play(tune, from: minor)}")  // [69, 71, 72]
  Console.print("{keyboard.play([names.read("C5")], from: minor)}")  // [84]
}
```

### Large scales
Finding a scale doesn't list its notes, so it's quick at any size, and so are its steps, its counts, `is_even` and `parent`.

**The limit on a list is 1,000,000 members.** `notes`, `modes` and `mode_on` fail with `TooMany` for a scale with more notes than that, whatever the root. So do `family` and `children` if they would have more members, and they never cut the list short. The refusal comes at once.

Within the limit, notes, modes, names and keyboards take memory for each note. Using a mode as a key, or comparing it with an equal one, takes time for each note too, so in a very large scale, use its `root()` instead.

### The ends of Int's range
A period or a pitch may be any size that an Int holds. `translate` and `fit` fail with `OutOfRange` if a note is outside Int's range of pitches in either mode's divisions, and `play` says that it's beyond the ends. `fit` and `nearest` also fail with `OutOfRange` if the nearest note's own pitch is outside that range, and never take a farther note.

## What's proved
The compiler proves each of these for every input.

### Scales and modes
- The steps of every mode add up exactly to the period. Each is the scale's large or small step, and `pattern` gives it the right letter.
- A size is offered exactly when its notes have two kinds of step, so one with three never is. `family` misses none up to the size asked for, and the reason that `scale` gives for refusing one is true.
- `notes` lists just the stacked notes, and a mode's `pitches` are those notes as heard from its root.
- A child has every note of its parent, at any size.
- Every scale of more than two notes has a parent, which is the largest smaller scale that `is_even` accepts. `children` lists just the scales with that parent, each once and smallest first.
- A scale has one mode on each note, and `modes` lists them brightest first. A mode is brighter if its pitches add up to more, and of two that tie, the lower root comes first.
- `notes`, `modes`, `family` and `children` never give more than 1,000,000 members, and are refused only when there would be more. `mode_on` is refused exactly when `notes` is, and no mode has more notes than that.

### Spelling and names
- Any pitch that's spelled, written and read back is the same pitch. It has no accidental or offset exactly when it's one of the mode's notes.
- `spell` gives the simplest spelling that sharps on the degree below or flats on the degree above can give. The simplest has the smallest offset, and then the fewest accidentals. `prefer` only settles a tie.
- A note is written as its name, one of `bb b # ##` or no sign, its period and any offset. `read` never takes a text for a note with another name, sign, period or offset.
- Your own names are accepted exactly when there's one for each degree, they all differ, and none is empty or has a digit or any of `# b + -`.
- `lettered` gives a mode of any size one letter for each degree, starting at the root's and wrapping round. It only refuses a root that isn't one of those letters.

### Melodies
Here and in playing, a note's cents are counted from its own mode's root in period 0, and are exact however large the divisions are.
- Each note of a translated melody has exactly as many cents as it had.
- No degree is nearer in cents than the one that `nearest` or `fit` chooses, and a tie goes down. That note always has a pitch in its mode, and `nearest` refuses just when it wouldn't.
- `translate` and `fit` refuse a melody if a note is outside Int's range in either mode's divisions. `translate` also refuses one if a note falls between two of the other mode's divisions, and `fit` if the nearest note's pitch is out of range. They refuse nothing else.
- Between modes of one size, a translated note has the simplest spelling that its own degree or the two next to its pitch can give, and a tie goes toward its own degree. Between other modes, it's spelled as `spell` would.
- A note with no accidental or offset gains neither in a larger scale of the same stack on the same root. In another mode of its own scale, it gains one sharp or flat at most and no offset, if `is_even` accepts the scale.
- Translating a note into its own mode never makes its offset larger.

### Keyboards
- Every key has the note that the layout and flats call for, counting from the root key, and has that note's pitch. A keyboard or a key is refused exactly when NOTES.md says so.
- If no period is given, no root is nearer to four octaves above pitch 0 than the one on the root key, and a tie goes down.
- Each key's pitch is higher than the one before, and every note of the mode between the keyboard's ends has a key.
- With `:exact`, a melody's keys have exactly its notes' cents. With `:nearest`, no key is nearer than the one that's chosen, and a tie goes down. Either way, a key's own note plays on that key.
- Even with `:nearest`, `play` refuses a melody if a note is beyond the keyboard's ends by any amount, or its pitch doesn't fit in an Int. With `:exact`, it also refuses one if a note is between two keys. It refuses nothing else, and the failure gives the first such note and the true reason.
- The Scala texts have just the lines that NOTES.md lists. Each key's cents are rounded from the exact value, with a half going up, which keeps its interval from the reference key right to 33 millionths of a cent. The frequencies that a synthesizer gets from them are only tested.

No call panics, so no sum overflows and no index is out of range, and no rule is left to a check at run time. But the proofs don't cover memory or time.

The files in src/terms/ say what the claims mean by a note, a step, a spelling, a written note, a size in cents and a key.

## What's only tested
The tests compare every size of every small stack with a plain model, and try generated stacks, the ends of Int's range, a scale of 196,418 notes and lists at the limit. These things are tested in that way, but aren't proved:
- `is_even` is true just when no interval comes in three sizes.
- A refusal as too many comes at once.
- `stack.cents` and all frequencies are right, and the reference key sounds exactly at its own.
- A synthesizer that loads both texts is within a thousandth of a cent of the keyboard's frequencies. The tests use a small one of their own, and no real one has been tried.
- A scale's description has the right name, such as `5L 2s`, and the reference frequency has the right six decimals.
- A refused stack, name, text or keyboard gets the right failure, a `DifferentDivisions` has the right numbers, and every message has the right words.
- `read` accepts some text beyond what `write` gives, such as `C04+0`, and refuses the rest.
- `prefer` is sharps and the root's letter is A, unless they're given. The defaults of `play` and `Keyboard` are only tested too, apart from the root's period.

The tests are in tests/, with a file for each subject.
