# Notes

## Rules that must always hold
1. A scale's steps add up exactly to the period.
2. A child scale has every note of its parent.
3. A size is offered as a two-step scale exactly when it has two kinds of step, so one with three never is, and none with two is missed.
4. A brighter mode never comes after a darker one.
5. No list of notes, modes or scales that a stack or a scale gives has more than 1,000,000 members, and none is refused or cut short within that limit.
6. Spelling a note and reading it back gives the same pitch.
7. A translated melody sounds the same as the original.
8. Between two modes of one even scale, a note with no accidental or offset comes out with no offset, and with one sharp or flat at most.
9. Translating a note into its own mode never makes its offset larger.
10. A note that's given by fitting, or as the nearest, has a pitch in its mode, and no note of that mode is nearer in cents, however large the divisions are.
11. Each key of a keyboard is higher than the one before, and every note of the mode between the keyboard's ends has a key.
12. When no period is given, no root is nearer to four octaves above pitch 0 than the one on the root key.
13. A melody's keys have exactly its pitches, or if the nearest keys are asked for, no key is nearer in cents, however large the divisions are. Any key's note leads back to that key.
14. A synthesizer that loads both Scala texts tunes every audible key within a thousandth of a cent of the keyboard's frequency for it.

## Other rules
These are the ones that neither SPEC.md nor README.md gives.

### Stacks and notes
- An interval that's negative or wider than the period is folded into it. One that's a whole number of periods is refused.
- A size whose steps are all equal isn't in the family, so a family may be empty.
- A frequency that's too high for an F64, some thousand octaves up, is infinity, and one that's too low is 0.
- Letters go on from Z to AA, and case matters in a name.
- `read` refuses text that has no period's number, or has spaces around the note. `write` adds no spaces and no extra zeros.

### Melodies
- Between modes of one size, `translate` ignores `prefer`. It tries a note's own degree with no sign, or with up to two sharps or flats.
- A note is out of range for `translate` and `fit` even if it's only part of a division outside Int's range. If a melody has such a note anywhere, `translate` fails with `OutOfRange`, and not with `DifferentDivisions`.
- An empty melody is never refused.
- In `play`, a note that falls between two of the keyboard's divisions is between two keys, unless it's beyond the ends.

### Keyboards
- The layout repeats each period, up and down from the root key. Each key plays the next degree, unless there are black keys.
- With black keys, every large step has one key inside it. It plays the sharp of the degree below, or the flat of the degree above if that degree is listed. The list's order and repeats don't matter.
- Every key is tuned from the reference key by the difference in their pitches.
- A keyboard is refused for the first of these that it has: a root key or a reference key outside 0 to 127, a reference frequency that isn't from 1 to 100,000 Hz, a listed degree that's out of range or has no black key just below it, or a key whose pitch doesn't fit in an Int. Asking about a key outside 0 to 127 is refused too.
- A keyboard is never refused for its keys' frequencies. They may be infinity or 0, and two keys that are too close for an F64 have the same one.

### The Scala texts
- They have no comments, and each line ends with a newline.
- With N keys to a period, the scale has a description such as `5L 2s in 31 divisions`, N, and the cents of each key after the root, with six decimals, up to the period itself. It covers a whole period even if the keyboard is shorter.
- The mapping has N, 0, 127, the root key, the reference key, its frequency with six decimals, N, and the numbers from 0 to N-1.
