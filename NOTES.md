# Notes

## Open questions
None.

## Rules that must always hold
1. A scale's steps add up exactly to the period.
2. A child scale has every note of its parent.
3. A size with three different steps is never offered as a two-step scale.
4. No size with just two kinds of step is missed.
5. Spelling a note and reading it back gives the same pitch.
6. A translated melody sounds the same as the original.
7. A brighter mode never comes after a darker one.
8. Between two modes of one even scale, a note with no accidental or offset comes out with no offset, and with one sharp or flat at most.
9. Translating a note into its own mode never makes its offset larger.
10. Each key of a keyboard is higher than the one before, and every note of the mode between the keyboard's ends has a key.
11. Unless the nearest keys are asked for, a melody's keys have exactly its pitches, and any key's note leads back to that key.
12. A synthesizer that loads both Scala texts tunes every audible key within a thousandth of a cent of the keyboard's frequency for it.
13. No note of the other mode is nearer in cents than the one that fitting chooses, and no key is nearer than the one that's given as the nearest, however large the divisions are.
14. When no period is given, no root is nearer to four octaves above pitch 0 than the one on the root key.
15. No list of notes, modes or scales that a stack or a scale gives has more than 1,000,000 members, and none is refused or cut short within that limit.
16. Every note that's given by fitting, or as the nearest, has a pitch in its mode.

## Other rules
- An interval that's negative or wider than the period is folded into it. One that's a whole number of periods is refused.
- A size with two kinds of step is offered even if it isn't evenly structured, as 8, 9 and 10 fifths in 12 divisions aren't. `is_even` tells them apart.
- A size whose steps are all equal isn't in the family, so a family may be empty.
- A mode is brighter if its pitches add up to more. Of two that tie, which only an uneven scale has, the one on the lower root comes first.
- A pitch is spelled from the degree just below it with up to two sharps, or the one just above with up to two flats. The smallest offset wins, then the fewest accidentals, and then `prefer`, which is sharps unless it's given.
- Between modes of one size, `translate` also tries the note's own degree, with no sign or up to two sharps or flats. The smallest offset wins, then the fewest accidentals, and then the degree nearest to the note's own, so `prefer` is ignored. No other degree that isn't next to a pitch is ever used.
- Translating, fitting and playing carry a note by its exact size in cents above the root in period 0, with the two roots at the same pitch. The divisions and the periods may differ. An offset counts the divisions of the mode that it's written in.
- `translate` and `fit` refuse a melody as too high or too low if a note is outside Int's range in either mode's divisions, even by part of a division.
- Otherwise `translate` refuses a melody with `DifferentDivisions` just when one of its notes falls between two of the other mode's divisions, and never rounds it. An empty melody is never refused.
- `fit` moves each pitch to the other mode's note that's nearest in cents, where `translate` keeps it.
- `nearest` and `fit` go down on a tie. If that note's pitch doesn't fit in an Int, they refuse it as too high or too low, and never take a farther one.
- A frequency that's too high for an F64, some thousand octaves up, is infinity, and one that's too low is 0.
- A period's number changes at the mode's root, and pitch 0 is the root in period 0. Text without that number is refused.
- `read` accepts extra zeros, as in `C04+0`, but no spaces around a note, and `write` adds neither.
- Letters start at A unless a root is given, and go on from Z to AA. Case matters.
- A caller's names have to differ, and can't be empty or have a digit or any of `# b + -`, since they wouldn't read back.

### Keyboards
- The root key plays the root in a given period, or else the one that README.md describes, and the layout repeats each period, up and down. Each key plays the next degree, unless there are black keys.
- With black keys, every large step has one key inside it. It plays the sharp of the degree below, or the flat of the degree above if that degree is listed. The list's order and repeats don't matter.
- The reference key sounds exactly at the reference frequency, and every other key is tuned from it by the difference in their pitches.
- A keyboard is refused for the first of these that it has: a root key or a reference key outside 0 to 127, a reference frequency that isn't from 1 to 100,000 Hz, a listed degree that's out of range or has no black key just below it, or a key whose pitch doesn't fit in an Int. Asking about a key outside 0 to 127 is refused too.
- A keyboard is never refused for its keys' frequencies. They may be infinity or 0, and two keys that are too close for an F64 have the same one.
- A melody that can't be played is refused for the first note that has no key. A note that falls between two of the keyboard's divisions is between two keys, unless it's beyond the ends.
- A note that's lower than key 0 or higher than key 127 is beyond the ends, however near it is in cents, and so is one whose pitch doesn't fit in an Int in its own mode's divisions. It's refused even if the nearest keys are asked for. A note that's midway between two keys then takes the lower.
- The Scala texts have no comments, and each line ends with a newline. With N keys to a period, the scale has a description such as `5L 2s in 31 divisions`, N, and the cents of each key after the root, up to the period itself. It covers a whole period even if the keyboard is shorter.
- Cents there have six decimals, rounded from the exact value, with a half going up.
- The mapping has N, 0, 127, the root key, the reference key, its frequency with six decimals, N, and the numbers from 0 to N-1.
