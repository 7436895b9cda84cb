# Notes

## Open questions
- **Does a size count if it has two kinds of step but isn't evenly structured?** SPEC.md speaks of both, and they differ just before a stack runs out of new notes. Fifths in 12 divisions give even scales of 2, 3, 5, 7 and 11 notes, but 8, 9 and 10 notes have just two kinds of step too. The package offers them all, and `Scale.is_even` tells them apart.
- **What does a translated melody keep?** SPEC.md doesn't say. `translate` keeps its pitches, and `fit` moves each to the nearest note of the other scale.

## Rules that must always hold
1. A scale's steps add up exactly to the period.
2. A child scale has every note of its parent.
3. A size with three different steps is never offered as a two-step scale.
4. No size with just two kinds of step is missed.
5. Spelling a note and reading it back gives the same pitch.
6. A translated melody sounds the same as the original.
7. A brighter mode never comes after a darker one.
