// Stacks one interval around an octave to grow families of scales with two step sizes.
//
// Every pitch and interval is a whole number of equal divisions of the octave.

pub module

// Any Int may be a period or a pitch, so every sum and index has to be proved to fit. Bad input is
// refused with a failure, so no call has a reason to panic.
must not panic

part src/stack
part src/scale
part src/limit
part src/family
part src/modes
part src/spelling
part src/notation
part src/carrying
part src/melodies
part src/layout
part src/keyboard
part src/playing
part src/scala

// The terms that the claims are written in. They're kept apart from the code that they judge, even
// where the two look alike, so that one slip can't change both.
part src/terms/numbers, src/terms/scales, src/terms/spelling, src/terms/notation
part src/terms/melodies, src/terms/keyboards, src/terms/scala

// The lemmas that only the proofs need.
part proofs/three_gaps, proofs/family, proofs/modes, proofs/spelling, proofs/notation
part proofs/evenness, proofs/keyboard, proofs/carrying
