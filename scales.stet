// Stacks one interval around an octave to grow families of scales with two step sizes.
//
// Every pitch and interval is a whole number of equal divisions of the octave.

pub module

part src/stack, src/scale, src/family, src/modes, src/spelling, src/notation, src/terms
part proofs/three_gaps, proofs/modes, proofs/spelling, proofs/notation
