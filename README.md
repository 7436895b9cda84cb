# scales

Stacks one interval around an octave to grow families of scales with two step sizes. SPEC.md says what it's for.
