// Stacks one interval around an octave to grow families of scales with two step sizes.

pub module
