// A collection of similar sequences of bytes, each kept as copies from one reference plus literals.

pub module
