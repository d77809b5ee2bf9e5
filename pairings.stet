// A compact pool of candidate crew pairings, for column generation.

pub module
