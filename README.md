# pairings
A compact pool of candidate crew pairings for column generation. It stores each cost as a 16-bit float, rounded down, so that a screen against dual prices never discards a pairing whose true reduced cost is negative.
