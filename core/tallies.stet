// Counts pairings by the size of their cost for each flight, to say what is usual.
//
// A mean would do if no cost were extreme, but one penalty can outweigh a million other costs.

must only panic explicitly

import half { F16 }
import ./costs
import ./rows { Length }

// No half reads as 2^41 ticks or more.
const widest = 41

pub type Usual = Int where 0 <= it <= 1 << (widest - 1)

pub type Tally {
  // Item k counts those whose number of ticks has k bits. It is empty until one is counted.
  counts: List<Size> = [],
  pub readonly total: Size = 0,
}
  claim @counts.size <= widest + 1 and @counts.sum() == @total

pub fn Tally.new() -> Tally {
  claim result.total == 0

  Tally {}
}

// Counts some pairings that are all like this one.
pub inline fn Tally.add(edit self, cost: F16, length: Length, count: Size) {
  proved require @total + count <= 1 << 56

  claim @total == old @total + count

  // Minus infinity passes at any step, so it has no say in their size.
  size = if costs.is_minus_infinity(cost) { 0 } else { costs.to_ticks(cost).abs() }
  width = u64(size / max(length, 1)).bit_width()
  @counts.grow_to(widest + 1, 0)
  @counts[width] += count
  @total += count
}

// Returns a power of two, in ticks of the finest scale, or else 0. Three quarters of the pairings
// cost less than twice that for each flight, and a quarter at least that, leaving out the signs.
pub fn Tally.usual(self) -> Usual {
  var counted: Size = 0
  for width, count in @counts {
    invariant counted == @counts[..width].sum()

    counted += count
    if counted >= @total - @total / 4 { return (1 << width) / 2 }
  }

  0
}
