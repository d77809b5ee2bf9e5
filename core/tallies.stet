// Counts pairings by the size of their cost for each flight, to say what is usual.
//
// A mean would do if no cost were extreme, but one penalty can outweigh a million other costs.

must only panic explicitly

import half { F16 }
import ./costs
import ./rows { Length }

// No half reads as 2^41 ticks or more.
const widest = 41

pub type Usual = Int where 0 <= it <= 1 << (widest - 1)

pub type Tally {
  // Item k counts those whose number of ticks has k bits. It is empty until one is counted.
  counts: List<Size> = [],
  pub readonly total: Size = 0,
  // What the counts of ordinary costs were before a compaction. Each weighs at least that much.
  inherited: List<Size> = [],
}
  claim @counts.size <= widest + 1 and @counts.sum() == @total

pub fn Tally.new() -> Tally {
  claim result.total == 0

  Tally {}
}

// Counts some pairings that are all like this one.
pub inline fn Tally.add(edit self, cost: F16, length: Length, count: Size) {
  proved require @total + count <= 1 << 56

  claim @total == old @total + count

  // Minus infinity passes at any step, so it has no say in their size.
  size = if costs.is_minus_infinity(cost) { 0 } else { costs.to_ticks(cost).abs() }
  width = u64(size / max(length, 1)).bit_width()
  @counts.grow_to(widest + 1, 0)
  @counts[width] += count
  @total += count
}

// Returns a power of two, in ticks of the finest scale, or else 0. Three quarters of the pairings
// cost less than twice that for each flight, and a quarter at least that, leaving out the signs.
pub fn Tally.usual(self) -> Usual {
  var all = 0, counted = 0
  for width in 0..=widest { all += @weight(width) }
  for width in 0..=widest {
    counted += @weight(width)
    if counted >= all - all / 4 { return (1 << width) / 2 }
  }

  0
}

fn Tally.weight(self, width: Int) -> Size {
  max(@counts.get(width) else 0, @inherited.get(width) else 0)
}

// Goes on counting an earlier tally's pairings of about the usual cost, so that removing them
// doesn't make an extreme cost usual. It lets them go once they are at most a fifth of its own.
pub fn Tally.inherit(edit self, earlier: Tally) {
  claim @total == old @total

  middle = u64(earlier.usual()).bit_width()
  var near = 0
  for step in -1..=1 { near += @counts.get(middle + step) else 0 }
  if near <= @total / 5 { return }

  @inherited =
    List.filled_by(middle + 2, width => if width < middle - 1 { 0 } else { earlier.weight(width) })
}
