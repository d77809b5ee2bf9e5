// The usual cost of a flight, which the sieve is tuned to. It affects how much the sieve rules out,
// and never a screen's answer.
//
// - It is found by `Tally.usual`, from counts that an archive adds to with each new segment. A mean
//   wouldn't do, since one penalty can outweigh a million other costs.
// - It is kept through a compaction by `Tally.inherit`, which the ledger asks of its new storage.
// - It is used by `tuning_for`, each time that a screen makes its sieve.

must only panic explicitly

import half { F16 }
import ./costs
import ./prices { Prices }
import ./rows { Length }
import ./steps
import ./tiles { lanes }

// No half reads as 2^41 steps or more.
const last_bucket = 41

// One pairing in ten may have an extreme cost, and `add_run` counts those as at most one in this
// many.
const counted_per_extreme = 5

// The usual cost passes over the dearest one in this many, which is more than can be extreme.
const counted_per_ignored = 4

// Ordinary costs may lie on both sides of a power of two, as 800 to 1,200 do. So this many buckets
// on either side of the usual cost's are ordinary too.
const ordinary_reach = 1

// The sieve takes a price as no lower than minus the usual cost of this many flights, so that one
// hugely negative dual doesn't coarsen it.
const lowest_price_in_flights = 8

// This is in steps of the finest scale.
pub type UsualCost = Int where 0 <= it <= 1 << (last_bucket - 1)

// Counts pairings by their cost for each flight, without its sign. Bucket k has those whose number
// of steps has k bits.
pub type Tally {
  // These are by bucket. The list is empty until a pairing is counted.
  counts: List<Size> = [],
  pub readonly total: Size = 0,
  // What the ordinary buckets weighed before the last compaction.
  inherited: List<Size> = [],
}
  claim @counts.size <= last_bucket + 1 and @counts.sum() == @total

pub fn Tally.new() -> Tally {
  claim result.total == 0

  Tally {}
}

// Counts a run's pairings, given their rising costs. To save time, each 32 count as their middle
// one. That is only extreme if half of them are, so extreme costs count at most double.
pub inline fn Tally.add_run(edit self, rising: [F16], length: Length) {
  proved require @total + rising.size <= 1 << 56

  claim @total == old @total + rising.size

  var done: Size = 0
  while done < rising.size {
    count = min(rising.size - done, lanes)
    @add(rising[done + count / 2], length, count)
    done += count
  }
}

// Counts some pairings that are all like this one.
inline fn Tally.add(edit self, cost: F16, length: Length, count: Size) {
  proved require @total + count <= 1 << 56

  claim @total == old @total + count

  // Minus infinity passes any sieve, so it mustn't make one coarser.
  size = if costs.is_minus_infinity(cost) { 0 } else { costs.to_steps(cost).abs() }
  @counts.grow_to(last_bucket + 1, 0)
  @counts[bucket_of(size / max(length, 1))] += count
  @total += count
}

inline fn bucket_of(cost: Size) -> Int { u64(cost).bit_width() }

// A bucket weighs its own count or the one that it inherited, whichever is more.
fn Tally.weight(self, bucket: Int) -> Size {
  max(@counts.get(bucket) else 0, @inherited.get(bucket) else 0)
}

// Returns a power of two, or else 0. Three quarters of the buckets' weight costs less than twice
// that, and a quarter at least that. So pairings that have been removed still have a say, where
// their counts were inherited.
pub fn Tally.usual(self) -> UsualCost {
  var all = 0, counted = 0
  for bucket in 0..=last_bucket { all += @weight(bucket) }
  for bucket in 0..=last_bucket {
    counted += @weight(bucket)
    if counted >= all - all / counted_per_ignored { return (1 << bucket) / 2 }
  }

  0
}

// Takes over the ordinary buckets' weights from the tally before a compaction. Without that,
// removing ordinary pairings could make the penalties that are left usual, and so slow screens.
pub fn Tally.inherit(edit self, earlier: Tally) {
  claim @total == old @total

  middle = bucket_of(earlier.usual())
  (first, last) = (middle - ordinary_reach, middle + ordinary_reach)
  var still_ordinary = 0
  for bucket in first..=last { still_ordinary += @counts.get(bucket) else 0 }

  // So few may themselves be the extreme ones now, and the sieve has to suit the rest.
  if still_ordinary <= @total / counted_per_extreme { return }

  @inherited =
    List.filled_by(last + 1, bucket => if bucket < first { 0 } else { earlier.weight(bucket) })
}

// A sieve counts prices in notches of 2^shift steps.
pub type Shift = Int where 0 <= it <= 48

// The price of a sieve's level 0, in notches. A price of 0 is within a level's 16 bits of it.
pub type Base = Int where -(1 << 16) <= it <= 0

// All that a sieve takes from the usual cost.
pub data Tuning {
  shift: Shift,
  base: Base,
  // Only a tile that costs at most this for each flight is sampled, in case it isn't worth sifting.
  // It is half the usual cost, so that an ordinary run pays for no sample.
  cheap_cost: steps.Steps,
}

// The notches are as fine as lets the usual need of the longest tile fit in a level's 16 bits.
pub inline fn tuning_for(usual_cost: UsualCost, prices: Prices) -> Tuning {
  cost: UsualCost = steps.shift_down(usual_cost, prices.scale - steps.finest_scale)
  lowest = (prices.by_flight.min() else 0).clamp(-lowest_price_in_flights * cost, 0)
  range = tiles.max_tiled_length * (cost - lowest)
  shift = max(u64(range).bit_width() - 16, 0)
  Tuning { shift, base: lowest >> shift, cheap_cost: cost / 2 }
}
