// All of a pool's pairings, by id.
import half { F16 }
import parallel
import ./archives { Archive }
import ./batches { Batch }
import ./prices { Prices }
import ./slots { Slot }
import ./widths { Width }

// A core's own cache holds about this many lines, which is 2 MB.
const cached_ids = 1 << 15

pub type Store<W: Width> {
  archive: Archive<W>,
  // The newest pairings, which move to the archive once they fill a segment.
  batch: Batch<W>,
}

// A segment has 2^segment_bits pairings. Only tests make it smaller.
pub fn Store.new(segment_bits: archives.Bits = 16) -> Store<W> {
  Store { archive: Archive<W>.new(segment_bits), batch: Batch<W>.new() }
}

pub inline fn Store.add(edit self, cost: F16, flights: [u32]) {
  proved require flights.all(flight => flight < W.limit)

  @batch.add(cost, flights)
  if @batch.size() == 1 << @archive.bits { @archive_batch() }
}

fn Store.archive_batch(edit self) {
  @archive.add(@batch)
  @batch.clear()
}

pub inline fn Store.cost(self, id: Size) -> F16 {
  if id < @archive.size() { @archive.cost(id) } else { @batch.cost(@slot_of(id)) }
}

pub inline fn Store.copy_flights(self, id: Size) -> List<u32> {
  if id < @archive.size() { @archive.copy_flights(id) } else { @batch.copy_flights(@slot_of(id)) }
}

fn Store.slot_of(self, id: Size) -> Slot { Slot(id - @archive.size()) }

// Returns the ids of the pairings whose stored cost is below their flights' prices, in rising
// order.
pub fn Store.screen(self, prices: Prices) -> List<Int> {
  count = @archive.segment_count()
  if count == 0 { return @batch.screen(prices).map(slot => Int(slot)) }

  sieve = @archive.sieve(prices)
  kept = parallel.filled_by(count + 1, k => if k < count {
    @archive.screen(k, sieve)
  } else {
    @batch.screen(prices)
  })

  var ids = List<Int>()
  ids.reserve_exact(kept.sum(part => part.size))
  for k, part in kept {
    first_id = k << @archive.bits
    for slot in part { ids.push(first_id + slot) }
  }

  // A solver reads these back next, one at a time, and each would otherwise wait for memory twice.
  for id in reverse ids.first_items(cached_ids) { @archive.prefetch(id) }
  ids
}
