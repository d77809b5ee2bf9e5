// The pairings that have been stored, by position.
//
// The storage only grows, so its contents include pairings that the pool no longer holds. Neither
// it nor the layers below know of ids: core/ledgers.stet leads from those to positions.

must only panic explicitly

import bitset { BitSet }
import half { F16 }
import parallel
import ./archives { Archive }
import ./batches { Batch }
import ./items { Item, RemovedSlots }
import ./prices { Prices }
import ./rows { max_length }
import ./sieves { Sieve }
import ./slots { Slot }
import ./tallies { Tally }
import ./widths { Width }

// A core's own cache holds about this many lines, which is 2 MB.
const cached_entries = 1 << 15

pub type Store<W: Width> {
  archive: Archive<W>,
  // The newest pairings, which move to the archive once they fill a segment.
  batch: Batch<W>,
}
  claim @batch.contents.size < 1 << @archive.bits

// The pairings, by position.
pub spec fn Store.contents(self) -> [Item] { @archive.contents + @batch.contents }

internal fn Store.new(segment_bits: archives.Bits) -> Store<W> {
  claim result.contents().size == 0

  Store { archive: Archive<W>.new(segment_bits), batch: Batch<W>.new() }
}

internal inline fn Store.add(edit self, cost: F16, flights: [u32]) {
  proved require flights.size <= max_length and flights.all(flight => flight < W.limit)

  claim @contents() == (old self).contents() + [Item { cost, flights }]

  @batch.add(cost, flights)
  if @batch.size() == 1 << @archive.bits { archive_batch(edit @archive, edit @batch) }
}

fn archive_batch<W: Width>(edit archive: Archive<W>, edit batch: Batch<W>) {
  proved require batch.contents.size == 1 << archive.bits

  claim archive.contents == old archive.contents + old batch.contents and batch.contents.size == 0

  archive.add(batch)

  // The old buffers aren't reused, since each would stay as large as its length had ever needed.
  // Room for as much again is only made where it is little beside the archive.
  batch = if archive.dwarfs_newest() { batch.successor() } else { Batch<W>.new() }
}

internal inline fn Store.cost(self, position: Size) -> F16 {
  proved require position < @contents().size

  claim result == @contents()[position].cost

  if position < @archive.size() {
    @archive.cost(position)
  } else {
    @batch.cost(Slot(position - @archive.size()))
  }
}

internal inline fn Store.length(self, position: Size) -> Size {
  proved require position < @contents().size

  claim result == @contents()[position].flights.size

  if position < @archive.size() {
    @archive.length(position)
  } else {
    @batch.length(Slot(position - @archive.size()))
  }
}

internal inline fn Store.copy_flights(self, position: Size) -> List<u32> {
  proved require position < @contents().size

  claim result == @contents()[position].flights

  if position < @archive.size() {
    @archive.copy_flights(position)
  } else {
    @batch.copy_flights(Slot(position - @archive.size()))
  }
}

// Returns the positions of the held pairings whose stored cost is below their flights' prices,
// in rising order.
internal fn Store.screen(self, prices: Prices, removed: BitSet) -> List<Int> {
  proved require prices.by_flight.size <= 1 << 32
  proved require every item in @contents() { item.is_priced(prices) }

  claim items.are_kept_positions(result, @contents(), prices, removed, @contents().size)

  spec size = 1 << @archive.bits
  kept = @screen_parts(prices, removed)
  var positions = List<Int>(), count: Size = 0
  for k, part in kept {
    invariant count <= k * size

    proof part_is_small(self, part, k, prices, removed)
    count += part.size
  }

  positions.reserve_exact(count)
  for k, part in kept {
    invariant items.are_kept_positions(
      positions,
      @contents(),
      prices,
      removed,
      min(k * size, @contents().size),
    )

    spec before = positions
    first_position = k << @archive.bits
    prove first_position == k * size and @is_part(part, k, prices, removed)
    for i, slot in part {
      invariant positions == before + part[..i].map(done => first_position + done)

      positions.push(first_position + slot)
    }

    proof positions_join(self, before, part, k, prices, removed)
  }

  // A solver reads these back next, one at a time, and each would otherwise wait for memory twice.
  for position in reverse positions.first_items(cached_entries) { @archive.prefetch(position) }
  positions
}

// Whether these are the slots that a screen keeps in segment k, or in the batch if that is next.
spec fn Store.is_part(self, part: [Slot], k: Int, prices: Prices, removed: BitSet) -> Bool {
  opaque

  (from, to) = (k * (1 << @archive.bits), min((k + 1) * (1 << @archive.bits), @contents().size))
  0 <= from <= @archive.contents.size
    and items.are_kept(part, @contents()[from..to], prices, RemovedSlots {
      removed,
      first_position: from,
    })
}

proof fn positions_join<W: Width>(
  store: Store<W>,
  positions: [Int],
  part: [Slot],
  k: Int,
  prices: Prices,
  removed: BitSet,
) {
  spec from = k * (1 << store.archive.bits)
  spec to = min(from + (1 << store.archive.bits), store.contents().size)

  require store.is_part(part, k, prices, removed)
  require items.are_kept_positions(positions, store.contents(), prices, removed, from)

  claim items.are_kept_positions(
    positions + part.map(slot => from + slot),
    store.contents(),
    prices,
    removed,
    to,
  )
}

proof fn part_is_small<W: Width>(
  store: Store<W>,
  part: [Slot],
  k: Int,
  prices: Prices,
  removed: BitSet,
) {
  require store.is_part(part, k, prices, removed)

  claim part.size <= 1 << store.archive.bits

  pigeonhole_in_range(part, slot => slot, 0, 1 << store.archive.bits)
}

// Returns the slots that a screen keeps in each segment, and then in the batch.
inline fn Store.screen_parts(self, prices: Prices, removed: BitSet) -> List<List<Slot>> {
  proved require prices.by_flight.size <= 1 << 32
  proved require every item in @contents() { item.is_priced(prices) }

  claim (result.size - 1) * (1 << @archive.bits) == @archive.contents.size
  claim every k, part in result { @is_part(part, k, prices, removed) }

  count = @archive.segment_count()
  if count == 0 { return [@screen_batch(prices, removed)] }

  sieve = @archive.sieve(prices)
  parallel.filled_by(count + 1, k => if k < count {
    @screen_segment(k, sieve, removed)
  } else {
    @screen_batch(prices, removed)
  })
}

fn Store.screen_segment(self, k: Size, sieve: Sieve, removed: BitSet) -> List<Slot> {
  spec size = 1 << @archive.bits

  proved require k * size + size <= @archive.contents.size
  proved require every item in @contents() { item.is_priced(sieve.prices) }

  claim @is_part(result, k, sieve.prices, removed)

  @archive.screen(k, sieve, RemovedSlots { removed, first_position: k << @archive.bits })
}

fn Store.screen_batch(self, prices: Prices, removed: BitSet) -> List<Slot> {
  proved require every item in @contents() { item.is_priced(prices) }

  claim every k: Size {
    if k * (1 << @archive.bits) == @archive.contents.size { @is_part(result, k, prices, removed) }
  }

  @batch.screen(prices, RemovedSlots { removed, first_position: @archive.size() })
}

// A store of whichever width the schedule needs.
//
// Claims can only prove the guards of a generic function that no importer could call. So all of
// those are internal, and the package reaches them through this type.
pub type Storage = narrow(Store<u16>) | wide(Store<u32>)

pub spec fn Storage.contents(self) -> [Item] {
  match self {
    :narrow(store) => store.contents()
    :wide(store) => store.contents()
  }
}

// A segment has 2^segment_bits pairings. Only tests make it smaller.
pub fn Storage.new(flight_count: u32, segment_bits: archives.Bits = 16) -> Storage {
  claim result.contents().size == 0
  claim (result is :narrow(_)) == (flight_count <= widths.max_narrow_count)

  if flight_count <= widths.max_narrow_count {
    :narrow(Store<u16>.new(segment_bits))
  } else {
    :wide(Store<u32>.new(segment_bits))
  }
}

pub inline fn Storage.add(edit self, cost: F16, flights: [u32]) {
  proved require flights.size <= max_length
  proved require self is :wide(_) or flights.all(flight => flight < widths.max_narrow_count)

  claim @contents() == (old self).contents() + [Item { cost, flights }]
  claim (self is :narrow(_)) == (old self is :narrow(_))

  match edit self {
    :narrow(store) => store.add(cost, flights)
    :wide(store) => store.add(cost, flights)
  }
}

fn Storage.tally(self) -> Tally {
  match self {
    :narrow(store) => store.archive.tally
    :wide(store) => store.archive.tally
  }
}

// Keeps the usual cost of the storage that this one replaces, as core/tallies.stet explains.
pub fn Storage.inherit_tally(edit self, earlier: Storage) {
  claim @contents() == (old self).contents() and (self is :narrow(_)) == (old self is :narrow(_))

  match edit self {
    :narrow(store) => store.archive.inherit_tally(earlier.tally())
    :wide(store) => store.archive.inherit_tally(earlier.tally())
  }
}

pub inline fn Storage.cost(self, position: Size) -> F16 {
  proved require position < @contents().size

  claim result == @contents()[position].cost

  match self {
    :narrow(store) => store.cost(position)
    :wide(store) => store.cost(position)
  }
}

// Returns how many flights a pairing has.
pub inline fn Storage.length(self, position: Size) -> Size {
  proved require position < @contents().size

  claim result == @contents()[position].flights.size

  match self {
    :narrow(store) => store.length(position)
    :wide(store) => store.length(position)
  }
}

pub inline fn Storage.copy_flights(self, position: Size) -> List<u32> {
  proved require position < @contents().size

  claim result == @contents()[position].flights

  match self {
    :narrow(store) => store.copy_flights(position)
    :wide(store) => store.copy_flights(position)
  }
}

pub fn Storage.screen(self, prices: Prices, removed: BitSet) -> List<Int> {
  proved require prices.by_flight.size <= 1 << 32
  proved require every item in @contents() { item.is_priced(prices) }

  claim items.are_kept_positions(result, @contents(), prices, removed, @contents().size)

  match self {
    :narrow(store) => store.screen(prices, removed)
    :wide(store) => store.screen(prices, removed)
  }
}
