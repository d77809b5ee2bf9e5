// Which ids a pool holds, and their pairings.
//
// The storage only grows, so a removed pairing stays in it at first. Its position goes into
// `removed`, which keeps it out of every answer. Once those waste enough memory, a compaction moves
// the held pairings to a new storage, which changes their positions and not their ids. Some removed
// positions may move too, as blanks, and are still in `removed` afterwards.

must only panic explicitly

import bitset { BitSet }
import half { F16 }
import parallel
import ./archives
import ./criteria { Criterion }
import ./items { Item }
import ./numberings { Numbering }
import ./prices { Prices }
import ./rows { max_length }
import ./stores { Storage }
import ./widths

// The storage is compacted once its removed pairings weigh more than the held ones over this. A
// pairing with no flights reports 4 bytes and takes 7.25, so a lower number would take a pool of
// those well past twice its report.
const held_per_waste = 8

// A compaction leaves at most one blank for this many held flights. That is under a byte for each,
// which also keeps a pool within twice its report.
const flights_per_blank = 8

pub type Ledger {
  pub readonly flight_count: u32,
  segment_bits: archives.Bits,
  // The number of pairings that are held, and of their flights.
  pub readonly size: Size = 0,
  pub readonly total_flights: Size = 0,
  pub readonly storage: Storage,
  numbering: Numbering = Numbering.new(),
  // The positions in the storage that have no held pairing.
  removed: BitSet = BitSet.new(),
  // The weight of the pairings that have been removed since the last compaction.
  waste: Size = 0,
  // Each id's pairing, or none once it has been removed.
  pub readonly by_id: ProofOnly<List<Item?>> = proof_only([]),
}
  claim if @storage is :narrow(_) { @flight_count <= widths.max_narrow_count }
  claim @numbering.next_id == @by_id.size and @size == count_of(@by_id)
  claim @total_flights == flights_of(@by_id)
  claim every item in @storage.contents() { fits(item, @flight_count) }
  // Each position has its id's pairing unless it is removed, and each held id has a position.
  claim @numbering.ids.size == @storage.contents().size
  claim every position, id in @numbering.ids {
    @by_id[id] == if @removed.has(position) { none } else { some(@storage.contents()[position]) }
  }
  claim every id, entry in @by_id { entry is none or @numbering.ids.has(id) }
  claim every position: Int { position < @numbering.ids.size or not @removed.has(position) }
  claim if @size == @by_id.size {
    @numbering.ids.size == @size
      and every position, id in @numbering.ids { id == position and not @removed.has(position) }
  }

spec fn fits(item: Item, flight_count: Int) -> Bool {
  item.flights.size <= max_length and every flight in item.flights { flight < flight_count }
}

pub spec fn count_of(by_id: [Item?]) -> Int { by_id.count(entry => entry is not none) }

pub spec fn flights_of(by_id: [Item?]) -> Int {
  by_id.sum(entry => if entry is some(item) { item.flights.size } else { 0 })
}

pub spec fn Ledger.item(self, id: Int) -> Item? {
  if 0 <= id < @by_id.size { @by_id[id] } else { none }
}

// A segment has 2^segment_bits pairings. Only tests make it smaller.
pub fn Ledger.new(flight_count: u32, segment_bits: archives.Bits = 16) -> Ledger {
  claim result.flight_count == flight_count and result.by_id.size == 0

  Ledger { flight_count, segment_bits, storage: Storage.new(flight_count, segment_bits) }
}

pub inline fn Ledger.next_id(self) -> Size {
  claim result == @by_id.size

  @numbering.next_id
}

pub inline fn Ledger.add(edit self, cost: F16, flights: [u32]) {
  proved require flights.size <= max_length and flights.all(flight => flight < @flight_count)

  claim @flight_count == old @flight_count
  claim @by_id == old @by_id + [some(Item { cost, flights })]

  @storage.add(cost, flights)
  @numbering.push_next()
  @size += 1
  @total_flights =
    Size.of(@total_flights + flights.size) else panic("2^56 flights fit in no memory")
  @by_id = proof_only(@by_id + [some(Item { cost, flights })])
}

// Whether nothing was ever removed, so that each id is its own position.
inline fn Ledger.holds_every_id(self) -> Bool { @size == @next_id() }

// Returns where a pairing is in the storage, or none if it isn't held.
inline fn Ledger.position_of(self, id: Int) -> Size? {
  claim (result is not none) == (@item(id) is not none)
  claim if result is some(position) {
    position < @numbering.ids.size
      and @numbering.ids[position] == id
      and @item(id) == some(@storage.contents()[position])
  }

  if @holds_every_id() {
    return if 0 <= id < @size { id } else { none }
  }

  position = try @numbering.position_of(id)
  if @removed.has(position) { none } else { position }
}

pub fn Ledger.has(self, id: Int) -> Bool {
  claim result == (@item(id) is not none)

  @position_of(id) is not none
}

pub inline fn Ledger.cost(self, id: Int) -> F16? {
  claim result == @item(id)?.cost

  @storage.cost(try @position_of(id))
}

pub inline fn Ledger.copy_flights(self, id: Int) -> List<u32>? {
  claim result == @item(id)?.flights

  @storage.copy_flights(try @position_of(id))
}

// Returns the ids of the held pairings whose stored cost is below their flights' prices, in rising
// order.
pub fn Ledger.screen(self, prices: Prices) -> List<Int> {
  proved require prices.by_flight.size == @flight_count

  claim result.strictly_sorted((a, b) => a < b)
  claim every id: Int {
    result.has(id) == (@item(id) is some(item) and item.is_kept(prices))
  }

  @numbering.ids_at(@storage.screen(prices, @removed))
}

// Returns the ids of the held pairings that meet a criterion, in rising order.
pub fn Ledger.find(self, criterion: Criterion) -> List<Int> {
  proved require criterion.suits(@flight_count)

  claim result.strictly_sorted((a, b) => a < b)
  claim every id: Int {
    result.has(id) == (@item(id) is some(item) and criterion.selects(item))
  }

  verdicts = parallel.filled_by(@numbering.size(), position => {
    not @removed.has(position)
      and criterion.is_met(@storage.cost(position), @storage.copy_flights(position))
  })

  var positions = List<Int>()
  positions.reserve_exact(verdicts.count(is_met => is_met))
  for position, is_met in verdicts {
    invariant positions.strictly_sorted((a, b) => a < b)
    invariant every found in positions { 0 <= found < position and verdicts[found] }
    invariant every done in 0..position { not verdicts[done] or positions.has(done) }

    if is_met { positions.push(position) }
  }

  @numbering.ids_at(positions)
}

pub fn Ledger.remove(edit self, ids: [Int]) {
  proved require ids.strictly_sorted((a, b) => a < b) and every id in ids { @item(id) is not none }

  claim @flight_count == old @flight_count and @by_id.size == old @by_id.size
  claim every id: Int {
    @item(id) == if ids.has(id) { none } else { (old self).item(id) }
  }

  if ids.is_empty() { return }

  weight_before = @weight()
  for i, id in ids {
    invariant every other: Int {
      @item(other) == if ids[..i].has(other) { none } else { (old self).item(other) }
    }

    @remove_one(id)
  }

  waste = @waste + weight_before - @weight()
  if waste > @weight() / held_per_waste { @compact() } else { @waste = waste }
}

inline fn Ledger.remove_one(edit self, id: Int) {
  proved require @item(id) is not none

  claim @flight_count == old @flight_count and @by_id == (old @by_id).with_item_at(id, none)
  claim @size == old @size - 1

  position = @position_of(id) else never
  @removed.add(position)
  @size -= 1
  @total_flights -= @storage.length(position)
  @by_id = proof_only(@by_id.with_item_at(id, none))
}

// Returns how many two-byte flights would take as much memory as the held pairings.
fn Ledger.weight(self) -> Int { 2 * @size + @total_flights }

// Returns how many removed positions a compaction gives up. A screen prices the whole batch, which
// is what is left over from full segments. Giving up only full segments' worth keeps that as small
// as it would have been with no removal, now and after any later add.
fn Ledger.positions_to_drop(self) -> Int {
  removed_count = @numbering.size() - @size
  archived_count = @round_down_to_segments(@numbering.size())
  by_segments = @round_down_to_segments(@removed.count_in(0, archived_count))
  if @can_afford_blanks(removed_count - by_segments) { by_segments } else { removed_count }
}

// Whether the pool stays within its bound on memory if it keeps this many blanks. One that has been
// cut down small can't, and puts up with a larger batch instead.
fn Ledger.can_afford_blanks(self, count: Int) -> Bool {
  @size >= @segment_size() and count <= @total_flights / flights_per_blank
}

inline fn Ledger.segment_size(self) -> Size { 1 << @segment_bits }

inline fn Ledger.round_down_to_segments(self, count: Int) -> Int { count - count % @segment_size() }

// Moves the held pairings to a new storage, and frees the old one. A removed position that isn't
// given up gets a blank, which has no flights and no cost.
fn Ledger.compact(edit self) {
  proved require @size < @by_id.size

  claim @flight_count == old @flight_count and @by_id == old @by_id

  var storage = Storage.new(@flight_count, @segment_bits), numbering = Numbering.new()
  var removed = BitSet.new(), to_drop = @positions_to_drop(), cursor: Size = 0
  for position in 0..@numbering.size() {
    // Besides blanks, the new storage has just the held pairings from before this position, under
    // their old ids.
    invariant if storage is :narrow(_) { @flight_count <= widths.max_narrow_count }
    invariant numbering.next_id
      <= if position < @numbering.ids.size { @numbering.ids[position] } else { @by_id.size }
    invariant numbering.ids.size == storage.contents().size
      and every item in storage.contents() { fits(item, @flight_count) }
    invariant every moved, id in numbering.ids {
      @item(id) == if removed.has(moved) { none } else { some(storage.contents()[moved]) }
    }

    invariant every moved: Int { moved < numbering.ids.size or not removed.has(moved) }
    invariant every done in 0..position {
      @removed.has(done) or numbering.ids.has(@numbering.ids[done])
    }

    if not @removed.has(position) {
      storage.add(@storage.cost(position), @storage.copy_flights(position))
    } else if to_drop > 0 {
      to_drop -= 1
      continue
    } else {
      removed.add(numbering.size())
      storage.add(F16.from_bits(0), [])
    }

    numbering.push(@numbering.id_at(position, edit cursor))
  }

  storage.inherit_tally(@storage)
  numbering.skip_to(@next_id())
  (@storage, @numbering, @removed, @waste) = (storage, numbering, removed, 0)
}
