// The layout of a run, which is a full batch's pairings of one length, in rising order of cost.
//
// A run is cut into tiles of 32 pairings. A tile has the first flight of each of its pairings, then
// the second of each, and so on. So a screen that has seen enough of a tile's first flights never
// loads the rest. The pairings that are left over follow, each with its flights together.

part proofs/sorting

import half { F16 }
import ./costs
import ./rows { Length, Rows }
import ./slots { Slot }
import ./widths { Width }

// This many two-byte flights fill a cache line.
pub const lanes = 32

// Longer pairings aren't tiled, since reading one back would take a cache line for each flight.
pub const max_tiled_length = 64

// A rank is a pairing's position in its segment, counting through the runs in order.
pub data Run {
  length: Length,
  first_rank: Slot,
  end_rank: Int where 0 <= it <= slots.max_count,
  // How many of its pairings are in tiles.
  tiled: Int where 0 <= it <= slots.max_count,
  // Where its flights start in the list that holds them.
  start: Size,
}

// Returns a run for each group, one after another from `start`.
pub fn runs_for<W: Width>(groups: [read Rows<W>], start: Size) -> List<Run> {
  var runs = List<Run>(), next_start = start, rank: Size = 0
  for rows in groups {
    run = Run {
      length: rows.length,
      first_rank: Slot(rank),
      end_rank: rank + rows.slots.size,
      tiled: lanes * tile_count(rows.length, rows.slots.size),
      start: next_start,
    }

    runs.push(run)
    (next_start, rank) = (run.end(), run.end_rank)
  }

  runs
}

// This includes padding, so that the next run's columns are whole cache lines.
pub fn Run.end(self) -> Size { @start + (@count() * @length).round_up(lanes) }

pub fn Run.count(self) -> Size { @end_rank - @first_rank }

// Returns how many tiles `count` pairings of one length are stored in.
pub inline fn tile_count(length: Length, count: Size) -> Size {
  if 1 <= length <= max_tiled_length { count / lanes } else { 0 }
}

// A run has a floor for each 32 pairings, and one for any that are left, tiled or not.
pub fn Run.floor_count(self) -> Size { (@count() + lanes - 1) / lanes }

// Returns the pairing that has the flight at a position in one of the tiles.
pub fn Run.rank_at(self, position: Size) -> Slot {
  offset = position - @start
  Slot(@first_rank + offset / (lanes * @length) * lanes + offset % lanes)
}

// Returns the position of a pairing's first flight, and the step from each flight to the next.
pub inline fn Run.locate(self, rank: Slot) -> (Size, Size) {
  index = Int(rank) - @first_rank
  if index >= @tiled { return (@start + index * @length, 1) }

  lane = index & (lanes - 1)
  (@start + (index - lane) * @length + lane, lanes)
}

// A group's row numbers, slots and costs, in rising order of cost.
pub data Sorted { order: List<Slot>, slots: List<Slot>, costs: List<F16> }

pub fn sort<W: Width>(rows: Rows<W>) -> Sorted {
  require rows.costs.size <= slots.max_count

  order = cheapest_first(rows.costs)
  Sorted {
    slots: order.map(row => rows.slots[row]),
    costs: order.map(row => rows.costs[row]),
    order,
  }
}

// Whether `order` has each position of `stored` once, by rising cost, and then by position.
spec fn is_cheapest_first(order: [Slot], stored: [F16]) -> Bool {
  order.size == stored.size
    and (every row: Slot { order.has(row) == (row < stored.size) })
    and order.strictly_sorted((a, b) => turn(stored, a) < turn(stored, b))
}

spec fn turn(stored: [F16], row: Slot) -> Int {
  if row < stored.size { costs.sort_key(stored[row]) * slots.max_count + row } else { 0 }
}

// Returns the costs' positions, in rising order of cost.
fn cheapest_first(stored: [F16]) -> List<Slot> {
  require stored.size <= slots.max_count

  claim is_cheapest_first(result, stored)
  claim same as plain_cheapest_first

  keys = stored.map(cost => costs.sort_key(cost))
  lowest = keys.min() else 0
  span = Int(keys.max() else 0) - lowest + 1

  // Pairings of one length usually share a few hundred halves, so counting those is quickest.
  if span > 4 * keys.size { return plain_cheapest_first(stored) }

  var starts = first_places(keys, lowest, span), order = List.filled(keys.size, Slot(0))
  for i, key in keys {
    invariant starts.size == span and order.size == keys.size
    invariant every k in 0..span {
      starts[k] == count_below(keys, lowest + k) + count_at(keys[..i], lowest + k)
    }

    invariant every j in 0..i { place(keys, j) < order.size and order[place(keys, j)] == j }

    prove every j in 0..i { place(keys, j) != place(keys, i) } by { places_follow_keys(keys, j, i) }
    edit start = starts[key - lowest]
    prove start == place(keys, i)
    order[start] = Slot(i)
    start += 1
  }

  proof places_give_order(stored, keys, order)
  proof one_order(order, plain_cheapest_first(stored), stored)
  order
}

// Returns how many keys are below each of the `span` keys from `lowest` on.
inline fn first_places(keys: [u16], lowest: u16, span: Int) -> List<u32> {
  proved require keys.size <= slots.max_count and 0 <= span <= 1 << 16
  proved require every key in keys { lowest <= key < lowest + span }

  claim result.size == span and every k in 0..span { result[k] == count_below(keys, lowest + k) }

  var starts = List.filled(span, u32(0)), total: u32 = 0
  for i, key in keys {
    invariant starts.size == span
    invariant every k in 0..span { starts[k] == count_at(keys[..i], lowest + k) }

    starts[key - lowest] += 1
  }

  for at, edit start in starts {
    invariant starts.size == span and total == count_below(keys, lowest + at)
    invariant every k in 0..at { starts[k] == count_below(keys, lowest + k) }
    invariant every k in at..span { starts[k] == count_at(keys, lowest + k) }

    proof one_key_more(keys, lowest + at)
    (start, total) = (total, total + start)
  }

  starts
}

fn plain_cheapest_first(stored: [F16]) -> List<Slot> {
  require stored.size <= slots.max_count

  claim is_cheapest_first(result, stored)

  var order = List.filled_by(stored.size, i => Slot(i))
  prove every row: Slot { order.has(row) == (row < stored.size) } by {
    prove row >= stored.size or order[row] == row
  }

  order.sort_by_int(i => costs.sort_key(stored[i]))
  order
}

// Writes the rows' flights to `out` as a run, in the given order.
pub simd fn lay_out<W: Width>(rows: Rows<W>, order: [Slot], edit out: [W]) {
  (flights, length) = (rows.flights(), rows.length)

  // Another core wrote the rows, and fetching them in order is quicker than as they're needed.
  for at in 0..flights.size by lanes { flights.prefetch(at) }

  tiled = lanes * tile_count(length, order.size)
  for first in 0..tiled by lanes {
    var starts = [u32(0); lanes]
    for lane in 0..lanes { starts[lane] = u32(order[first + lane] * length) }
    for k in 0..length {
      edit column = out[first * length + k * lanes..][..lanes]
      from = flights[k..]
      for lane in 0..lanes { column[lane] = from[starts[lane]] }
    }
  }

  for i in tiled..order.size {
    out.chunk(i, length).copy_from(flights.chunk(order[i], length))
  }
}
