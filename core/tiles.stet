// The layout of a run, which is a full batch's pairings of one length, in rising order of cost.
//
// A run is cut into tiles of 32 pairings. A tile has the first flight of each of its pairings, then
// the second of each, and so on. So a screen that has seen enough of a tile's first flights never
// loads the rest. The pairings that are left over follow, each with its flights together.

must only panic explicitly

part proofs/sorting, proofs/tiles

import half { F16 }
import ./costs
import ./items { Item, lie_in }
import ./rows { Length, Rows, are_costs, are_rows }
import ./slots { Slot }
import ./widths { Width }

// This many two-byte flights fill a cache line.
pub const lanes = 32

// Longer pairings aren't tiled, since reading one back would take a cache line for each flight.
pub const max_tiled_length = 64

// A rank is a pairing's position in its segment, counting through the runs in order.
pub type Run {
  pub readonly length: Length,
  pub readonly first_rank: Slot,
  pub readonly end_rank: Int where 0 <= it <= slots.max_count,
  // How many of its pairings are in tiles.
  pub readonly tiled: Int where 0 <= it <= slots.max_count,
  // Where its flights start and end in the list that holds them. The end includes padding, so that
  // the next run's columns are whole cache lines.
  pub readonly start: Size,
  pub readonly end: Size,
  // Where its floors start, among its segment's.
  pub readonly first_floor: Slot,
}
  claim @first_rank <= @end_rank and @tiled == in_tiles(@length, @end_rank - @first_rank)
  claim @start + (@end_rank - @first_rank) * @length <= @end

// How many of `count` pairings of one length are in tiles.
pub spec fn in_tiles(length: Int, count: Int) -> Int {
  if 1 <= length <= max_tiled_length { count / lanes * lanes } else { 0 }
}

// Where the first flight of a run's pairing is, from the run's start.
pub spec fn offset(index: Int, length: Int, tiled: Int) -> Int {
  if index >= tiled { index * length } else { index / lanes * lanes * length + index % lanes }
}

pub spec fn stride(index: Int, tiled: Int) -> Int {
  if index >= tiled { 1 } else { lanes }
}

// Whether `stored` is a run of these pairings, as far as the first `count` go.
pub spec fn is_laid_out<W: Width>(contents: [Item], length: Int, count: Int, stored: [W]) -> Bool {
  opaque

  tiled = in_tiles(length, contents.size)
  every index, item in contents {
    item.flights.size == length
      and (index >= count
        or lie_in(item.flights, stored, offset(index, length, tiled), stride(index, tiled)))
  }
}

// Whether the runs' ranks, flights and floors follow on from each other, and the ranks end at
// `count`.
pub spec fn are_consecutive(runs: [Run], count: Int) -> Bool {
  0 < runs.size <= count
    and runs[0].first_rank == 0
    and runs[0].first_floor == 0
    and runs[runs.size - 1].end_rank == count
    and (every k in 1..runs.size {
      runs[k].first_rank == runs[k - 1].end_rank
        and runs[k].start == runs[k - 1].end
        and runs[k].first_floor == runs[k - 1].first_floor + runs[k - 1].floor_count()
    })
    and every run in runs { run.tiled == 0 or run.end <= runs[0].start + max_tiled_size }
}

// The tiled runs come first, so they end within this many flights of a segment's start.
pub const max_tiled_size = slots.max_count * (max_tiled_length + lanes)

// Returns a run for each group, one after another from `start`.
internal fn runs_for<W: Width>(groups: [read Rows<W>], start: Size) -> List<Run> {
  spec count = groups.sum(rows => rows.contents.size)

  proved require start <= 1 << 48 and 0 < count <= slots.max_count
  proved require every rows in groups { rows.contents.size > 0 }
  proved require every k in 1..groups.size { groups[k - 1].length <= groups[k].length }

  claim result.size == groups.size and are_consecutive(result, count) and result[0].start == start
  claim every k, run in result {
    run.length == groups[k].length and run.count() == groups[k].contents.size
  }

  var runs = List<Run>(), end = start, rank: Size = 0, floor: Size = 0
  for at, rows in groups {
    invariant runs.size == at
      and rank == groups[..at].sum(done => done.contents.size)
      and floor <= rank
    invariant at == 0 or are_consecutive(runs, rank) and runs[0].start == start
    invariant at == 0 or runs[at - 1].end == end
    invariant floor
      == if at == 0 { 0 } else { runs[at - 1].first_floor + runs[at - 1].floor_count() }
    invariant at > 0 and groups[at - 1].length > max_tiled_length
      or end <= start + rank * (max_tiled_length + lanes)

    size = rows.slots.size
    run = Run {
      length: rows.length,
      first_rank: Slot(rank),
      end_rank: rank + size,
      tiled: lanes * tile_count(rows.length, size),
      start: end,
      end: end + (size * rows.length).round_up(lanes),
      first_floor: Slot(floor),
    }

    runs.push(run)
    (end, rank, floor) = (run.end, run.end_rank, floor + run.floor_count())
  }

  runs
}

pub fn Run.count(self) -> Size { @end_rank - @first_rank }

// Returns how many tiles `count` pairings of one length are stored in.
pub inline fn tile_count(length: Length, count: Size) -> Size {
  if 1 <= length <= max_tiled_length { count / lanes } else { 0 }
}

// A run has a floor for each 32 pairings, and one for any that are left, tiled or not.
pub fn Run.floor_count(self) -> Size { (@count() + lanes - 1) / lanes }

// Returns the pairing that has the flight at a position in one of the tiles.
pub fn Run.rank_at(self, position: Size) -> Slot {
  proved require @start <= position < @start + @tiled * @length

  claim result == @first_rank + index_at(position - @start, @length) and result < @end_rank

  at = position - @start
  Slot(@first_rank + at / (lanes * @length) * lanes + at % lanes)
}

pub spec fn index_at(at: Int, length: Int) -> Int {
  if length > 0 { at / (lanes * length) * lanes + at % lanes } else { 0 }
}

// Returns the position of a pairing's first flight, and the stride from each flight to the next.
pub inline fn Run.locate(self, rank: Slot) -> (Size, Size) {
  proved require @first_rank <= rank < @end_rank

  claim result.0 == @start + offset(rank - @first_rank, @length, @tiled)
  claim result.1 == stride(rank - @first_rank, @tiled)

  index = Int(rank) - @first_rank
  proof offset_is_inside(index, @length, @tiled, @count())
  if index >= @tiled { return (@start + index * @length, 1) }

  lane = index & (lanes - 1)
  (@start + (index - lane) * @length + lane, lanes)
}

// A group's row numbers, slots and costs, in rising order of cost.
pub type Sorted {
  pub readonly order: List<Slot>,
  pub readonly slots: List<Slot>,
  pub readonly costs: List<F16>,
  pub readonly contents: ProofOnly<List<Item>>,
}
  claim @order.size == @contents.size
    and @slots.size == @contents.size
    and @costs.size == @contents.size
  claim every index, item in @contents { item.cost == @costs[index] }
  claim is_by_cost(@contents)

pub spec fn is_by_cost(contents: [Item]) -> Bool {
  opaque

  every j in 0..contents.size {
    every i in 0..j {
      costs.sort_key(contents[i].cost) <= costs.sort_key(contents[j].cost)
    }
  }
}

// Whether it has these rows, and all of them.
pub spec fn Sorted.is_of<W: Width>(self, rows: Rows<W>) -> Bool {
  @contents.size == rows.contents.size
    and (every index, row in @order {
      row < rows.contents.size
        and @slots[index] == rows.slots[row]
        and @contents[index] == rows.contents[row]
    })
    and every slot in rows.slots { @slots.has(slot) }
}

internal fn sort<W: Width>(rows: Rows<W>, stored: [F16]) -> Sorted {
  proved require are_costs(stored, rows.contents)

  claim result.is_of(rows)

  order = cheapest_first(stored)
  spec contents = order.map(row => rows.contents[row])
  (sorted_slots, sorted_costs) = (pick(rows.slots, order), pick(stored, order))
  Sorted { order, slots: sorted_slots, costs: sorted_costs, contents: proof_only(contents) }
}

inline fn pick<T: Plain>(all: [T], order: [Slot]) -> List<T> {
  proved require every row in order { row < all.size }

  claim result.size == order.size and every i, row in order { identical(result[i], all[row]) }

  order.map(row => all[row])
}

// Whether `order` has each position of `stored` once, by rising cost, and then by position.
spec fn is_cheapest_first(order: [Slot], stored: [F16]) -> Bool {
  order.size == stored.size
    and (every row: Slot { order.has(row) == (row < stored.size) })
    and order.strictly_sorted((a, b) => turn(stored, a) < turn(stored, b))
}

spec fn turn(stored: [F16], row: Slot) -> Int {
  if row < stored.size { costs.sort_key(stored[row]) * slots.max_count + row } else { 0 }
}

// Returns the costs' positions, in rising order of cost.
fn cheapest_first(stored: [F16]) -> List<Slot> {
  require stored.size <= slots.max_count

  claim is_cheapest_first(result, stored)
  claim same as plain_cheapest_first

  keys = stored.map(cost => costs.sort_key(cost))
  lowest = keys.min() else 0
  span = Int(keys.max() else 0) - lowest + 1

  // Pairings of one length usually share a few hundred halves, so counting those is quickest.
  if span > 4 * keys.size { return plain_cheapest_first(stored) }

  var starts = first_places(keys, lowest, span), order = List.filled(keys.size, Slot(0))
  for i, key in keys {
    invariant starts.size == span and order.size == keys.size
    invariant every k in 0..span {
      starts[k] == count_below(keys, lowest + k) + count_at(keys[..i], lowest + k)
    }

    invariant every j in 0..i { place(keys, j) < order.size and order[place(keys, j)] == j }

    prove every j in 0..i { place(keys, j) != place(keys, i) } by { places_follow_keys(keys, j, i) }
    edit start = starts[key - lowest]
    prove start == place(keys, i)
    order[start] = Slot(i)
    start += 1
  }

  proof places_give_order(stored, keys, order)
  proof one_order(order, plain_cheapest_first(stored), stored)
  order
}

// Returns how many keys are below each of the `span` keys from `lowest` on.
inline fn first_places(keys: [u16], lowest: u16, span: Int) -> List<u32> {
  proved require keys.size <= slots.max_count and 0 <= span <= 1 << 16
  proved require every key in keys { lowest <= key < lowest + span }

  claim result.size == span and every k in 0..span { result[k] == count_below(keys, lowest + k) }

  var starts = List.filled(span, u32(0)), total: u32 = 0
  for i, key in keys {
    invariant every k in 0..span { starts[k] == count_at(keys[..i], lowest + k) }

    starts[key - lowest] += 1
  }

  for at, edit start in starts {
    invariant starts.size == span and total == count_below(keys, lowest + at)

    // Each key's own count gives way to the count of the lower keys.
    invariant every k in 0..at { starts[k] == count_below(keys, lowest + k) }

    (start, total) = (total, total + start)
  }

  starts
}

fn plain_cheapest_first(stored: [F16]) -> List<Slot> {
  require stored.size <= slots.max_count

  claim is_cheapest_first(result, stored)

  var order = List.filled_by(stored.size, i => Slot(i))
  order.sort_by_int(i => costs.sort_key(stored[i]))
  order
}

// Writes the rows' flights to `out` as a run, in their sorted order.
internal simd fn lay_out<W: Width>(rows: Rows<W>, sorted: Sorted, edit out: [W]) {
  proved require sorted.is_of(rows) and rows.contents.size * rows.length <= out.size

  claim is_laid_out(sorted.contents, rows.length, sorted.contents.size, out)

  (flights, length, order) = (rows.flights(), rows.length, sorted.order[..])

  // Another core wrote the rows, and fetching them in order is quicker than as they're needed.
  for at in 0..flights.size by lanes { flights.prefetch(at) }

  count = tile_count(length, order.size)
  for tile in 0..count {
    // The pairings of the earlier tiles are in place.
    invariant is_laid_out(sorted.contents, length, tile * lanes, out)

    spec before = out
    first = tile * lanes
    fill_tile(flights, order[first..first + lanes], length, first * length, edit out)
    proof one_tile_more(sorted.contents, order, length, tile, flights, before, out)
  }

  for i in count * lanes..order.size {
    spec before = out
    out.chunk(i, length).copy_from(flights.chunk(order[i], length))
    proof laid_out_stays(sorted.contents, length, i, before, out)
  }
}

// Writes the flights of 32 rows to `out` as a tile, from `start` on.
inline fn fill_tile<W: Width>(
  flights: [W],
  order: [Slot],
  length: Length,
  start: Size,
  edit out: [W],
) {
  proved require order.size == lanes and start + length * lanes <= out.size
  proved require every row in order { row * length + length <= flights.size }

  claim every at in 0..start { identical(out[at], (old out)[at]) }
  claim is_tile(flights, order, length, length, start, out)

  var starts = [u32(0); lanes]
  for lane in 0..lanes { starts[lane] = u32(order[lane] * length) }

  for k in 0..length {
    invariant is_tile(flights, order, length, k, start, out)

    fill_column(flights[k..], starts, edit out[start + k * lanes..start + k * lanes + lanes])
  }
}

inline fn fill_column<W: Width>(from: [W], starts: [u32; lanes], edit column: [W]) {
  proved require column.size == lanes and every start in starts { start < from.size }

  claim every lane in 0..lanes { identical(column[lane], from[starts[lane]]) }

  for lane in 0..lanes { column[lane] = from[starts[lane]] }
}
