// Pairings of one length, in the order that they were added. A loop over their flights always makes
// the same number of passes, so the processor predicts it.

must only panic explicitly

import half { F16 }
import ./items { Item, RemovedSlots, lie_in }
import ./prices { Prices, price_of }
import ./rooms
import ./screens
import ./slots { Slot, max_count }
import ./widths { Width }

// The most flights in a pairing. A batch numbers its groups, one for each length, in two bytes.
pub const max_length = 65_535

// The number of flights in a pairing.
pub type Length = Int where 0 <= it <= max_length

// Pairings this short are priced in less time than a mispredicted test of their cost would take.
const short_length = 16

// Row i has the flights from i * length up to (i + 1) * length.
pub type Rows<W: Width> {
  pub readonly length: Length,
  pub readonly slots: List<Slot> = [],
  // It has spare room at its end, so that adding a row seldom has to grow it.
  buffer: List<W> = [],
  pub readonly contents: ProofOnly<List<Item>> = proof_only([]),
}
  claim @slots.size == @contents.size and @contents.size <= max_count
  claim every item in @contents { item.flights.size == @length }
  claim @contents.size * @length <= @buffer.size and are_rows(@contents, @length, @buffer)

pub spec fn are_rows<W: Width>(contents: [Item], length: Int, stored: [W]) -> Bool {
  opaque

  every row, item in contents { lie_in(item.flights, stored, row * length, 1) }
}

pub spec fn are_costs(costs: [F16], contents: [Item]) -> Bool {
  costs.size == contents.size and every row, item in contents { item.cost == costs[row] }
}

// It has room for `expected` rows, and a few more.
internal fn Rows.new(length: Length, expected: u32 = 0) -> Rows<W> {
  claim result.length == length and result.contents.size == 0

  Rows { length, slots: rooms.for_about(expected), buffer: rooms.for_about(expected * length) }
}

internal inline fn Rows.add(edit self, slot: Slot, cost: F16, flights: [u32]) {
  proved require flights.size == @length and @slots.size < max_count
  proved require flights.all(flight => flight < W.limit)

  claim @length == old @length and @slots == old @slots + [slot]
  claim @contents == old @contents + [Item { cost, flights }]

  start = @slots.size * @length
  end = start + flights.size
  if end > @buffer.size { rooms.grow_to(edit @buffer, end, W.zero) }
  widths.store(flights, edit @buffer[start..end])
  rooms.push(edit @slots, slot)
  @contents = proof_only(@contents + [Item { cost, flights }])
}

internal fn Rows.flights(self) -> [W] {
  claim result.size == @contents.size * @length and are_rows(@contents, @length, result)

  @buffer[..@slots.size * @length]
}

internal fn Rows.copy_flights(self, row: Slot) -> List<u32> {
  proved require row < @contents.size

  claim result == @contents[row].flights

  @row_flights(row).map(stored => stored.flight())
}

inline fn Rows.row_flights(self, row: Size) -> [W] {
  proved require row < @contents.size

  claim result.size == @length
    and every k, stored in result { stored.flight() == @contents[row].flights[k] }

  @buffer.chunk(row, @length)
}

// Returns the slots of the held pairings that a screen keeps, from the rows in start..end, given
// those rows' costs.
internal fn Rows.screen(
  self,
  start: Size,
  end: Size,
  costs: [F16],
  prices: Prices,
  removed: RemovedSlots,
) -> List<Slot> {
  proved require start <= end <= @contents.size
    and every item in @contents { item.is_priced(prices) }
  proved require are_costs(costs, @contents[start..end])

  claim every row in start..end {
    if @contents[row].is_kept(prices) and not removed.has(@slots[row]) { result.has(@slots[row]) }
  }

  claim every slot in result {
    not removed.has(slot)
      and any row in start..end { @slots[row] == slot and @contents[row].is_kept(prices) }
  }

  totals = if @length <= short_length {
    List.filled_by(end - start, i => @price(start + i, prices))
  } else {
    List.filled_by(end - start, i => if removed.has(@slots[start + i]) {
      0
    } else {
      @price_if_near(start + i, costs[i], prices)
    })
  }

  var kept = screens.two_at_a_time(@slots[start..end], costs, totals, prices)
  if removed.may_exist() { kept.retain(slot => not removed.has(slot)) }
  kept
}

// A pairing that is out of reach at the top price is given that, which rules it out just as well.
inline fn Rows.price_if_near(self, row: Size, cost: F16, prices: Prices) -> Int {
  proved require row < @contents.size
    and @contents[row].is_priced(prices)
    and cost == @contents[row].cost

  claim prices.exceeds(result, cost) == @contents[row].is_kept(prices)

  if prices.can_reach(cost, u16(@length)) { return @price(row, prices) }

  proof if @contents[row].is_kept(prices) { items.kept_is_in_reach(@contents[row], cost, prices) }
  @length * prices.top
}

inline fn Rows.price(self, row: Size, prices: Prices) -> Int {
  proved require row < @contents.size and @contents[row].is_priced(prices)

  claim result == price_of(prices.by_flight, @contents[row].flights)

  var total = 0
  for stored in @row_flights(row) { total += prices.by_flight[stored.flight()] }
  total
}
