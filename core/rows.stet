// Pairings of one length, in the order that they were added. A loop over their flights always makes
// the same number of passes, so the processor predicts it.

must only panic explicitly

import half { F16 }
import ./items { Item, Marks, lie_in }
import ./prices { Prices, price_of }
import ./rooms
import ./screens
import ./slots { Slot, max_count }
import ./widths { Width }

// The number of flights in a pairing.
pub type Length = Int where 0 <= it <= 65_535

// Pairings this short are priced in less time than a mispredicted test of their cost would take.
const short_length = 16

// Row i has the flights from i * length up to (i + 1) * length.
pub type Rows<W: Width> {
  pub readonly length: Length,
  pub readonly slots: List<Slot> = [],
  // It has spare room at its end, so that adding a row seldom has to grow it.
  buffer: List<W> = [],
  pub readonly held: ProofOnly<List<Item>> = proof_only([]),
}
  claim @slots.size == @held.size and @held.size <= max_count
  claim every item in @held { item.flights.size == @length }
  claim @held.size * @length <= @buffer.size and are_rows(@held, @length, @buffer)

pub spec fn are_rows<W: Width>(held: [Item], length: Int, stored: [W]) -> Bool {
  opaque

  every row, item in held { lie_in(item.flights, stored, row * length, 1) }
}

pub spec fn are_costs(costs: [F16], held: [Item]) -> Bool {
  costs.size == held.size and every row, item in held { item.cost == costs[row] }
}

// It has room for `expected` rows, and a few more.
internal fn Rows.new(length: Length, expected: u32 = 0) -> Rows<W> {
  claim result.length == length and result.held.size == 0

  Rows { length, slots: rooms.for_about(expected), buffer: rooms.for_about(expected * length) }
}

internal inline fn Rows.add(edit self, slot: Slot, cost: F16, flights: [u32]) {
  proved require flights.size == @length and @slots.size < max_count
  proved require flights.all(flight => flight < W.limit)

  claim @length == old @length and @slots == old @slots + [slot]
  claim @held == old @held + [Item { cost, flights }]

  start = @slots.size * @length
  end = start + flights.size
  if end > @buffer.size { rooms.grow_to(edit @buffer, end, W.zero) }
  widths.store(flights, edit @buffer[start..end])
  rooms.push(edit @slots, slot)
  @held = proof_only(@held + [Item { cost, flights }])
}

internal fn Rows.flights(self) -> [W] {
  claim result.size == @held.size * @length and are_rows(@held, @length, result)

  @buffer[..@slots.size * @length]
}

internal fn Rows.copy_flights(self, row: Slot) -> List<u32> {
  proved require row < @held.size

  claim result == @held[row].flights

  @row_flights(row).map(stored => stored.flight())
}

inline fn Rows.row_flights(self, row: Size) -> [W] {
  proved require row < @held.size

  claim result.size == @length
    and every k, stored in result { stored.flight() == @held[row].flights[k] }

  @buffer.chunk(row, @length)
}

// Returns the unmarked slots that a screen keeps, from the rows in start..end, given those rows'
// costs.
internal fn Rows.screen(
  self,
  start: Size,
  end: Size,
  costs: [F16],
  prices: Prices,
  marks: Marks,
) -> List<Slot> {
  proved require start <= end <= @held.size and every item in @held { item.is_priced(prices) }
  proved require are_costs(costs, @held[start..end])

  claim every row in start..end {
    if @held[row].is_kept(prices) and not marks.has(@slots[row]) { result.has(@slots[row]) }
  }

  claim every slot in result {
    not marks.has(slot)
      and any row in start..end { @slots[row] == slot and @held[row].is_kept(prices) }
  }

  totals = if @length <= short_length {
    List.filled_by(end - start, i => @price(start + i, prices))
  } else {
    List.filled_by(end - start, i => if marks.has(@slots[start + i]) {
      0
    } else {
      @price_if_near(start + i, costs[i], prices)
    })
  }

  var kept = screens.two_at_a_time(@slots[start..end], costs, totals, prices)
  if marks.may_exist() { kept.retain(slot => not marks.has(slot)) }
  kept
}

// A pairing that is out of reach at the top price is given that, which rules it out just as well.
inline fn Rows.price_if_near(self, row: Size, cost: F16, prices: Prices) -> Int {
  proved require row < @held.size and @held[row].is_priced(prices) and cost == @held[row].cost

  claim prices.exceeds(result, cost) == @held[row].is_kept(prices)

  if prices.can_reach(cost, u16(@length)) { return @price(row, prices) }

  proof if @held[row].is_kept(prices) { items.kept_is_in_reach(@held[row], cost, prices) }
  @length * prices.top
}

inline fn Rows.price(self, row: Size, prices: Prices) -> Int {
  proved require row < @held.size and @held[row].is_priced(prices)

  claim result == price_of(prices.by_flight, @held[row].flights)

  var total = 0
  for stored in @row_flights(row) { total += prices.by_flight[stored.flight()] }
  total
}
