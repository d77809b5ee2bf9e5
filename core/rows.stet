// Pairings of one length, in the order that they were added. A loop over their flights always makes
// the same number of passes, so the processor predicts it.
import half { F16 }
import ./prices { Prices }
import ./screens
import ./slots { Slot }
import ./widths { Width }

// The number of flights in a pairing.
pub type Length = Int where 0 <= it <= 65_535

// Row i has the flights from i * length up to (i + 1) * length.
pub type Rows<W: Width + Plain> {
  pub readonly length: Length,
  pub readonly slots: List<Slot> = [],
  pub readonly costs: List<F16> = [],
  pub readonly flights: List<W> = [],
}

pub fn Rows.new(length: Length) -> Rows<W> { Rows { length } }

pub inline fn Rows.add(edit self, slot: Slot, cost: F16, flights: [u32]) {
  proved require flights.size == @length

  @slots.push(slot)
  @costs.push(cost)
  for flight in flights { @flights.push(W.of_flight(flight)) }
}

pub fn Rows.clear(edit self) {
  @slots.clear()
  @costs.clear()
  @flights.clear()
}

pub fn Rows.copy_flights(self, row: Slot) -> List<u32> {
  @flights.chunk(row, @length).map(stored => stored.flight())
}

// Returns the slots that a screen keeps, from the rows in start..end.
pub fn Rows.screen(self, start: Size, end: Size, prices: Prices) -> List<Slot> {
  totals = List.filled_by(
    end - start,
    i => @flights.chunk(start + i, @length).sum(stored => prices.by_flight[stored.flight()]),
  )

  screens.two_at_a_time(@slots[start..end], @costs[start..end], totals, prices)
}
