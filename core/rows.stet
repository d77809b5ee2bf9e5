// Pairings of one length, in the order that they were added. A loop over their flights always makes
// the same number of passes, so the processor predicts it.
import half { F16 }
import ./prices { Prices }
import ./screens
import ./slots { Slot }
import ./widths { Width }

// The number of flights in a pairing.
pub type Length = Int where 0 <= it <= 65_535

// Row i has the flights from i * length up to (i + 1) * length.
pub type Rows<W: Width> {
  pub readonly length: Length,
  pub readonly slots: List<Slot> = [],
  pub readonly costs: List<F16> = [],
  // It has spare room at its end, so that adding a row seldom has to grow it.
  buffer: List<W> = [],
}

pub fn Rows.new(length: Length) -> Rows<W> { Rows { length } }

pub inline fn Rows.add(edit self, slot: Slot, cost: F16, flights: [u32]) {
  require flights.size == @length
  proved require flights.all(flight => flight < W.limit)

  start = @slots.size * @length
  if start + flights.size > @buffer.size { @grow() }
  widths.store(flights, edit @buffer[start..start + flights.size])
  @slots.push(slot)
  @costs.push(cost)
}

fn Rows.grow(edit self) { @buffer.grow_by(@buffer.size / 8 + @length, W.zero) }

pub fn Rows.flights(self) -> [W] { @buffer[..@slots.size * @length] }

pub fn Rows.clear(edit self) {
  @slots.clear()
  @costs.clear()
}

pub fn Rows.copy_flights(self, row: Slot) -> List<u32> {
  @buffer.chunk(row, @length).map(stored => stored.flight())
}

// Returns the slots that a screen keeps, from the rows in start..end.
pub fn Rows.screen(self, start: Size, end: Size, prices: Prices) -> List<Slot> {
  totals = List.filled_by(
    end - start,
    i => @buffer.chunk(start + i, @length).sum(stored => prices.by_flight[stored.flight()]),
  )

  screens.two_at_a_time(@slots[start..end], @costs[start..end], totals, prices)
}
