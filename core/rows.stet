// Pairings of one length, in the order that they were added. A loop over their flights always makes
// the same number of passes, so the processor predicts it.
import half { F16 }
import ./flight_lists { FlightList }
import ./prices { Prices }
import ./screens
import ./slots { Slot }

// The number of flights in a pairing.
pub type Length = Int where 0 <= it <= 65_535

// Row i has the flights from i * length up to (i + 1) * length.
pub type Rows {
  pub readonly length: Length,
  pub readonly slots: List<Slot> = [],
  pub readonly costs: List<F16> = [],
  pub readonly flights: FlightList,
}

pub fn Rows.new(length: Length, flight_count: u32) -> Rows {
  Rows { length, flights: FlightList.new(flight_count) }
}

pub fn Rows.add(edit self, slot: Slot, cost: F16, flights: [u32]) {
  proved require flights.size == @length
  proved require every flight in flights { flight < @flights.flight_count }

  @slots.push(slot)
  @costs.push(cost)
  @flights.extend(flights)
}

pub fn Rows.clear(edit self) {
  @slots.clear()
  @costs.clear()
  @flights.clear()
}

pub fn Rows.copy_flights(self, row: Slot) -> List<u32> {
  List.filled_by(@length, k => @flights.at(row * @length + k))
}

// Returns the slots that a screen keeps, from the rows in start..end.
pub fn Rows.screen(self, start: Size, end: Size, prices: Prices) -> List<Slot> {
  totals = List.filled_by(
    end - start,
    i => @flights.total((start + i) * @length, 1, @length, prices.by_flight),
  )

  screens.two_at_a_time(@slots[start..end], @costs[start..end], totals, prices)
}
