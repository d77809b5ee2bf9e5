// The layout of a run, which is a full batch's pairings of one length, in rising order of cost.
//
// A run is cut into tiles of 32 pairings, and only its last may have fewer. A tile has the first
// flight of each of its pairings, then the second of each, and so on. So a screen that has seen
// enough of a tile's first flights never loads the rest.
import half { F16 }
import ./costs
import ./flight_lists { FlightList }
import ./rows { Length, Rows }
import ./slots { Slot }

// This many two-byte flights fill a cache line.
pub const lanes = 32

// A run's pairing i is in lane i % 32 of tile i / 32.
pub data Run {
  length: Length,
  count: Int where 0 <= it <= slots.max_count,
  // Where its flights start in the list that holds them.
  start: Size,
}

pub fn Run.tile_count(self) -> Size { (@count + lanes - 1) / lanes }

// Returns the position of a pairing's first flight, and the step from each flight to the next.
pub inline fn Run.locate(self, index: Slot) -> (Size, Size) {
  lane = index % lanes
  first = index - lane
  (@start + first * @length + lane, min(@count - first, lanes))
}

// A run that has been laid out, with its flights starting at 0.
pub data Arranged { slots: List<Slot>, costs: List<F16>, flights: FlightList }

pub fn arrange(rows: Rows) -> Arranged {
  order = cheapest_first(rows.costs)
  Arranged {
    slots: order.map(row => rows.slots[row]),
    costs: order.map(row => rows.costs[row]),
    flights: rows.flights.transposed(u16(rows.length), order, lanes),
  }
}

// Returns the costs' positions, in rising order of cost.
fn cheapest_first(stored: [F16]) -> List<Slot> {
  var order = List.filled_by(stored.size, i => Slot(i))
  order.sort_by_int(i => costs.sort_key(stored[i]))
  order
}
