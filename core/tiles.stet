// The layout of a run, which is a full batch's pairings of one length, in rising order of cost.
//
// A run is cut into tiles of 32 pairings, and only its last may have fewer. A tile has the first
// flight of each of its pairings, then the second of each, and so on. So a screen that has seen
// enough of a tile's first flights never loads the rest.
import half { F16 }
import ./costs
import ./rows { Length, Rows }
import ./slots { Slot }
import ./widths { Width }

// This many two-byte flights fill a cache line.
pub const lanes = 32

// A rank is a pairing's position in its segment, counting through the runs in order.
pub data Run {
  length: Length,
  first_rank: Slot,
  end_rank: Int where 0 <= it <= slots.max_count,
  // Where its flights start in the list that holds them.
  start: Size,
}

pub fn Run.count(self) -> Size { @end_rank - @first_rank }

pub fn Run.tile_count(self) -> Size { (@count() + lanes - 1) / lanes }

// Returns the pairing that has the flight at a position in one of the full tiles.
pub fn Run.rank_at(self, position: Size) -> Slot {
  offset = position - @start
  Slot(@first_rank + offset / (lanes * @length) * lanes + offset % lanes)
}

// Returns the position of a pairing's first flight, and the step from each flight to the next.
pub inline fn Run.locate(self, rank: Slot) -> (Size, Size) {
  index = rank - @first_rank
  lane = index % lanes
  (@start + (index - lane) * @length + lane, min(@end_rank - rank + lane, lanes))
}

// A run that has been laid out, with its flights starting at 0.
pub data Arranged<W> { slots: List<Slot>, costs: List<F16>, flights: List<W> }

pub fn arrange<W: Width>(rows: Rows<W>) -> Arranged<W> {
  order = cheapest_first(rows.costs)
  Arranged {
    slots: order.map(row => rows.slots[row]),
    costs: order.map(row => rows.costs[row]),
    flights: transpose(rows.flights(), rows.length, order),
  }
}

// Returns the costs' positions, in rising order of cost.
fn cheapest_first(stored: [F16]) -> List<Slot> {
  var order = List.filled_by(stored.size, i => Slot(i))
  order.sort_by_int(i => costs.sort_key(stored[i]))
  order
}

fn transpose<W: Plain>(flights: [W], length: Length, order: [Slot]) -> List<W> {
  var out = copy flights
  for first in 0..order.size by lanes {
    rows = order[first..min(first + lanes, order.size)]
    edit tile = out[first * length..(first + rows.size) * length]
    for lane, row in rows {
      for k, flight in flights.chunk(row, length) { tile[k * rows.size + lane] = flight }
    }
  }

  out
}
