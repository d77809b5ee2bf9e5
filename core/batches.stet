// Up to 65,536 pairings with consecutive ids, in a group for each length.
import half { F16 }
import parallel
import ./prices { Prices }
import ./rows { Length, Rows }
import ./slots { Slot }
import ./widths { Width }

// A screen gives a core about this many flights at a time, and does fewer without other cores.
const piece_size = 8192

data Place { group: u16, row: Slot }

pub type Batch<W: Width> {
  pub readonly groups: List<Rows<W>> = [],
  group_by_length: List<u16?> = [],
  // Where each slot's pairing is.
  places: List<Place> = [],
}

pub fn Batch.new() -> Batch<W> { Batch {} }

pub fn Batch.size(self) -> Size { @places.size }

pub inline fn Batch.add(edit self, cost: F16, flights: [u32]) {
  require @size() < slots.max_count and flights.size <= 65_535
  proved require flights.all(flight => flight < W.limit)

  group = @group_of(flights.size)
  edit rows = @groups[group]
  slot = Slot(@places.size)
  @places.push(Place { group, row: Slot(rows.slots.size) })
  rows.add(slot, cost, flights)
}

inline fn Batch.group_of(edit self, length: Length) -> u16 {
  if length < @group_by_length.size and @group_by_length[length] is some(group) { return group }

  group = u16(@groups.size)
  @groups.push(Rows<W>.new(length))
  @group_by_length.grow_to(length + 1, none)
  @group_by_length[length] = group
  group
}

// The next batch probably has much the same lengths, so the groups that were used keep their
// memory.
pub fn Batch.clear(edit self) {
  @places.clear()
  @groups.retain(rows => not rows.slots.is_empty())
  @group_by_length.fill(none)
  for group, edit rows in @groups {
    rows.clear()
    @group_by_length[rows.length] = u16(group)
  }
}

// Returns the groups that aren't empty, with the shortest first.
pub fn Batch.groups_by_length(self) -> List<read Rows<W>> {
  var used = List<read Rows<W>>()
  for rows in @groups {
    if not rows.slots.is_empty() { used.push(rows) }
  }

  used.sort_by(rows => rows.length)
  used
}

pub fn Batch.cost(self, slot: Slot) -> F16 {
  place = @places[slot]
  @groups[place.group].costs[place.row]
}

pub fn Batch.copy_flights(self, slot: Slot) -> List<u32> {
  place = @places[slot]
  @groups[place.group].copy_flights(place.row)
}

// Returns the slots that a screen keeps, in rising order.
pub fn Batch.screen(self, prices: Prices) -> List<Slot> {
  var pieces = List<(Size, Size, Size)>(), flight_total = 0
  for group, rows in @groups {
    step = max(piece_size / max(rows.length, 1), 1)
    for start in 0..rows.slots.size by step {
      pieces.push((group, start, min(start + step, rows.slots.size)))
    }

    flight_total += rows.flights().size
  }

  kept = if flight_total <= piece_size {
    pieces.map(((group, start, end)) => @groups[group].screen(start, end, prices))
  } else {
    parallel.map(pieces, ((group, start, end)) => @groups[group].screen(start, end, prices))
  }

  slots.in_order(kept.flatten())
}
