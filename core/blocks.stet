// A run of pairings with consecutive ids. Each takes two bytes for its cost and two for where its
// flights end, besides the flights themselves.
import half { F16 }
import ./flight_lists { FlightList }

// A position among a block's flights is a u16.
pub const max_flights = 65_535

// A block is full at this many flights or pairings, so that a screen's scratch space stays in the
// processor's cache. A pairing that is longer still gets a block to itself.
const full_size = 2048

pub const bytes_per_pairing = 4

// Pairing i has the flights from bounds[i] up to bounds[i + 1].
pub type Block {
  pub readonly first_id: Size,
  pub readonly costs: List<F16>,
  pub readonly bounds: List<u16>,
  pub readonly flights: FlightList,
}
  claim @bounds.size == @costs.size + 1
  claim @bounds[0] == 0 and @bounds[@costs.size] == @flights.size()
  claim every i in 0..@costs.size { @bounds[i] <= @bounds[i + 1] <= @flights.size() }

pub spec fn Block.flights_of(self, index: Int) -> [u32] {
  require 0 <= index < @costs.size

  @flights.items()[@bounds[index]..@bounds[index + 1]]
}

pub fn Block.new(first_id: Size, flight_count: u32) -> Block {
  claim result.first_id == first_id and result.flights.flight_count == flight_count
  claim result.costs.is_empty()

  Block { first_id, costs: [], bounds: [0], flights: FlightList.new(flight_count) }
}

pub fn Block.has_room(self, length: Size) -> Bool {
  @costs.size < full_size and @flights.size() + length <= full_size
}

pub fn Block.add(edit self, cost: F16, flights: [u32]) {
  proved require @flights.size() + flights.size <= max_flights
  proved require every flight in flights { flight < @flights.flight_count }

  claim @first_id == old @first_id and @flights.flight_count == old @flights.flight_count
  claim @costs == old @costs + [cost] and @flights_of(old @costs.size) == flights
  claim every i in 0..old @costs.size { @flights_of(i) == (old self).flights_of(i) }

  @flights.extend(flights)
  @bounds.push(u16(@flights.size()))
  @costs.push(cost)
}

pub fn Block.copy_flights(self, index: Size) -> List<u32> {
  require index < @costs.size

  claim result == @flights_of(index)

  start = Int(@bounds[index])
  List.filled_by(@bounds[index + 1] - start, i => @flights.at(start + i))
}

// Starts to load the block into the processor's cache, which can't guess where the next list is.
pub fn Block.prefetch(self) {
  @flights.prefetch()
  for at in 0..@costs.size by 32 {
    @costs.prefetch(at)
    @bounds.prefetch(at)
  }
}

pub fn Block.shrink_to_fit(edit self) {
  claim identical(self, old self)

  @costs.shrink_to_fit()
  @bounds.shrink_to_fit()
  @flights.shrink_to_fit()
}
