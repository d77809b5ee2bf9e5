// What a removal looks for in a pairing.

must only panic explicitly

import bitset { BitSet }
import half { F16 }
import ./items { Item }

pub type Criterion = has_flight(FlightSet)

pub spec fn Criterion.selects(self, item: Item) -> Bool {
  match self {
    :has_flight(set) => any flight in item.flights { set.all.has(flight) }
  }
}

pub inline fn Criterion.is_met(self, cost: F16, flights: [u32]) -> Bool {
  claim result == @selects(Item { cost, flights })

  match self {
    :has_flight(set) => flights.any(flight => set.has(flight))
  }
}

// A bit for each flight's last two bytes rules most flights out, and is small for any schedule.
pub type FlightSet { pub readonly all: Set<u32>, endings: BitSet }
  claim every flight in @all { @endings.has(flight % 65_536) }

pub fn FlightSet.of(flights: [u32]) -> FlightSet {
  claim every flight: u32 { result.all.has(flight) == flights.has(flight) }

  var endings = BitSet.new()
  for flight in flights { endings.add(flight % 65_536) }
  FlightSet { all: Set.of(flights), endings }
}

inline fn FlightSet.has(self, flight: u32) -> Bool {
  claim result == @all.has(flight)

  @endings.has(flight % 65_536) and @all.has(flight)
}
