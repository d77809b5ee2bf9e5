// What a removal looks for in a pairing.

must only panic explicitly

import bitset { BitSet }
import half { F16 }
import ./exact
import ./items { Item }
import ./prices { Prices }
import ./rows { max_length }
import ./steps { Margin }

pub type Criterion = has_flight(FlightSet) | too_dear(Prices, Margin)

pub spec fn Criterion.selects(self, item: Item) -> Bool {
  match self {
    :has_flight(set) => any flight in item.flights { set.all.has(flight) }
    :too_dear(round, margin) => exact.is_above(
      item.cost,
      (prices.price_of(round.by_flight, item.flights) + margin) * (1 << round.scale),
      exact.smallest_half(),
    )
  }
}

pub spec fn Criterion.suits(self, flight_count: Int) -> Bool {
  if self is :too_dear(round, _) { round.by_flight.size == flight_count }
}

pub inline fn Criterion.is_met(self, cost: F16, flights: [u32]) -> Bool {
  proved require flights.size <= max_length
  proved require if self is :too_dear(round, _) {
    every flight in flights { flight < round.by_flight.size }
  }

  claim result == @selects(Item { cost, flights })

  match self {
    :has_flight(set) => flights.any(flight => set.has(flight))
    :too_dear(round, margin) => round.is_above(cost, price(flights, round) + margin)
  }
}

inline fn price(flights: [u32], round: Prices) -> Int {
  proved require flights.size <= max_length
    and every flight in flights { flight < round.by_flight.size }

  claim result == prices.price_of(round.by_flight, flights)
    and result.abs() <= max_length * steps.max_steps

  var total = 0
  for flight in flights { total += round.by_flight[flight] }
  total
}

// A flight's ending is its last two bytes.
const ending_count = 1 << 16

// A bit for each flight's ending rules most flights out, and is small for any schedule.
pub type FlightSet { pub readonly all: Set<u32>, endings: BitSet }
  claim every flight in @all { @endings.has(flight % ending_count) }

pub fn FlightSet.of(flights: [u32]) -> FlightSet {
  claim every flight: u32 { result.all.has(flight) == flights.has(flight) }

  var endings = BitSet.new()
  for flight in flights { endings.add(flight % ending_count) }
  FlightSet { all: Set.of(flights), endings }
}

inline fn FlightSet.has(self, flight: u32) -> Bool {
  claim result == @all.has(flight)

  @endings.has(flight % ending_count) and @all.has(flight)
}
