// The terms in which every layer of the storage says what it holds, and what a screen keeps of it.
import half { F16 }
import ./prices { Prices }
import ./slots { Slot }
import ./widths { Width }

// A pairing as it is stored.
pub spec data Item { cost: F16, flights: List<u32> }

// Whether the plain loop keeps it.
pub spec fn Item.is_kept(self, round: Prices) -> Bool {
  opaque

  round.exceeds(prices.price_of(round.by_flight, @flights), @cost)
}

// Whether a round has a price for each of its flights.
pub spec fn Item.is_priced(self, round: Prices) -> Bool {
  every flight in @flights { flight < round.by_flight.size }
}

// Whether `found` is the positions of just the items that the plain loop keeps, in rising order.
pub spec fn are_kept(found: [Slot], held: [Item], round: Prices) -> Bool {
  found.strictly_sorted((a, b) => a < b) and every slot: Slot {
    found.has(slot) == (slot < held.size and held[slot].is_kept(round))
  }
}

// Whether `stored` has these flights, with the first at `start` and each `step` after the last.
pub spec fn lie_in<W: Width>(flights: [u32], stored: [W], start: Int, step: Int) -> Bool {
  every k, flight in flights {
    0 <= start + k * step < stored.size and stored[start + k * step].flight() == flight
  }
}
