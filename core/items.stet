// The terms in which each layer of the storage says what it contains, and what a screen keeps.

must only panic explicitly

import bitset { BitSet }
import half { F16 }
import ./costs
import ./prices { Prices }
import ./slots { Slot }
import ./widths { Width }

// A pairing as it is stored.
pub spec data Item { cost: F16, flights: List<u32> }

// Whether the plain loop keeps it.
pub spec fn Item.is_kept(self, round: Prices) -> Bool {
  opaque

  round.exceeds(prices.price_of(round.by_flight, @flights), @cost)
}

// Whether a round has a price for each of its flights.
pub spec fn Item.is_priced(self, round: Prices) -> Bool {
  every flight in @flights { flight < round.by_flight.size }
}

// A batch's or a segment's view of the removed positions, which a screen leaves out.
pub data RemovedSlots { removed: read BitSet, first_position: Size }

// Whether anything may have been removed from the storage. If not, a screen needn't look.
pub inline fn RemovedSlots.may_exist(self) -> Bool {
  claim result or every slot: Slot { not @has(slot) }

  not @removed.key().is_empty()
}

pub inline fn RemovedSlots.has(self, slot: Slot) -> Bool { @removed.has(@first_position + slot) }

// Whether `found` is the slots of just the held items that the plain loop keeps, in rising order.
pub spec fn are_kept(
  found: [Slot],
  contents: [Item],
  round: Prices,
  removed: RemovedSlots,
) -> Bool {
  found.strictly_sorted((a, b) => a < b) and every slot: Slot {
    found.has(slot)
      == (slot < contents.size and contents[slot].is_kept(round) and not removed.has(slot))
  }
}

// The same for positions, as far as `end`.
pub spec fn are_kept_positions(
  positions: [Int],
  contents: [Item],
  round: Prices,
  removed: BitSet,
  end: Int,
) -> Bool {
  opaque

  positions.strictly_sorted((a, b) => a < b)
    and (every position in positions {
      0 <= position < min(end, contents.size)
        and contents[position].is_kept(round)
        and not removed.has(position)
    })
    and every position, item in contents {
      position >= end or not item.is_kept(round) or removed.has(position) or positions.has(position)
    }
}

// Whether `stored` has these flights, with the first at `start` and each `stride` after the last.
pub spec fn lie_in<W: Width>(flights: [u32], stored: [W], start: Int, stride: Int) -> Bool {
  every k, flight in flights {
    0 <= start + k * stride < stored.size and stored[start + k * stride].flight() == flight
  }
}

// If a screen keeps a pairing, the top price reaches its cost, and any lower one.
pub proof fn kept_is_in_reach(item: Item, floor: F16, round: Prices) {
  require item.is_priced(round) and item.is_kept(round)
  require costs.sort_key(floor) <= costs.sort_key(item.cost)

  claim costs.is_lowest(floor) or round.exceeds(item.flights.size * round.top, floor)

  prove every n in 0..=item.flights.size {
    prices.price_of(round.by_flight, item.flights[..n]) <= n * round.top
  }

  spec price = prices.price_of(round.by_flight, item.flights)
  mul_monotonic(price, item.flights.size * round.top, 1 << round.scale)
  costs.keys_follow_costs(floor, item.cost)
}
