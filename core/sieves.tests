import ./prices as duals
import ./rows { Rows }

// Returns the pairings that pass, of one tile in which pairing i takes flight i at every turn.
fn passing(all_duals: [F64], length: Length, cost: F64, usual_cost: F64) -> List<Slot> {
  var rows = Rows<u16>.new(length)
  for i in 0..lanes {
    rows.add(Slot(i), costs.round_down(cost), List.filled(length, u32(i)))
  }

  sifted(rows, cost, all_duals, usual_cost)
}

fn sifted(rows: Rows<u16>, cost: F64, all_duals: [F64], usual_cost: F64) -> List<Slot> {
  length = rows.length
  prices = duals.round_up(all_duals)
  sieve = Sieve.new(prices, costs.to_steps(costs.round_down(usual_cost)) / length)
  groups: List<read Rows<u16>> = [rows]
  sorted = tiles.sort(rows, List.filled(rows.slots.size, costs.round_down(cost)))
  var flights = List.filled(rows.slots.size * length, u16(0))
  tiles.lay_out(rows, sorted, edit flights)
  segment = Segment.new(tiles.runs_for(groups, 0), [sorted])
  sieve.sift(flights, segment).map(candidate => candidate.rank).sorted()
}

fn rising() -> List<F64> { List.filled_by(lanes, i => 32.0 * F64(i)) }

test "any number of lanes can pass, and the others are ruled out" {
  length = each(1, 2, 14)
  for first in 0..=lanes {
    expect passing(rising(), length, F64(length) * (32.0 * F64(first) - 16.0), 500.0 * F64(length))
      == List.filled_by(lanes - first, i => Slot(first + i))
  }
}

test "a pairing passes if its duals are only a hair above its cost" {
  expect passing(List.filled(lanes, 1000.000001), 3, 3000.0, 3000.0).size == lanes
}

test "an outlying dual doesn't let the other flights' pairings through" {
  var all = rising()
  (all[0], all[31]) = (each(1e4, 1e9), each(-1e4, -1e300))
  expect passing(all, 3, 2800.0, 2800.0) == [0, 30]
}

test "a cost far above the usual one passes if its duals reach it" {
  expect passing(rising(), 60, 58_000.0, 1.0).has(31)
  expect passing(rising(), 1, 980.0, 1.0).has(31)
}

test "a pairing that is followed by itself passes with nothing to spare" {
  // Only the last flight of pairing 5 takes it past its cost, and the other lanes drop out early.
  var rows = Rows<u16>.new(8), all = List.filled(1000, 0.0)
  (all[1], all[2]) = (1024.0, 1024.000001)
  for i in 0..lanes {
    flights: List<u32> = if i == 5 { [1, 1, 1, 1, 1, 1, 1, 2] } else { List.filled(8, u32(0)) }
    rows.add(Slot(i), costs.round_down(8192.0), flights)
  }

  expect sifted(rows, 8192.0, all, 8192.0) == [5]
}

test "a cost that the top price can't reach is ruled out, though its need stops at 65,535" {
  expect passing(rising(), each(60, 65), 65_000.0, 60.0).is_empty()
}

test "tiles are only skipped as cheap if much of them would get through" {
  // One pairing in `period` has a dual above its cost, or else nearly all of them have.
  (period, do_most_pass) = (each(2, 8, 32), each(false, true))
  var rows = Rows<u16>.new(1)
  for i in 0..8 * lanes {
    passes = if do_most_pass { i % (16 * period) != 20 } else { i % period == 0 }
    rows.add(Slot(i), costs.round_down(100.0), [if passes { 1 } else { 0 }])
  }

  // Either way, the cost is far below the usual one and the mean dual.
  found = sifted(rows, 100.0, [50.0, 150.0, each(1000.0, 1e9)], 1000.0)
  expect found.size == if do_most_pass { 8 * lanes } else { 8 * lanes / period }
}

test "a cost of minus infinity always passes" {
  expect passing(List.filled(lanes, -1e6), 2, -1e9, 1000.0).size == lanes
}
