import ./costs
import ./prices as duals

test "each pairing's cost and flights read back" (pairings: List<(u16, List<u8>)>) {
  var batch = Batch<u16>.new()
  for (bits, flights) in pairings { batch.add(F16.from_bits(bits), flights.map(f => u32(f))) }

  for slot, (bits, flights) in pairings {
    expect batch.cost(Slot(slot)).bits() == bits
    expect batch.copy_flights(Slot(slot)) == flights.map(f => u32(f))
  }
}

test "a full batch is screened in pieces, and its slots come back in order" {
  var batch = Batch<u16>.new(), wanted = List<Slot>()
  lengths = each(1, 3)
  for slot in 0..slots.max_count {
    length = slot % lengths
    is_wanted = slot % 7 == 1
    cost = 10.0 * F64(length) - if is_wanted { 0.5 } else { 0.0 }
    batch.add(costs.round_down(cost), List.filled(length, u32(1)))
    if is_wanted { wanted.push(Slot(slot)) }
  }

  expect batch.screen(duals.round_up([99.0, 10.0])) == wanted
}

test "a cleared batch starts again, and forgets a length that goes unused" {
  var batch = Batch<u16>.new()
  routes: List<List<u32>> = [[1], [2, 3], [4, 5, 6], [7]]
  for first in 0..3 {
    for route in routes[first..first + 2] { batch.add(F16.from_bits(0), route) }
    expect batch.copy_flights(0) == routes[first] and batch.copy_flights(1) == routes[first + 1]
    batch.clear()
    expect batch.size() == 0 and batch.groups.size == 2
  }
}
