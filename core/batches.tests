import ./costs
import ./prices as duals

test "each pairing's cost and flights read back" (pairings: List<(u16, List<u8>)>) {
  var batch = Batch<u16>.new()
  for (bits, flights) in pairings { batch.add(F16.from_bits(bits), flights.map(f => u32(f))) }

  for slot, (bits, flights) in pairings {
    expect batch.cost(Slot(slot)).bits() == bits
    expect batch.copy_flights(Slot(slot)) == flights.map(f => u32(f))
  }
}

test "a full batch is screened in pieces, and its slots come back in order" {
  var batch = Batch<u16>.new(), wanted = List<Slot>()
  lengths = each(1, 3)
  for slot in 0..slots.max_count {
    length = slot % lengths
    is_wanted = slot % 7 == 1
    cost = 10.0 * F64(length) - if is_wanted { 0.5 } else { 0.0 }
    batch.add(costs.round_down(cost), List.filled(length, u32(1)))
    if is_wanted { wanted.push(Slot(slot)) }
  }

  expect batch.screen(duals.round_up([99.0, 10.0])) == wanted
}
