import bitset { BitSet }
import ./costs
import ./prices as duals

fn Batch.kept(self, round: [F64], without: [Size] = []) -> List<Slot> {
  removed = BitSet.of(without)
  @screen(duals.round_up(round), RemovedSlots { removed, first_position: 0 })
}

test "each pairing's cost and flights read back" (pairings: List<(u16, List<u8>)>) {
  var batch = Batch<u16>.new()
  for (bits, flights) in pairings { batch.add(F16.from_bits(bits), flights.map(f => u32(f))) }

  for slot, (bits, flights) in pairings {
    expect batch.cost(Slot(slot)).bits() == bits
    expect batch.copy_flights(Slot(slot)) == flights.map(f => u32(f))
  }
}

test "a long pairing passes if the top price only just reaches its cost" {
  var batch = Batch<u16>.new()
  for cost in [-1e9, 999.5, 1000.0, 1000.5, 1e9] {
    for flight in 0..2 {
      batch.add(costs.round_down(cost), List.filled(100, u32(flight)))
    }
  }

  expect batch.kept([10.000001, 9.0]) == [0, 1, 2, 4]
  expect batch.kept([10.000001, 9.0], without: [1, 2, 3]) == [0, 4]
}

test "a full batch is screened in pieces, and its slots come back in order" {
  var batch = Batch<u16>.new(), wanted = List<Slot>()
  lengths = each(1, 3)
  for slot in 0..slots.max_count {
    length = slot % lengths
    is_wanted = slot % 7 == 1
    cost = 10.0 * F64(length) - if is_wanted { 0.5 } else { 0.0 }
    batch.add(costs.round_down(cost), List.filled(length, u32(1)))
    if is_wanted { wanted.push(Slot(slot)) }
  }

  expect batch.kept([99.0, 10.0]) == wanted
}
