test "a run has each row's flights where `locate` says, with the cheapest first" {
  count = each(0, 1, 32, 33, 95)
  length = each(0, 1, 3, max_tiled_length, max_tiled_length + 1)
  var rows = Rows<u16>.new(length)
  stored = List.filled_by(count, row => costs.round_down(F64(row * 37 % 101) - 50.0))
  for row, cost in stored {
    rows.add(Slot(2 * row), cost, List.filled_by(length, k => u32(10 * row + k)))
  }

  sorted = sort(rows, stored)
  var flights = List.filled(count * length, u16(0))
  lay_out(rows, sorted, edit flights)
  expect sorted.costs.map(cost => costs.to_f64(cost)).is_sorted()
  expect sorted.slots.sorted() == rows.slots
  groups: List<read Rows<u16>> = [rows]
  run = runs_for(groups, 0)[0]
  for i, slot in sorted.slots {
    (start, stride) = run.locate(Slot(i))
    if i < run.tiled { expect run.rank_at(start + (length - 1) * stride) == i }
    expect List.filled_by(length, k => flights[start + k * stride].flight())
      == rows.copy_flights(slot / 2)
    expect sorted.costs[i].bits() == stored[slot / 2].bits()
  }
}

test "close costs are counted into the order that a plain sort gives" (near: List<u8>, first: u16) {
  set_time_limit(120s)
  stored = near.map(rise => F16.from_bits(first +% u16(rise % 8)))
  expect cheapest_first(stored) == plain_cheapest_first(stored)
}
