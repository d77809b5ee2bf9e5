test "each pairing's cost and flights read back" (pairings: List<(u16, List<u8>)>) {
  var block = Block.new(0, each(256, 100_000))
  for (bits, flights) in pairings { block.add(F16.from_bits(bits), flights.map(f => u32(f))) }
  block.shrink_to_fit()

  for i, (bits, flights) in pairings {
    expect block.costs[i].bits() == bits
    expect block.copy_flights(i) == flights.map(f => u32(f))
  }
}

test "a block fills up with flights" {
  var block = Block.new(0, 1)
  block.add(F16.from_bits(0), List.filled(full_size - 2, u32(0)))
  expect block.has_room(2) and not block.has_room(3)
}

test "a block fills up with pairings, even if they have no flights" {
  var block = Block.new(0, 1)
  while block.has_room(0) { block.add(F16.from_bits(0), []) }
  expect block.costs.size == full_size
}
