import half { F16 }
import ./costs
import ./prices as duals

// The first flights of a schedule, which have the only duals that aren't zero.
type Flight = u32 where it < 4

fn prices_for(flight_count: u32, first_duals: [F64]) -> Prices {
  var all = List.filled(Int(flight_count), 0.0)
  all[..first_duals.size].copy_from(first_duals)
  duals.round_up(all)
}

test "any choice of up to five pairings can be the answer" {
  count = each(0..6)
  flight_count: u32 = each(2, 65_537)
  prices = prices_for(flight_count, [10.0, 20.0])
  for chosen in 0..1 << count {
    wanted = List.filled_by(count, i => 100 + i).filter(id => ((chosen >> (id - 100)) & 1) == 1)
    var block = Block.new(100, flight_count)
    for i in 0..count {
      cost = 20.0 * F64(i) - if wanted.has(100 + i) { 0.5 } else { 0.0 }
      block.add(costs.round_down(cost), List.filled(i, u32(1)))
    }

    expect two_at_a_time(block, prices) == wanted
  }
}

test "both loops return the same ids" (pairings: List<(u16, List<Flight>)>, first_duals: [i16; 4]) {
  var block = Block.new(7, 4)
  for (bits, flights) in pairings { block.add(F16.from_bits(bits), flights.map(f => u32(f))) }
  prices = prices_for(4, first_duals.map(dual => F64(dual) / 7.0))
  expect two_at_a_time(block, prices) == one_at_a_time(block, prices)
}
