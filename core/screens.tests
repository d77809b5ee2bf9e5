import ./costs as halves
import ./prices as duals

test "any choice of up to five pairings can be the answer" {
  count = each(0..6)
  prices = duals.round_up([20.0])
  for chosen in 0..1 << count {
    all = List.filled_by(count, i => Slot(100 + i))
    wanted = all.filter(slot => ((chosen >> (slot - 100)) & 1) == 1)
    costs = List.filled_by(
      count,
      i => halves.round_down(20.0 * F64(i) - if wanted.has(all[i]) { 0.5 } else { 0.0 }),
    )

    totals = List.filled_by(count, i => i * prices.by_flight[0])
    expect two_at_a_time(all, costs, totals, prices) == wanted
  }
}

test "both loops return the same slots" (pairings: List<(Slot, u16, i32)>, dual: i16) {
  prices = duals.round_up([F64(dual) * 1e4])
  all = pairings.map(pairing => pairing.0)
  costs = pairings.map(pairing => F16.from_bits(pairing.1))
  totals = pairings.map(pairing => Int(pairing.2) << 8)
  expect two_at_a_time(all, costs, totals, prices) == one_at_a_time(all, costs, totals, prices)
}
