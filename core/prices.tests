const one = 1 << 24

expect round_up([]).by_flight.is_empty()
expect round_up([1.0, -2.5, 0.0, 1e-20, -1e-20]).by_flight == [one, -5 * one / 2, 0, 1, 0]

test "a huge positive dual makes the steps coarser" {
  prices = round_up([1.0, F64(1 << 30)])
  expect prices.scale == steps.finest_scale + 9
  expect prices.by_flight == [one >> 9, 1 << 45]
}

test "a huge negative dual leaves the others alone" {
  expect round_up([1.0, -1e300]).by_flight == [one, -steps.max_steps]
}

test "a cost that equals the total isn't below it" {
  prices = round_up([each(1000.5, -1000.5, 0.0), each(0.0, 1e9)])
  total = prices.by_flight[0]
  cost = costs.round_down(F64(total).ldexp(prices.scale - 1074))
  expect not prices.is_below(cost, total)
  expect prices.is_below(cost, total + 1)
}

test "minus infinity is below any total" {
  expect round_up([each(1.0, 1e300)]).is_below(costs.round_down(-1e9), Int.min_value())
}

test "a pair of costs compares as each one does" (bits: u32, first: i32, second: i32) {
  prices = round_up([each(1.0, 1e9)])
  pair = F16Pair.from_bits(bits)
  expect prices.are_below(pair, first, second)
    == (prices.is_below(pair.first(), first), prices.is_below(pair.second(), second))
}
