// What a purge does with one pairing.
part of pairings

spec fn is_judged(pairing: Pairing, duals: [F64], round: Prices, margin: F64) -> Bool {
  if is_purged(pairing, round, margin) {
    is_above_margin(pairing, duals, margin)
  } else {
    not is_beyond_rounding(pairing, duals, margin)
  }
}

proof fn purge_judges(pairing: Pairing, duals: [F64], margin: F64) {
  spec round = prices.round_up(duals)

  require exact.is_at_most(pairing.stored, exact.value(pairing.cost))

  claim is_judged(pairing, duals, round, margin)

  price_covers_duals(pairing.flights, duals, round)
  price_is_within_rounding(pairing.flights, duals, round)
}

// Stopping the margin at max_margin changes no verdict.
proof fn margin_is_wide_enough(
  pairing: Pairing,
  round: Prices,
  margin: F64,
  counted: ticks.Margin,
) {
  spec step = 1 << round.scale
  spec price = prices.price_of(round.by_flight, pairing.flights)

  require pairing.flights.size <= 65_535
  require exact.value(margin) <= counted * step or counted == ticks.max_margin
  require (counted - 1) * step < exact.value(margin)

  claim is_purged(pairing, round, margin)
    == exact.is_above(pairing.stored, (price + counted) * step)

  if counted == ticks.max_margin {
    no_cost_is_above(pairing.stored, price + counted, round.scale)
  }
}

proof fn no_cost_is_above(cost: F16, steps: Int, scale: ticks.Scale) {
  require steps >= ticks.max_ticks

  claim not exact.is_above(cost, steps * (1 << scale))

  shift_of_sum(scale - ticks.finest_scale, ticks.finest_scale)
}
