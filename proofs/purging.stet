// What a purge does with one pairing.
part of pairings

spec fn is_judged(pairing: Pairing, duals: [F64], round: Prices, margin: F64) -> Bool {
  if is_purged(pairing, round, margin) {
    is_above_margin(pairing, duals, margin)
  } else {
    not is_beyond_rounding(pairing, duals, margin)
  }
}

proof fn purge_judges(pairing: Pairing, duals: [F64], margin: F64) {
  spec round = prices.round_up(duals)

  require exact.is_at_most(pairing.stored, exact.value(pairing.cost))

  claim is_judged(pairing, duals, round, margin)

  spec step = 1 << round.scale
  spec price = prices.price_of(round.by_flight, pairing.flights)
  price_covers_duals(pairing.flights, duals, round)
  price_is_within_rounding(pairing.flights, duals, round)
  margin_adds(price, exact.value(margin), step)
}

proof fn margin_adds(price: Int, margin: Int, step: Int) {
  require step > 0

  claim price * step + margin
    <= (price + margin.ceil_div(step)) * step
    < price * step + margin + step
}

// Stopping the margin at max_margin changes no verdict.
proof fn margin_is_wide_enough(
  pairing: Pairing,
  round: Prices,
  margin: F64,
  counted: ticks.Margin,
) {
  spec step = 1 << round.scale
  spec price = prices.price_of(round.by_flight, pairing.flights)

  require pairing.flights.size <= 65_535
  require exact.value(margin) <= counted * step or counted == ticks.max_margin
  require (counted - 1) * step < exact.value(margin)

  claim is_purged(pairing, round, margin)
    == exact.is_above(pairing.stored, (price + counted) * step)

  spec steps = exact.value(margin).ceil_div(step)
  counts_steps(exact.value(margin), step, counted)
  if counted == ticks.max_margin {
    sum_bounds(
      pairing.flights,
      flight => round.by_flight.get(flight) else 0,
      -ticks.max_ticks,
      ticks.max_ticks,
    )
    no_cost_is_above(pairing.stored, price + counted, round.scale)
    no_cost_is_above(pairing.stored, price + steps, round.scale)
  }
}

proof fn counts_steps(margin: Int, step: Int, counted: Int) {
  require step > 0 and (counted - 1) * step < margin

  claim counted <= margin.ceil_div(step)
  claim if margin <= counted * step { counted == margin.ceil_div(step) }
}

proof fn no_cost_is_above(cost: F16, steps: Int, scale: ticks.Scale) {
  require steps >= ticks.max_ticks

  claim not exact.is_above(cost, steps * (1 << scale))

  prove exact.half_units(cost) <= ticks.max_ticks

  shift_of_sum(scale - ticks.finest_scale, ticks.finest_scale)
  prove exact.smallest_half() <= 1 << scale
  mul_monotonic(ticks.max_ticks, steps, 1 << scale)
}
