// What a purge does with one pairing.
part of pairings

spec fn is_judged(pairing: Pairing, duals: [F64], round: Prices, margin: F64, unit: Unit) -> Bool {
  if is_purged(pairing, round, margin, unit) {
    is_above_margin(pairing, duals, margin)
  } else {
    not is_beyond_rounding(pairing, duals, margin, unit)
  }
}

proof fn purge_judges(pairing: Pairing, duals: [F64], margin: F64, unit: Unit) {
  spec round = prices.round_up(duals, unit)

  require exact.is_at_most(pairing.stored, exact.value(pairing.cost), unit.finest_step())

  claim is_judged(pairing, duals, round, margin, unit)

  price_covers_duals(pairing.flights, duals, round, unit)
  price_is_within_rounding(pairing.flights, duals, round, unit)
}

// Stopping the margin at max_margin changes no verdict.
proof fn margin_is_wide_enough(
  pairing: Pairing,
  round: Prices,
  margin: F64,
  counted: steps.Margin,
  unit: Unit,
) {
  spec step = steps.worth(round.scale, unit)
  spec price = prices.price_of(round.by_flight, pairing.flights)

  require pairing.flights.size <= 65_535
  require exact.value(margin) <= counted * step or counted == steps.max_margin
  require (counted - 1) * step < exact.value(margin)

  claim is_purged(pairing, round, margin, unit)
    == exact.is_above(pairing.stored, (price + counted) * (1 << round.scale), exact.smallest_half())

  steps.unit_cancels(pairing.stored, price + exact.value(margin).ceil_div(step), round.scale, unit)
  if counted == steps.max_margin {
    no_cost_is_above(pairing.stored, price + counted, round.scale)
  }
}

proof fn no_cost_is_above(cost: F16, count: Int, scale: steps.Scale) {
  require count >= steps.max_steps

  claim not exact.is_above(cost, count * (1 << scale), exact.smallest_half())

  shift_of_sum(scale - steps.finest_scale, steps.finest_scale)
}
