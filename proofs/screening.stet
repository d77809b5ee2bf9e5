// What the plain loop does with one pairing. With `Pool.screen`'s claim that it returns that loop's
// ids, these give its other claims on them.
part of pairings

spec fn is_screened(pairing: Pairing, duals: [F64], round: Prices, unit: Unit) -> Bool {
  if is_kept(pairing, round) {
    is_within_rounding(pairing, duals, unit)
  } else {
    not is_negative(pairing, duals)
  }
}

proof fn plain_loop_screens(pairing: Pairing, duals: [F64], unit: Unit) {
  spec round = prices.round_up(duals, unit)

  require exact.is_at_most(pairing.stored, exact.value(pairing.cost), unit.finest_step())

  claim is_screened(pairing, duals, round, unit)

  negative_is_kept(pairing, duals, round, unit)
  kept_is_within_rounding(pairing, duals, round, unit)
}

// The plain loop compares in units, and this says the same in money.
proof fn kept_is_below_price(pairing: Pairing, round: Prices, unit: Unit) {
  spec price = prices.price_of(round.by_flight, pairing.flights)

  claim is_kept(pairing, round)
    == exact.is_below(pairing.stored, price * steps.worth(round.scale, unit), unit.finest_step())

  steps.unit_cancels(pairing.stored, price, round.scale, unit)
}

proof fn negative_is_kept(pairing: Pairing, duals: [F64], round: Prices, unit: Unit) {
  require exact.is_at_most(pairing.stored, exact.value(pairing.cost), unit.finest_step())
  require round.by_flight.size == duals.size
  require every flight, dual in duals {
    exact.value(dual) <= round.by_flight[flight] * steps.worth(round.scale, unit)
  }

  claim if is_negative(pairing, duals) { is_kept(pairing, round) }

  price_covers_duals(pairing.flights, duals, round, unit)
  kept_is_below_price(pairing, round, unit)
}

proof fn price_covers_duals(flights: [Flight], duals: [F64], round: Prices, unit: Unit) {
  require round.by_flight.size == duals.size
  require every flight, dual in duals {
    exact.value(dual) <= round.by_flight[flight] * steps.worth(round.scale, unit)
  }

  claim exact.total(duals, flights)
    <= prices.price_of(round.by_flight, flights) * steps.worth(round.scale, unit)
}

proof fn kept_is_within_rounding(pairing: Pairing, duals: [F64], round: Prices, unit: Unit) {
  require round.by_flight.size == duals.size
  require every flight, dual in duals {
    round.by_flight[flight] * steps.worth(round.scale, unit)
      <= prices.most_counted(dual, prices.highest(duals), unit.finest_step())
  }

  claim if is_kept(pairing, round) { is_within_rounding(pairing, duals, unit) }

  price_is_within_rounding(pairing.flights, duals, round, unit)
  kept_is_below_price(pairing, round, unit)
}

proof fn price_is_within_rounding(flights: [Flight], duals: [F64], round: Prices, unit: Unit) {
  require round.by_flight.size == duals.size
  require every flight, dual in duals {
    round.by_flight[flight] * steps.worth(round.scale, unit)
      <= prices.most_counted(dual, prices.highest(duals), unit.finest_step())
  }

  claim prices.price_of(round.by_flight, flights) * steps.worth(round.scale, unit)
    <= most_counted(flights, duals, unit)

  prove every n in 0..=flights.size {
    prices.price_of(round.by_flight, flights[..n]) * steps.worth(round.scale, unit)
      <= most_counted(flights[..n], duals, unit)
  }
}

proof fn ids_are_plain(pool: Pool, ids: [Int], round: Prices) {
  require ids.strictly_sorted((a, b) => a < b)
  require every id: Id {
    ids.has(id) == (pool.ledger.item(id) is some(item) and item.is_kept(round))
  }

  claim ids == pool.plain_ids(round)

  spec (added, plain) = (pool.added, pool.plain_ids(round))
  prove every id in ids { plain.has(id) } by {
    prove 0 <= id < added.size and is_kept(added[id], round) and range_list(0, added.size)[id] == id
  }

  prove every id in plain { ids.has(id) }
  same_members_sorted(ids, plain, (a, b) => a < b)
}
