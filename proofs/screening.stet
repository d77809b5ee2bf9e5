// The lemmas that carry facts about one dual over to a whole pairing.
part of pairings

proof fn negative_is_kept(pairing: Pairing, duals: [F64], round: Prices) {
  require exact.is_at_most(pairing.stored, exact.value(pairing.cost))
  require round.by_flight.size == duals.size
  require every flight, dual in duals {
    exact.value(dual) <= round.by_flight[flight] * (1 << round.scale)
  }

  claim if is_negative(pairing, duals) { is_kept(pairing, round) }

  prove every n in 0..=pairing.flights.size {
    exact.total(duals, pairing.flights[..n])
      <= prices.price_of(round.by_flight, pairing.flights[..n]) * (1 << round.scale)
  }
}

proof fn kept_is_near(pairing: Pairing, duals: [F64], round: Prices) {
  require round.by_flight.size == duals.size and round.scale == ticks.finest_scale
  require every flight, dual in duals {
    round.by_flight[flight] * exact.smallest_half() <= exact.value(dual) + exact.smallest_half()
  }

  claim if is_kept(pairing, round) { is_nearly_negative(pairing, duals) }

  prove every n in 0..=pairing.flights.size {
    prices.price_of(round.by_flight, pairing.flights[..n]) * exact.smallest_half()
      <= exact.total(duals, pairing.flights[..n]) + n * exact.smallest_half()
  }

  spec price = prices.price_of(round.by_flight, pairing.flights)
  prove price * exact.smallest_half()
    <= exact.total(duals, pairing.flights) + pairing.flights.size * exact.smallest_half()
}
