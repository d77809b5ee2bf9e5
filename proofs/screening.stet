// The lemmas that carry facts about one dual, and about one block, over to a whole screen.
part of pairings

proof fn negative_is_kept(pairing: Pairing, duals: [F64], round: Prices) {
  require exact.is_at_most(pairing.stored, exact.value(pairing.cost))
  require round.by_flight.size == duals.size
  require every flight, dual in duals {
    exact.value(dual) <= round.by_flight[flight] * (1 << round.scale)
  }

  claim if is_negative(pairing, duals) { is_kept(pairing, round) }

  prove every n in 0..=pairing.flights.size {
    exact.total(duals, pairing.flights[..n])
      <= prices.price_of(round.by_flight, pairing.flights[..n]) * (1 << round.scale)
  }
}

proof fn kept_is_near(pairing: Pairing, duals: [F64], round: Prices) {
  require round.by_flight.size == duals.size and round.scale == ticks.finest_scale
  require every flight, dual in duals {
    round.by_flight[flight] * exact.smallest_half() <= exact.value(dual) + exact.smallest_half()
  }

  claim if is_kept(pairing, round) { is_nearly_negative(pairing, duals) }

  prove every n in 0..=pairing.flights.size {
    prices.price_of(round.by_flight, pairing.flights[..n]) * exact.smallest_half()
      <= exact.total(duals, pairing.flights[..n]) + n * exact.smallest_half()
  }

  spec price = prices.price_of(round.by_flight, pairing.flights)
  prove price * exact.smallest_half()
    <= exact.total(duals, pairing.flights) + pairing.flights.size * exact.smallest_half()
}

proof fn block_agrees(block: Block, added: [Pairing], round: Prices) {
  require holds(block, added)

  claim range_list(block.first_id, end_id(block))
      .filter(id => screens.is_kept(block, round, id - block.first_id))
    == range_list(block.first_id, end_id(block)).filter(id => is_kept(added[id], round))

  prove every id in block.first_id..end_id(block) {
    screens.is_kept(block, round, id - block.first_id) == is_kept(added[id], round)
  }
}

proof fn pieces_join(run: [Block], found: [List<Int>], added: [Pairing], round: Prices, last: Int) {
  require are_consecutive(run, added.size) and found.size == run.size and 0 <= last < run.size
  require every block in run { end_id(block) <= added.size }
  require every k, block in run {
    found[k] == range_list(block.first_id, end_id(block)).filter(id => is_kept(added[id], round))
  }

  claim found[..last + 1].flat_map(ids => ids) == plain_ids(added, round, end_id(run[last]))
  decreases last

  spec start = run[last].first_id
  if last > 0 { pieces_join(run, found, added, round, last - 1) }
  prove range_list(0, end_id(run[last]))
    == range_list(0, start) + range_list(start, end_id(run[last]))
}
