// Why the ledger's counts are those of the pairings that a pool holds.
part of pairings

proof fn held_add_up(pool: Pool, end: Int) {
  require 0 <= end <= pool.added.size

  spec held = range_list(0, end).filter(id => pool.holds(id))

  claim held.size == ledgers.count_of(pool.ledger.by_id[..end])
  claim held.sum(id => pool.added[id].flights.size) == ledgers.flights_of(pool.ledger.by_id[..end])

  decreases end

  if end > 0 { held_add_up(pool, end - 1) }
}
