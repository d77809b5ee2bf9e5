// A plain copy of a pool, for the scripts beside it. Its loops take one pairing at a time, and add
// duals as floats, so give it duals whose sums are exact.
import pairings { Flight, Id, Pool }
import ./checks { check }

pub data Pairing { stored: F64, flights: List<Flight> }

pub fn Pairing.reduced_cost(self, duals: [F64]) -> F64 {
  @stored - @flights.sum(flight => duals[flight])
}

pub data PlainPool { by_id: List<Pairing?> = [] }

// The copy gets the cost that the pool stored.
pub fn add_to_both(edit pool: Pool, edit plain: PlainPool, cost: F64, take flights: List<Flight>) {
  stored = pool.stored_cost(pool.add(cost, flights)) else panic("the pairing was just added")
  plain.by_id.push(Pairing { stored, flights })
}

pub fn PlainPool.screen(self, duals: [F64]) -> List<Id> {
  @find((_, pairing) => pairing.reduced_cost(duals) < 0.0)
}

pub fn PlainPool.remove(edit self, is_removed: fn(Id, Pairing) -> Bool) -> List<Id> {
  ids = @find(is_removed)
  for id in ids { @by_id[id] = none }
  ids
}

fn PlainPool.find(self, is_wanted: fn(Id, Pairing) -> Bool) -> List<Id> {
  var ids = List<Id>()
  for id, entry in @by_id {
    if entry is some(pairing) and is_wanted(id, pairing) { ids.push(id) }
  }

  ids
}

pub fn check_read_back(pool: Pool, plain: PlainPool) {
  for id, entry in plain.by_id {
    check(
      pool.flights(id) == entry?.flights and pool.stored_cost(id) == entry?.stored,
      "pairing {id} reads back wrongly",
    )
  }
}
