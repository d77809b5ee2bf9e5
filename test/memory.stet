// Thins out pools of millions on real threads, and compares the process's resident memory with what
// they report.
import arrays
import pairings { Flight, Pool }
import ./checks { check }
import ./resident { megabyte }

const flight_count = 20_000

fn main() {
  keep_one_in_a_hundred()
  for length in [0, 8] { shrink_by_purges(length) }
}

// A half holds each of these exactly.
fn cost_of(id: Int) -> F64 { F64(id % 2000) }

fn flights_of(id: Int) -> [Flight; 8] {
  arrays.map([1, 2, 3, 5, 7, 11, 13, 17], k => u32((id / k + k) % flight_count))
}

fn keep_one_in_a_hundred() {
  var pool = Pool.new(flight_count)
  for _ in 0..100 {
    ids = List.filled_by(200_000, i => pool.next_id() + i)
    for id in ids { _ = pool.add(cost_of(id), flights_of(id)) }
    unwanted = ids.filter(id => id % 100 != 0)
    check(pool.remove_ids(unwanted) == unwanted, "other ids were removed")
  }

  check(pool.size == 200_000 and pool.next_id() == 20_000_000, "the counts are wrong")
  check(pool.storage_bytes() == 4 * megabyte, "the reported storage is wrong")
  resident.check_below(20 * megabyte, "one pairing in a hundred")
  for id in 0..pool.next_id() by 100 {
    check(
      pool.stored_cost(id) == cost_of(id) and pool.flights(id) == copy flights_of(id)[..],
      "a pairing has changed",
    )
    check(pool.stored_cost(id + 1) is none, "a pairing has come back")
  }
}

// The first purge takes just too little to compact the storage, and the last leaves one in 2,000.
fn shrink_by_purges(length: Size) {
  var pool = Pool.new(flight_count)
  for id in 0..6_000_000 { _ = pool.add(cost_of(id), flights_of(id)[..length]) }
  for margin in [1779, 999, 0] {
    _ = pool.purge(List.filled(flight_count, 0.0), F64(margin))
    limit = 2 * pool.storage_bytes() + 8 * megabyte + pool.next_id() / 8
    resident.check_below(limit, "a margin of {margin}")
    check(pool.size == 3000 * (margin + 1), "a purge left the wrong number")
  }
}
