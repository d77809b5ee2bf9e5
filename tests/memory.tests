// The memory that a pool holds, beside the storage that it reports.
import sim
import ../pairings { Pool, with_small_segments }

// A copy takes as much memory as the pool's lists hold.
fn bytes_held(pool: Pool) -> Int {
  sim.bytes_allocated(() => {
    twin = copy pool
    expect twin.size == pool.size
  })
}

test "a pool that is filled roughly in order of length stays near the storage that it reports" {
  var pool = with_small_segments(Pool.new(1), bits: 10)
  for usual in 20..30 {
    for id in 0..1024 {
      _ = pool.add(1.0, List.filled(if id < 10 { 20 + id } else { usual }, u32(0)))
    }
  }

  expect pool.storage_bytes() <= bytes_held(pool) <= pool.storage_bytes() * 11 / 10
}

test "a unit changes neither the reported storage nor the memory" {
  var plain = with_small_segments(Pool.new(9), bits: 9)
  var in_cents = with_small_segments(Pool.with_cost_unit(9, 100.0), bits: 9)
  for id in 0..3000 {
    flights = List.filled_by(id % 9, flight => u32(flight))
    expect plain.add(F64(id), flights) == in_cents.add(100.0 * F64(id), flights)
  }

  expect in_cents.storage_bytes() == plain.storage_bytes()

  // A test's first measurement is 16 bytes higher than its later ones, even of the same pool.
  _ = bytes_held(plain)
  expect bytes_held(in_cents) == bytes_held(plain)
}

// Pairings that are added one after another. The first few have the lengths of the earlier bursts.
data Burst { length: Int where 0 <= it <= 100, hundreds: Int where 0 <= it <= 12 }
type Bursts = List<Burst> where it.size <= 6

test "a pool holds little more than it reports, in whatever order it is filled" (
  bursts: Bursts,
  is_wide: Bool,
) {
  flight_count: u32 = if is_wide { 70_000 } else { 1 }
  var pool = with_small_segments(Pool.new(flight_count), bits: 9)
  for done, burst in bursts {
    for i in 0..100 * burst.hundreds {
      _ = pool.add(1.0, List.filled(bursts[min(i, done)].length, u32(0)))
    }

    // A buffer may be an eighth too long. The index takes up to four bytes for each pairing, and
    // each length takes a little more.
    reported = pool.storage_bytes()
    expect reported <= bytes_held(pool) <= reported * 9 / 8 + 4 * pool.size + 1000 * (done + 1)
  }
}

test "a short buffer is no more than an eighth too long, though it has room for a quarter" {
  var pool = Pool.new(70_000)
  for _ in 0..100 { _ = pool.add(1.0, List.filled(52, u32(0))) }
  expect bytes_held(pool) <= pool.storage_bytes() * 9 / 8 + 4 * pool.size + 1000
}

// A copy has no spare room, so this counts all that the pool asks for. A list that grows counts
// once, at its last size, and no segment fills, so nothing else is freed.
test "a pool never makes room for much more than it reports" (bursts: Bursts, is_wide: Bool) {
  var pool = Pool.new(if is_wide { 70_000 } else { 1 }), asked = 0, longest = 0
  for done, burst in bursts {
    flights = List.filled(burst.length, u32(0))
    longest = max(longest, burst.length)
    for _ in 0..100 * burst.hundreds {
      asked += sim.bytes_allocated(() => { _ = pool.add(1.0, flights) })
      expect asked <= pool.storage_bytes() * 5 / 4 + 3 * pool.size + 250 * (done + 2) + 6 * longest
    }
  }
}

// Which pairings a round of removals takes: one in `period`, or else all the others.
data Cull { period: Int where 1 <= it <= 300, is_most: Bool, is_by_length: Bool }
type Rounds = List<(Burst, Cull)> where it.size <= 5

test "a pool that has had removals holds at most about twice what it reports" (
  rounds: Rounds,
  is_wide: Bool,
) {
  flight_count: u32 = if is_wide { 70_000 } else { 1 }
  var pool = with_small_segments(Pool.new(flight_count), bits: 9)
  for done, (burst, cull) in rounds {
    for _ in 0..100 * burst.hundreds { _ = pool.add(1.0, List.filled(burst.length, u32(0))) }

    ids = List.filled_by(pool.next_id(), id => id)
    _ = pool.remove_ids(ids.filter(id => {
      key = if cull.is_by_length { (pool.flights(id) else []).size } else { id }
      (key % cull.period == 0) != cull.is_most
    }))

    // The batch takes four more bytes for each of its pairings, and each length a little more.
    allowance = pool.next_id() / 8 + 4 * 512 + 1000 * (done + 1)
    expect bytes_held(pool) <= 2 * pool.storage_bytes() + allowance
  }
}

test "pairings with no flights stay within that too, as they leave a few at a time" {
  var pool = with_small_segments(Pool.new(1), bits: 10)
  for _ in 0..20_000 { _ = pool.add(1.0, []) }
  for first in 0..100 {
    expect pool.remove_ids(List.filled_by(200, i => first + 100 * i)).size == 200
    expect bytes_held(pool) <= 2 * pool.storage_bytes() + pool.next_id() / 8 + 5 * 1024
  }

  expect bytes_held(pool) == 0
}
