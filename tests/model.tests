// Compares a pool with a model that is written from SPEC.md and NOTES.md, and uses nothing of the
// package's.
//
// The model counts money in about 2^-88ths of the cost unit, so its sums are exact, and are finer
// than the pool's rounding.
import half { F16 }
import pairings { Pool }

const flight_count = 4

type Flight = Int where 0 <= it < flight_count

// An amount is a number of quarter units, moved by a hair. So sums often tie with a cost, or only
// just miss it. The quarters are scaled up by as much as 2^15, to reach beyond the largest half.
type Amount { quarters: Int where -12 <= it <= 12, hairs: Int where -1 <= it <= 1 }
type Magnitude = Int where 0 <= it <= 15

// A solver's dearest cost, which it divides by 60,000 for its unit.
type Dearest = Int where 60_000 <= it <= 60_000_000_000_000

type Step =
  | add(Amount, List<Flight>)
  | screen([Amount; flight_count])
  | remove_ids(List<u8>)
  | remove_by_flights(Flight, Flight)
  | purge([Amount; flight_count], Amount)

data Pairing { cost: F64, flights: List<u32> }

fn Amount.to_float(self, magnitude: Magnitude, unit: F64) -> F64 {
  (F64(@quarters << magnitude) / 4.0 + F64(@hairs).ldexp(-35)) * unit
}

// A pairing's id is its place in the list, which is none once it has been removed.
data Model { unit: F64 = 1.0, by_id: List<Pairing?> = [], largest_gap: F64 = 0.0 }

fn Model.exact(self, money: F64) -> i128 {
  if money == 0.0 { return 0 }
  (fraction, exponent) = money.frexp()
  significand = fraction.ldexp(53).to_int() else panic("an F64 has 53 bits")
  i128(significand) << (exponent - @unit.frexp().1 + 36)
}

fn Model.step(self) -> i128 { @exact(@unit) >> 24 }

// What a finite number of units is worth, if it is a multiple of 2^-24.
fn Model.worth(self, units: F64) -> i128 {
  @step() * (units.ldexp(24).to_int() else panic("halves are below 2^16"))
}

// Returns the number of units that a cost is stored as.
fn Model.half_below(self, cost: F64) -> F64 {
  nearest = F16.from_f64(min(cost / @unit, 65_504.0))
  units = F64(nearest.to_f32())
  if not units.is_finite() or @worth(units) <= @exact(cost) { return units }
  F64(F16.from_bits(if cost < 0.0 { nearest.bits() + 1 } else { nearest.bits() - 1 }).to_f32())
}

// A screen rounds each dual up to a multiple of 2^-24 units, and a purge does that to its margin
// too.
fn Model.rounded_up(self, money: F64) -> i128 { -(-@exact(money)).floor_div(@step()) * @step() }

fn Model.true_reduced_cost(self, pairing: Pairing, duals: [F64]) -> i128 {
  @exact(pairing.cost) - pairing.flights.sum(flight => @exact(duals[flight]))
}

// Returns none for a cost that is stored as minus infinity.
fn Model.rounded_reduced_cost(self, pairing: Pairing, duals: [F64]) -> i128? {
  stored = @half_below(pairing.cost)
  if not stored.is_finite() { return none }
  @worth(stored) - pairing.flights.sum(flight => @rounded_up(duals[flight]))
}

fn Model.add(edit self, take pairing: Pairing) -> Int {
  @largest_gap = max(@largest_gap, pairing.cost - @half_below(pairing.cost) * @unit)
  @by_id.push(pairing)
  @by_id.size - 1
}

fn Model.remove(edit self, is_removed: fn(Int, Pairing) -> Bool) -> List<Int> {
  var ids = List<Int>()
  for id, entry in @by_id {
    if entry is some(pairing) and is_removed(id, pairing) { ids.push(id) }
  }

  for id in ids { @by_id[id] = none }
  if @by_id.all(entry => entry is none) { @largest_gap = 0.0 }
  ids
}

fn check_screen(pool: Pool, model: Model, duals: [F64]) {
  screening = pool.screen(duals)
  returned = Set.of(screening.ids)
  var plain_ids = List<Int>(), size = 0, bytes = 0
  for id, entry in model.by_id {
    pairing = entry else {
      expect pool.stored_cost(id) is none and pool.flights(id) is none
      continue
    }

    if model.true_reduced_cost(pairing, duals) < 0 { expect returned.has(id) }
    if (model.rounded_reduced_cost(pairing, duals) else -1) < 0 { plain_ids.push(id) }

    stored = model.half_below(pairing.cost) * model.unit
    expect stored <= pairing.cost
    (size, bytes) = (size + 1, bytes + 4 + 2 * pairing.flights.size)
    expect pool.stored_cost(id) == stored and pool.flights(id) == pairing.flights
  }

  expect screening.ids == plain_ids
  expect screening.largest_gap == model.largest_gap
  expect screening.storage_bytes == bytes
  expect model.exact(screening.step()) == model.step()
  expect pool.size == size and pool.next_id() == model.by_id.size
}

fn check_remove_ids(edit pool: Pool, edit model: Model, ids: [Int]) {
  if ids.any(id => id >= model.by_id.size) {
    expect pool.remove_ids(ids) fails :unknown_id(_)
  } else {
    expect pool.remove_ids(ids) == model.remove((id, _) => ids.has(id))
  }
}

fn check_remove_by_flights(edit pool: Pool, edit model: Model, flights: [u32]) {
  expect pool.remove_by_flights(flights)
    == model.remove((_, pairing) => pairing.flights.any(f => flights.has(f)))
}

fn check_purge(edit pool: Pool, edit model: Model, duals: [F64], margin: F64) {
  removed = pool.purge(duals, margin)
  for id in removed {
    expect model.by_id[id] is some(pairing)
      and model.true_reduced_cost(pairing, duals) > model.exact(margin)
  }

  rules = Model { unit: model.unit }
  expect removed == model.remove((_, pairing) => {
    rules.rounded_reduced_cost(pairing, duals) is some(reduced)
      and reduced > rules.rounded_up(margin)
  })
}

fn check_steps(take empty: Pool, unit: F64, steps: [Step], magnitude: Magnitude) {
  var pool = empty, model = Model { unit }
  for step in steps {
    match step {
      :add(cost, flights) => {
        pairing = Pairing {
          cost: cost.to_float(magnitude, unit),
          flights: flights.first_items(20).map(f => u32(f)),
        }

        expect pool.add(pairing.cost, pairing.flights) == model.add(pairing)
      }
      :screen(duals) => check_screen(pool, model, duals.map(dual => dual.to_float(magnitude, unit)))
      :remove_ids(ids) => check_remove_ids(
        edit pool,
        edit model,
        ids.first_items(3).map(id => Int(id) % (model.by_id.size + 1)),
      )
      :remove_by_flights(first, second) =>
        check_remove_by_flights(edit pool, edit model, [u32(first), u32(second)])
      :purge(duals, margin) => check_purge(
        edit pool,
        edit model,
        duals.map(dual => dual.to_float(magnitude, unit)),
        margin.to_float(magnitude, unit).abs(),
      )
    }
  }

  check_screen(pool, model, [1.0, -0.5, 2.25, 0.0].map(dual => dual * unit))
  expect pool.cost_unit() == unit
}

test "a pool agrees with the model" (steps: List<Step>, magnitude: Magnitude) {
  check_steps(Pool.new(flight_count), 1.0, steps, magnitude)
}

test "a pool with a round unit agrees with the model" (steps: List<Step>, magnitude: Magnitude) {
  unit = each(2.5, 100.0, 1e9)
  check_steps(Pool.with_cost_unit(flight_count, unit), unit, steps, magnitude)
}

// Such a unit seldom divides an amount exactly, so a quotient of floats would round either way.
test "a pool with any unit agrees with the model" (
  steps: List<Step>,
  magnitude: Magnitude,
  dearest: Dearest,
) {
  unit = F64(dearest) / 60_000.0
  check_steps(Pool.with_cost_unit(flight_count, unit), unit, steps, magnitude)
}

// Removals keep a pool small, so this lets it grow.
test "a pool that has no removal agrees with the model" (steps: List<Step>, magnitude: Magnitude) {
  kept = steps.filter(step => step is :add(_, _) | :screen(_))
  check_steps(Pool.new(flight_count), 1.0, kept, magnitude)
}

fn fill(edit pool: Pool, edit model: Model, next_id: Int) {
  for id in model.by_id.size..next_id {
    flights = List.filled_by(id % 12, k => u32((id / 12 + k * k) % flight_count))
    pairing = Pairing { cost: (F64(id * 37 % 5000) - 300.7) * model.unit, flights }
    expect pool.add(pairing.cost, flights) == model.add(pairing)
  }
}

// The pool sorts each 65,536 pairings into a segment, and only sifts those.
test "a pool agrees with the model before, at and after the end of a segment" {
  set_time_limit(120s)
  var pool = Pool.new(flight_count), model = Model {}
  for size in [3001, 65_535, 65_536, 2 * 65_536 + 3001] {
    fill(edit pool, edit model, size)
    check_screen(pool, model, [410.3, -55.5, 902.25, 0.1])
  }

  check_screen(pool, model, [410.0, -1e5, 902.25, 0.0])
}

test "a pool agrees with the model as pairings leave its segments" {
  set_time_limit(120s)
  var pool = Pool.new(flight_count), model = Model {}
  duals = [410.3, -55.5, 902.25, 0.1]
  fill(edit pool, edit model, 90_000)
  check_remove_ids(edit pool, edit model, [65_536, 0, 65_535, 89_999, 1, 0])
  check_screen(pool, model, duals)
  check_purge(edit pool, edit model, duals, 2500.0)
  fill(edit pool, edit model, 100_000)
  check_remove_ids(edit pool, edit model, [90_000, 89_998, 2, 1])
  check_screen(pool, model, duals)
  check_remove_by_flights(edit pool, edit model, [2])
  check_screen(pool, model, duals)
}

test "a pool with a unit agrees with the model in a sifted segment" {
  set_time_limit(120s)
  unit = 431_000.0 / 60_000.0
  var pool = Pool.with_cost_unit(flight_count, unit), model = Model { unit }
  duals = [410.3, -55.5, 902.25, 0.1].map(dual => dual * unit)
  fill(edit pool, edit model, 70_000)
  check_screen(pool, model, duals)
  check_purge(edit pool, edit model, duals, 2500.0 * unit)
  check_screen(pool, model, duals)
}
