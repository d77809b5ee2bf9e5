// Compares a pool with a model that is written from SPEC.md, and uses nothing of the package's.
//
// The model counts in 2^-40ths, so its sums are exact, and are finer than the pool's rounding.
import half { F16 }
import pairings { Pool }

const flight_count = 4

type Flight = Int where 0 <= it < flight_count

// An amount is a number of quarters, moved by a hair. So sums often tie with a cost, or only just
// miss it. The quarters are scaled up by as much as 2^15, to reach beyond the largest half.
type Amount { quarters: Int where -12 <= it <= 12, hairs: Int where -1 <= it <= 1 }
type Magnitude = Int where 0 <= it <= 15
type Step = add(Amount, List<Flight>) | screen([Amount; flight_count])

data Pairing { cost: F64, flights: List<u32> }

fn Amount.to_float(self, magnitude: Magnitude) -> F64 {
  F64(@quarters << magnitude) / 4.0 + F64(@hairs).ldexp(-35)
}

fn units(x: F64) -> Int { x.ldexp(40).to_int() else panic("amounts are below 2^17") }

fn half_below(cost: F64) -> F64 {
  nearest = F16.from_f64(min(cost, 65_504.0))
  if F64(nearest.to_f32()) <= cost { return F64(nearest.to_f32()) }
  F64(F16.from_bits(if cost < 0.0 { nearest.bits() + 1 } else { nearest.bits() - 1 }).to_f32())
}

fn check_screen(pool: Pool, model: [Pairing], duals: [F64]) {
  screening = pool.screen(duals)
  returned = Set.of(screening.ids)
  var plain_ids = List<Int>(), largest_gap = 0.0
  for id, pairing in model {
    true_total = pairing.flights.sum(flight => units(duals[flight]))
    if units(pairing.cost) < true_total { expect returned.has(id) }

    // A screen rounds each dual up to a multiple of 2^-24.
    stored = half_below(pairing.cost)
    total = pairing.flights.sum(flight => units(duals[flight].ldexp(24).ceil().ldexp(-24)))
    if not stored.is_finite() or units(stored) < total { plain_ids.push(id) }

    largest_gap = max(largest_gap, pairing.cost - stored)
    expect pool.stored_cost(id) == stored and pool.flights(id) == pairing.flights
  }

  expect screening.ids == plain_ids
  expect screening.largest_gap == largest_gap
  expect screening.storage_bytes == model.sum(pairing => 4 + 2 * pairing.flights.size)
}

test "a pool agrees with the model" (steps: List<Step>, magnitude: Magnitude) {
  var pool = Pool.new(flight_count), model = List<Pairing>()
  for step in steps {
    match step {
      :add(cost, flights) => {
        pairing = Pairing {
          cost: cost.to_float(magnitude),
          flights: flights.first_items(20).map(f => u32(f)),
        }

        expect pool.add(pairing.cost, pairing.flights) == model.size
        model.push(pairing)
      }
      :screen(duals) => check_screen(pool, model, duals.map(dual => dual.to_float(magnitude)))
    }
  }
}

// The pool sorts each 65,536 pairings into a segment, and only sifts those.
test "a pool agrees with the model before, at and after the end of a segment" {
  set_time_limit(120s)
  var pool = Pool.new(flight_count), model = List<Pairing>()
  for size in [3001, 65_535, 65_536, 2 * 65_536 + 3001] {
    for id in model.size..size {
      flights = List.filled_by(id % 12, k => u32((id / 12 + k * k) % flight_count))
      model.push(Pairing { cost: F64(id * 37 % 5000) - 300.7, flights })
      _ = pool.add(model[id].cost, flights)
    }

    check_screen(pool, model, [410.3, -55.5, 902.25, 0.1])
  }

  check_screen(pool, model, [410.0, -1e5, 902.25, 0.0])
}
