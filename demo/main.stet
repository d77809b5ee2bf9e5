// Prices a small pool in two rounds, as a column generation solver would, and then purges it.
import pairings { Flight, Pool }

const flight_names: List<Text> = ["BOS-ORD", "ORD-BOS", "ORD-DEN", "DEN-BOS"]

// The pool only keeps rounded costs, so a solver keeps the true ones, or works them out again.
const true_costs: List<F64> = [2051.5, 4310.0, 70_000.0]
const routes: List<List<Flight>> = [[0, 1], [0, 2, 3], [0, 1, 0, 2, 3]]

fn price(pool: Pool, duals: [F64]) {
  screening = pool.screen(duals)
  Console.print("Duals {duals} leave {screening.ids.size} of {pool.size} pairings:")
  for id in screening.ids {
    flights = pool.flights(id) else panic("a screen only returns the pool's ids")
    reduced_cost = true_costs[id] - flights.sum(flight => duals[flight])
    route = flights.map(flight => flight_names[flight]).join(" ")
    Console.print("  #{id} {route}: true reduced cost {reduced_cost}")
  }
}

fn main() {
  var pool = Pool.new(u32(flight_names.size))
  for i, cost in true_costs { _ = pool.add(cost, routes[i]) }
  Console.print(
    "The pool takes {pool.storage_bytes()} bytes. Its largest gap is {pool.largest_gap}."
  )

  // The half nearest to 2051.5 is 2052, which would hide the first pairing's reduced cost of -0.25.
  price(pool, [1000.0, 1051.75, 1200.0, 1500.0])

  // It is stored as 2050, so here it gets through at +0.5, and the solver's own check drops it.
  duals = [1000.0, 1051.0, 1600.0, 1800.0]
  price(pool, duals)

  // With a schedule in hand that is 400 above the lower bound, no pairing whose reduced cost is
  // more than that can be in a better one.
  margin = 400.0
  removed = pool.purge(duals, margin)
  Console.print("A purge with a margin of {margin} removes {removed}.")
  Console.print("The pool now takes {pool.storage_bytes()} bytes. Its next id is {pool.next_id()}.")
}
