// A compact pool of candidate crew pairings, for column generation.
//
// A pairing is a cost and a sequence of flights. Its cost is stored as a number of the pool's cost
// units, in a 16-bit float. That is rounded down, so that a screen never discards a pairing whose
// true reduced cost is negative. Every amount that goes in or comes out is in the caller's money.

pub module

must only panic explicitly

part proofs/counting, proofs/purging, proofs/screening

import half { F16 }
import ./core/costs
import ./core/criteria { FlightSet }
import ./core/exact
import ./core/items { Item }
import ./core/ledgers { Ledger }
import ./core/prices { Prices }
import ./core/steps
import ./core/units { Unit }
import ./core/widths

// The most flights in one pairing.
pub const max_flights = 65_535

const bytes_per_pairing = 4

// Flights are numbered from 0, and a flight's number is the position of its dual.
pub type Flight = u32

// Pairings are numbered from 0, in the order that they were added. No id is given twice.
pub type Id = Int

pub type UnitError = unit_is_nan | unit_too_small(F64) | unit_too_large(F64)

UnitError is Shown {
  fn text(self) -> Text {
    match self {
      :unit_is_nan => "the cost unit isn't a number"
      :unit_too_small(unit) => "the cost unit is {unit}, and has to be at least {units.lowest}"
      :unit_too_large(unit) => "the cost unit is {unit}, and has to be at most {units.highest}"
    }
  }
}

pub type AddError = cost_is_nan | too_many_flights(Size) | unknown_flight(Flight)

AddError is Shown {
  fn text(self) -> Text {
    match self {
      :cost_is_nan => "the pairing's cost isn't a number"
      :too_many_flights(count) =>
        "the pairing has {count} flights, and max_flights is {max_flights}"
      :unknown_flight(flight) => "flight {flight} isn't in the schedule"
    }
  }
}

pub type ScreenError = wrong_dual_count(Size) | dual_not_finite(Size)

ScreenError is Shown {
  fn text(self) -> Text {
    match self {
      :wrong_dual_count(count) => "there are {count} duals, which isn't one for each flight"
      :dual_not_finite(flight) => "the dual of flight {flight} isn't finite"
    }
  }
}

pub type RemoveError = unknown_id(Id) | unknown_flight(Flight)

RemoveError is Shown {
  fn text(self) -> Text {
    match self {
      :unknown_id(id) => "the pool has never given the id {id}"
      :unknown_flight(flight) => "flight {flight} isn't in the schedule"
    }
  }
}

pub type PurgeError = bad_duals(ScreenError) | margin_not_finite | margin_is_negative

PurgeError is Shown {
  fn text(self) -> Text {
    match self {
      :bad_duals(problem) => problem.text()
      :margin_not_finite => "the margin isn't finite"
      :margin_is_negative => "the margin is negative"
    }
  }
}

pub data Screening {
  // The pairings that might have a negative reduced cost, in rising order.
  ids: List<Id>,
  storage_bytes: Int,
  largest_gap: F64,
  rounding: Rounding = Rounding {},
}

// Returns the step that the screen rounded the duals up to, in the caller's money. That is 2^-24 of
// a unit, doubled until the highest dual is less than 2^46 steps. A purge with those duals uses the
// same step. It is 0 for a Screening that no screen returned.
pub fn Screening.step(self) -> F64 { @rounding.step }

// Holds a screening's step, and keeps it out of `==`. So a caller can compare a screen's answer
// with a Screening that has just the ids, the storage and the gap.
pub type Rounding { step: F64 = 0.0 }

Rounding is Equal {
  fn equals(self, other: Self) -> Bool { true }
}

Rounding is Shown {
  fn text(self) -> Text { "up to steps of {@step}" }
}

// This lets a caller save a Screening, as JSON or as bytes.
pub Rounding is StandIn {
  fn stand_in(self) -> F64 { @step }
  fn from_stand_in(take step: F64) -> Rounding? { Rounding { step } }
}

// What a caller added, and the half that counts its cost's units. Only claims see these.
pub spec data Pairing { cost: F64, stored: F16, flights: List<Flight> }

pub type Pool {
  pub readonly flight_count: u32,
  // The number of pairings that are held.
  pub readonly size: Size = 0,
  // The most that a stored cost was below its true cost, of all the pairings that have been added
  // since the pool was last empty.
  pub readonly largest_gap: F64 = 0.0,
  unit: Unit = units.one,
  ledger: Ledger,
  // Every pairing that was ever added, by id.
  pub readonly added: ProofOnly<List<Pairing>> = proof_only([]),
  // What the next id was when the pool was last empty.
  pub readonly emptied_at: ProofOnly<Int> = proof_only(0),
}
  claim @flight_count == @ledger.flight_count and @size == @ledger.size
  // What the ledger still has of a pairing is what was added.
  claim agrees(@ledger.by_id, @added)
  claim every pairing in @added {
    pairing.flights.size <= 65_535 and every flight in pairing.flights { flight < @flight_count }
  }
  claim every pairing in @added {
    exact.is_rounded_down(pairing.stored, exact.value(pairing.cost), @unit.finest_step())
  }
  claim 0 <= @emptied_at <= @added.size and (@size == 0) == (@emptied_at == @added.size)
  claim every id in 0..@emptied_at { @ledger.item(id) is none }
  // No gap since then is larger than the largest, and some pairing has that gap unless it is 0.
  claim @largest_gap >= 0.0
    and every id in @emptied_at..@added.size { gap_of(@added[id], @unit) <= @largest_gap }
  claim identical(@largest_gap, 0.0)
    or any id in @emptied_at..@added.size { identical(gap_of(@added[id], @unit), @largest_gap) }
  // An id always means the same pairing, and one that has left never comes back.
  claim every pub method {
    old @added.size <= @added.size
      and identical(@added[..old @added.size], old @added)
      and every id in 0..old @added.size {
        if @holds(id) { (old self).holds(id) }
      }
  }
  claim every pub method { identical(@unit, old @unit) }

spec fn agrees(by_id: [Item?], added: [Pairing]) -> Bool {
  by_id.size == added.size and every id, pairing in added {
    if by_id[id] is some(item) {
      item.cost == pairing.stored and item.flights == pairing.flights
    }
  }
}

// Whether the pool has given this id, and hasn't removed it.
pub spec fn Pool.holds(self, id: Int) -> Bool { @ledger.item(id) is not none }

pub spec fn Pool.held_ids(self) -> [Int] { range_list(0, @added.size).filter(id => @holds(id)) }

// Whether this is the pool `before` without these ids, which it held, and which are in rising
// order.
pub spec fn Pool.has_lost(self, ids: [Int], before: Pool) -> Bool {
  ids.strictly_sorted((a, b) => a < b)
    and (every id in ids { before.holds(id) })
    and (every id: Id { @holds(id) == (before.holds(id) and not ids.has(id)) })
    and @flight_count == before.flight_count
    and identical(@unit, before.unit)
    and identical(@added, before.added)
    and identical(@largest_gap, if @size == 0 { 0.0 } else { before.largest_gap })
    and (@size == 0 or @emptied_at == before.emptied_at)
}

// A stored cost's number of units times the unit, as F64s multiply.
spec fn in_money(stored: F16, unit: Unit) -> F64 { F64(stored.to_f32()) * unit.amount }

// The cost minus the stored cost, as F64s subtract. Minus infinity is stored with no gap.
spec fn gap_of(pairing: Pairing, unit: Unit) -> F64 {
  stored = in_money(pairing.stored, unit)
  if pairing.cost == stored { 0.0 } else { pairing.cost - stored }
}

// Whether the true reduced cost is negative.
spec fn is_negative(pairing: Pairing, duals: [F64]) -> Bool {
  exact.value(pairing.cost) < exact.total(duals, pairing.flights)
}

// Whether the stored cost is below the most that the flights' duals count for. Of the other
// flights' duals, that only depends on the highest.
spec fn is_within_rounding(pairing: Pairing, duals: [F64], unit: Unit) -> Bool {
  exact.is_below(pairing.stored, most_counted(pairing.flights, duals, unit), unit.finest_step())
}

spec fn most_counted(flights: [Flight], duals: [F64], unit: Unit) -> Int {
  flights.sum(flight => if flight < duals.size {
    prices.most_counted(duals[flight], prices.highest(duals), unit.finest_step())
  } else {
    0
  })
}

spec fn is_kept(pairing: Pairing, round: Prices) -> Bool {
  round.exceeds(prices.price_of(round.by_flight, pairing.flights), pairing.stored)
}

// Whether the true reduced cost is above the margin.
spec fn is_above_margin(pairing: Pairing, duals: [F64], margin: F64) -> Bool {
  exact.value(pairing.cost) - exact.total(duals, pairing.flights) > exact.value(margin)
}

// Whether the stored cost is above the most that the margin and the flights' duals count for.
spec fn is_beyond_rounding(pairing: Pairing, duals: [F64], margin: F64, unit: Unit) -> Bool {
  most_margin = exact.value(margin) + prices.widest_step(prices.highest(duals), unit.finest_step())
  limit = most_counted(pairing.flights, duals, unit) + most_margin
  exact.is_above(pairing.stored, limit, unit.finest_step())
}

// Whether the stored cost is above the flights' prices plus the margin, rounded up to their step.
spec fn is_purged(pairing: Pairing, round: Prices, margin: F64, unit: Unit) -> Bool {
  step = steps.worth(round.scale, unit)
  count = prices.price_of(round.by_flight, pairing.flights) + exact.value(margin).ceil_div(step)
  exact.is_above(pairing.stored, count * step, unit.finest_step())
}

// What a plain loop over the held pairings returns.
spec fn Pool.plain_ids(self, round: Prices) -> [Int] {
  range_list(0, @added.size).filter(id => @holds(id) and is_kept(@added[id], round))
}

// Returns an empty pool, for a schedule whose flights are numbered from 0 to flight_count - 1.
// Its cost unit is 1.
pub fn Pool.new(flight_count: u32) -> Pool {
  claim result.flight_count == flight_count and result.added.size == 0
  claim identical(result.cost_unit(), 1.0)

  Pool { flight_count, ledger: Ledger.new(flight_count) }
}

// Returns an empty pool that stores each cost as a number of units, which is at most 65,504. The
// unit is any amount of the caller's money from 1 to 1,000,000,000, and needn't be whole.
pub fn Pool.with_cost_unit(flight_count: u32, unit: F64) -> Pool fails UnitError {
  claim succeeds == (1.0 <= unit <= 1_000_000_000.0)
  claim if succeeds {
    result.flight_count == flight_count
      and result.added.size == 0
      and identical(result.cost_unit(), unit)
  }

  if unit.is_nan() { fail :unit_is_nan }
  if unit < units.lowest { fail :unit_too_small(unit) }
  if unit > units.highest { fail :unit_too_large(unit) }

  Pool { flight_count, unit: Unit.new(unit), ledger: Ledger.new(flight_count) }
}

// Returns the cost unit that the pool was made with.
pub fn Pool.cost_unit(self) -> F64 { @unit.amount }

// Returns the id that the next pairing will be given.
pub fn Pool.next_id(self) -> Id {
  claim result == @added.size

  @ledger.next_id()
}

// Adds a pairing, and returns its id. A pairing that is refused leaves the pool as it was.
pub fn Pool.add(edit self, cost: F64, flights: [Flight]) -> Id fails AddError {
  claim fails
    == (cost.is_nan() or flights.size > 65_535 or flights.any(f => f >= old @flight_count))
  claim terminates
  claim if fails { identical(self, old self) }
  claim @flight_count == old @flight_count
  claim if succeeds {
    result == old @added.size
      and @added.size == result + 1
      and @size == old @size + 1
      and identical(@added[..result], old @added)
      and identical(@added[result].cost, cost)
      and @added[result].flights == flights
  }

  claim if succeeds {
    @emptied_at == old @emptied_at
      and every id: Id { @holds(id) == (id == result or (old self).holds(id)) }
  }

  if cost.is_nan() { fail :cost_is_nan }
  if flights.size > max_flights { fail :too_many_flights(flights.size) }
  if not widths.are_below(flights, @flight_count) {
    fail :unknown_flight(flights.first_where(flight => flight >= @flight_count) else never)
  }

  id = @ledger.next_id()
  stored = costs.round_down(cost, @unit)
  @ledger.add(stored, flights)
  @size = @ledger.size
  gap = costs.gap(cost, stored, @unit)
  if gap > @largest_gap { @largest_gap = gap }
  @added = proof_only(@added + [Pairing { cost, stored, flights }])
  id
}

// Finds every held pairing that might have a negative reduced cost, which is its cost minus the
// duals of its flights. It takes one dual for each flight in the schedule.
pub fn Pool.screen(self, duals: [F64]) -> Screening fails ScreenError {
  claim fails == (duals.size != @flight_count or duals.any(dual => not dual.is_finite()))
  claim terminates

  // No pairing whose true reduced cost is negative is discarded.
  claim if succeeds {
    every id, pairing in @added {
      if @holds(id) and is_negative(pairing, duals) { result.ids.has(id) }
    }
  }

  // Returning every pairing wouldn't do. Whatever the duals are, a pairing only gets through by
  // rounding, or by having a hugely negative dual raised.
  claim if succeeds {
    every id, pairing in @added {
      if result.ids.has(id) { is_within_rounding(pairing, duals, @unit) }
    }
  }

  claim if succeeds { result.ids == @plain_ids(prices.round_up(duals, @unit)) }

  // The reported step is the one that those ids came from, and only depends on the duals and the
  // unit.
  claim if succeeds {
    scale = prices.round_up(duals, @unit).scale
    exact.value(result.step()) == steps.worth(scale, @unit)
      and prices.is_scale_for(scale, duals, @unit)
  }

  claim if succeeds {
    result.storage_bytes == @storage_bytes() and identical(result.largest_gap, @largest_gap)
  }

  if @problem_with(duals) is some(problem) { fail problem }

  round = prices.round_up(duals, @unit)
  ids = @kept_ids(round)
  prove every id, pairing in @added { ids.has(id) == (@holds(id) and is_kept(pairing, round)) }
  prove every pairing in @added { is_screened(pairing, duals, round, @unit) } by {
    plain_loop_screens(pairing, duals, @unit)
  }

  rounding = Rounding { step: steps.to_money(round.scale, @unit) }
  Screening { ids, storage_bytes: @storage_bytes(), largest_gap: @largest_gap, rounding }
}

// Removes the pairings that have these ids, and returns the ids that it removed, in rising order.
// It passes over an id that is repeated or has already left, and refuses one that was never given.
pub fn Pool.remove_ids(edit self, ids: [Id]) -> List<Id> fails RemoveError {
  claim fails == ids.any(id => id < 0 or id >= old @added.size)
  claim terminates
  claim if fails { identical(self, old self) }
  claim if succeeds { @has_lost(result, old self) }
  claim if succeeds {
    every id: Id { result.has(id) == ((old self).holds(id) and ids.has(id)) }
  }

  if ids.first_where(id => id < 0 or id >= @ledger.next_id()) is some(id) { fail :unknown_id(id) }

  var held = ids.filter(id => @ledger.has(id))
  held.sort()
  held.dedup()
  @remove(held)
  held
}

// Removes every pairing that has any of these flights, and returns their ids in rising order. The
// flights stay in the schedule.
pub fn Pool.remove_by_flights(edit self, flights: [Flight]) -> List<Id> fails RemoveError {
  claim fails == flights.any(flight => flight >= old @flight_count)
  claim terminates
  claim if fails { identical(self, old self) }
  claim if succeeds { @has_lost(result, old self) }
  claim if succeeds {
    every id, pairing in @added {
      result.has(id)
        == ((old self).holds(id) and any flight in pairing.flights { flights.has(flight) })
    }
  }

  if flights.first_where(flight => flight >= @flight_count) is some(flight) {
    fail :unknown_flight(flight)
  }

  ids = if flights.is_empty() {
    List<Id>()
  } else {
    @ledger.find(:has_flight(FlightSet.of(flights)))
  }

  @remove(ids)
  ids
}

// Removes every pairing whose stored cost is above the margin plus the duals of its flights, and
// returns their ids in rising order. The duals count as they do in a screen, and the margin is
// rounded up to their step. It is usually the best schedule's distance from the lower bound.
pub fn Pool.purge(edit self, duals: [F64], margin: F64) -> List<Id> fails PurgeError {
  claim fails
    == (duals.size != old @flight_count
      or duals.any(dual => not dual.is_finite())
      or not margin.is_finite()
      or exact.value(margin) < 0)
  claim terminates
  claim if fails { identical(self, old self) }
  claim if succeeds { @has_lost(result, old self) }

  // No pairing whose true reduced cost is at or below the margin is removed.
  claim if succeeds {
    every id, pairing in @added {
      if result.has(id) { is_above_margin(pairing, duals, margin) }
    }
  }

  // Removing nothing wouldn't do.
  claim if succeeds {
    every id, pairing in @added {
      if @holds(id) { not is_beyond_rounding(pairing, duals, margin, @unit) }
    }
  }

  claim if succeeds {
    every id, pairing in @added {
      result.has(id)
        == ((old self).holds(id)
          and is_purged(pairing, prices.round_up(duals, @unit), margin, @unit))
    }
  }

  if @problem_with(duals) is some(problem) { fail :bad_duals(problem) }
  if not margin.is_finite() { fail :margin_not_finite }
  if steps.is_below_zero(margin) { fail :margin_is_negative }

  round = prices.round_up(duals, @unit)
  ids = @dear_ids(round, margin)
  prove every pairing in @added { is_judged(pairing, duals, round, margin, @unit) } by {
    purge_judges(pairing, duals, margin, @unit)
  }

  @remove(ids)
  ids
}

// Returns a pairing's cost as it is stored, which is its number of units times the unit, or none if
// the pool doesn't hold that id.
pub fn Pool.stored_cost(self, id: Id) -> F64? {
  claim (result is not none) == @holds(id)
  claim if result is some(cost) { identical(cost, in_money(@added[id].stored, @unit)) }

  costs.to_money(try @ledger.cost(id), @unit)
}

// Returns a pairing's flights in the order that they were given, or none if the pool doesn't hold
// that id.
pub fn Pool.flights(self, id: Id) -> List<Flight>? {
  claim (result is not none) == @holds(id)
  claim if result is some(flights) { flights == @added[id].flights }

  @ledger.copy_flights(id)
}

// Returns the bytes that the held pairings take: four each, and two for each of their flights, or
// four if the schedule has more than 65,536. The screen's index, which is about two more for each
// pairing, and the allocator's overhead are left out. README.md bounds those.
pub fn Pool.storage_bytes(self) -> Int {
  spec total_flights = @held_ids().sum(id => @added[id].flights.size)

  claim @size == @held_ids().size
  claim result == 4 * @size + (if @flight_count <= 65_536 { 2 } else { 4 }) * total_flights

  // Without this lemma, the proof takes a longer search than an importer's `stet prove` makes.
  proof held_add_up(self, @added.size)
  bytes_per_pairing * @size + widths.bytes_per_flight(@flight_count) * @ledger.total_flights
}

fn Pool.problem_with(self, duals: [F64]) -> ScreenError? {
  if duals.size != @flight_count { return :wrong_dual_count(duals.size) }
  :dual_not_finite(try duals.find_where(dual => not dual.is_finite()))
}

fn Pool.kept_ids(self, round: Prices) -> List<Id> {
  proved require round.by_flight.size == @flight_count

  claim result == @plain_ids(round)

  ids = @ledger.screen(round)
  proof ids_are_plain(self, ids, round)
  ids
}

fn Pool.dear_ids(self, round: Prices, margin: F64) -> List<Id> {
  proved require round.by_flight.size == @flight_count and exact.value(margin) >= 0

  claim result.strictly_sorted((a, b) => a < b) and every id in result { @holds(id) }
  claim every id, pairing in @added {
    result.has(id) == (@holds(id) and is_purged(pairing, round, margin, @unit))
  }

  counted = steps.margin_of(margin, round.scale, @unit)
  spec criterion = criteria.Criterion.too_dear(round, counted)
  prove every id, pairing in @added {
    if @ledger.item(id) is some(item) {
      criterion.selects(item) == is_purged(pairing, round, margin, @unit)
    }
  } by {
    margin_is_wide_enough(pairing, round, margin, counted, @unit)
  }

  @ledger.find(:too_dear(round, counted))
}

fn Pool.remove(edit self, ids: [Id]) {
  proved require ids.strictly_sorted((a, b) => a < b) and every id in ids { @holds(id) }

  claim @has_lost(ids, old self)

  @ledger.remove(ids)
  @size = @ledger.size
  if @size == 0 {
    @largest_gap = 0.0
    @emptied_at = proof_only(@added.size)
  }
}
