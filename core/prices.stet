// One round's dual prices, rounded up to whole steps. Steps and stored costs both count in cost
// units, so nothing that compares them needs the unit.
//
// A sum of floats can round down, and so hide a reduced cost that is only just negative. A sum of
// steps is exact in any order, and is never below the sum of the true duals.

must only panic explicitly

import half { F16, F16Pair }
import ./costs
import ./exact
import ./steps { Scale, Steps }
import ./units { Unit }

pub type Prices {
  pub readonly by_flight: List<Steps>,
  pub readonly scale: Scale,
  pub readonly top: Steps,
}
  claim every price in @by_flight { price <= @top }

// Uses the finest step at which the highest dual fits. A dual too low to fit is raised to the
// limit, which is the safe direction, so a huge negative dual doesn't coarsen the others.
pub inline fn round_up(duals: [F64], unit: Unit = units.one) -> Prices {
  spec finest_step = unit.finest_step()

  claim result.by_flight.size == duals.size
  claim every flight, dual in duals {
    exact.value(dual) <= result.by_flight[flight] * steps.worth(result.scale, unit)
  }

  claim every flight, dual in duals {
    result.by_flight[flight] * steps.worth(result.scale, unit)
      <= most_counted(dual, highest(duals), finest_step)
  }

  claim steps.worth(result.scale, unit) <= widest_step(highest(duals), finest_step)
  claim is_scale_for(result.scale, duals, unit)

  var scale: Scale = steps.finest_scale
  for dual in duals {
    // The step only grows as far as some dual needs it to.
    invariant scale == steps.finest_scale or (1 << 45) * steps.worth(scale, unit) <= highest(duals)

    scale = max(scale, steps.scale_to_cover(dual, unit))
  }

  by_flight = in_steps(duals, scale, unit)

  proof step_is_small(scale, highest(duals), unit)
  top = top_of(by_flight)
  Prices { by_flight, scale, top }
}

simd fn top_of(by_flight: [Steps]) -> Steps {
  claim every price in by_flight { price <= result }

  by_flight.max() else 0
}

inline fn in_steps(duals: [F64], scale: Scale, unit: Unit) -> List<Steps> {
  spec step = steps.worth(scale, unit)

  proved require every dual in duals { steps.scale_to_cover(dual, unit) <= scale }

  claim result.size == duals.size and every dual in duals { exact.value(dual) < (1 << 46) * step }
  claim every flight, dual in duals { exact.value(dual) <= result[flight] * step }
  claim every flight, dual in duals {
    (result[flight] - 1) * step < exact.value(dual) or result[flight] == -steps.max_steps
  }

  duals.map(dual => steps.at_least(dual, scale, unit))
}

// The highest dual, or 0 if none is positive.
pub spec fn highest(duals: [F64]) -> Int {
  claim result >= 0 and every dual in duals { exact.value(dual) <= result }
  claim result == 0 or any dual in duals { exact.value(dual) == result }

  last = duals.last() else return 0
  max(highest(duals[..duals.size - 1]), exact.value(last))
}

// Whether the step has been doubled just until the highest dual is less than 2^46 of it.
pub spec fn is_scale_for(scale: Scale, duals: [F64], unit: Unit) -> Bool {
  highest(duals) < (1 << 46) * steps.worth(scale, unit)
    and (scale == steps.finest_scale or highest(duals) >= (1 << 45) * steps.worth(scale, unit))
}

// The most that a dual counts for in a round. A hugely negative one is raised, but never above
// -2^22 units, or minus the highest. Rounding adds the finest step, which is 2^-24 of a unit, or
// the highest over 2^45 once that is 2^22 units.
pub spec fn most_counted(dual: F64, highest_dual: Int, finest_step: Int) -> Int {
  max(exact.value(dual), -max((1 << (22 + 24)) * finest_step, highest_dual))
    + widest_step(highest_dual, finest_step)
}

pub spec fn widest_step(highest_dual: Int, finest_step: Int) -> Int {
  if highest_dual < (1 << (22 + 24)) * finest_step { finest_step } else { highest_dual / (1 << 45) }
}

pub spec fn price_of(by_flight: [Steps], flights: [u32]) -> Int {
  flights.sum(flight => by_flight.get(flight) else 0)
}

pub spec fn Prices.exceeds(self, total: Int, cost: F16) -> Bool {
  opaque

  exact.is_below(cost, total * (1 << @scale), exact.smallest_half())
}

// Whether a stored cost is less than a total of these prices. The comparison is exact.
pub inline fn Prices.is_below(self, cost: F16, total: Int) -> Bool {
  claim result == @exceeds(total, cost)

  fine = costs.to_steps(cost)
  coarse = @coarsen(fine)
  proof shift_of_sum(@scale - steps.finest_scale, steps.finest_scale)
  proof floor_keeps_order(fine, coarse, total, 1 << (@scale - steps.finest_scale), 1 << @scale)
  costs.is_minus_infinity(cost) or coarse < total
}

// Whether this many flights at the top price would make up a stored cost. If not, a screen keeps no
// pairing of that length that costs as much or more.
pub inline fn Prices.can_reach(self, cost: F16, length: u16) -> Bool {
  claim result == (costs.is_lowest(cost) or @exceeds(length * @top, cost))

  costs.is_lowest(cost) or @is_below(cost, length * @top)
}

// Whether a stored cost is more than a total of these prices. The comparison is exact.
pub inline fn Prices.is_above(self, cost: F16, total: Int) -> Bool {
  claim result == exact.is_above(cost, total * (1 << @scale), exact.smallest_half())

  // The signs make this round the cost up, where is_below rounds it down.
  fine = -costs.to_steps(cost)
  coarse = @coarsen(fine)
  proof shift_of_sum(@scale - steps.finest_scale, steps.finest_scale)
  proof floor_keeps_order(fine, coarse, -total, 1 << (@scale - steps.finest_scale), 1 << @scale)
  not costs.is_minus_infinity(cost) and -coarse > total
}

// Does what is_below does, for two costs. One test of both sign bits finds the usual case, in which
// neither cost is negative, and so neither is minus infinity.
pub inline fn Prices.are_below(self, pair: F16Pair, first: Int, second: Int) -> (Bool, Bool) {
  claim result.0 == @exceeds(first, pair.first()) and result.1 == @exceeds(second, pair.second())

  if (pair.bits() & 0x8000_8000) != 0 {
    return (@is_below(pair.first(), first), @is_below(pair.second(), second))
  }

  prove costs.size_in_steps(pair.first().bits()) == costs.to_steps(pair.first())
  prove costs.size_in_steps(pair.second().bits()) == costs.to_steps(pair.second())
  prove @is_below(pair.first(), first) == @exceeds(first, pair.first())
  prove @is_below(pair.second(), second) == @exceeds(second, pair.second())
  (
    @coarsen(costs.size_in_steps(pair.first().bits())) < first,
    @coarsen(costs.size_in_steps(pair.second().bits())) < second,
  )
}

// Converts steps of the finest scale to these prices' steps, rounding down.
inline fn Prices.coarsen(self, fine: Int) -> Int {
  steps.shift_down(fine, @scale - steps.finest_scale)
}

// Rounding a count down to coarser steps doesn't change which whole numbers of those it is below.
proof fn floor_keeps_order(fine: Int, coarse: Int, total: Int, ratio: Int, step: Int) {
  require ratio > 0, step == ratio * (1 << steps.finest_scale)
  require coarse * ratio <= fine < (coarse + 1) * ratio

  claim (coarse < total) == (fine * (1 << steps.finest_scale) < total * step)
}

proof fn step_is_small(scale: Scale, highest_dual: Int, unit: Unit) {
  require scale == steps.finest_scale or (1 << 45) * steps.worth(scale, unit) <= highest_dual

  claim 0
    < unit.finest_step()
    <= steps.worth(scale, unit)
    <= widest_step(highest_dual, unit.finest_step())
}
