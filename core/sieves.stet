// Rules out most of a run's pairings cheaply, and never one that a screen should keep.
//
// A flight's level is its price above a common base, rounded up to a 16-bit count of notches.
// A pairing's need is the least that its levels add up to if a screen keeps it. The sieve takes one
// level after another from that need, and drops the pairing once its other flights couldn't make up
// the rest, even at the top level.
//
// What is left are only candidates. The archive prices those exactly, and decides which to keep.

must only panic explicitly

part plans, survivors, proofs/levels, proofs/plans, proofs/survivors

import half { F16 }
import masks
import ./costs
import ./exact
import ./items { Item }
import ./prices { Prices }
import ./rows { Length }
import ./segments { Segment }
import ./slots { Slot }
import ./steps
import ./tallies { Base, Shift, UsualCost }
import ./tiles { Run, lanes }
import ./widths { Width }

// Levels and needs both stop here, to fit in 16 bits. Either way, that errs toward keeping a
// pairing.
const max_level = 65_535

// A whole tile is priced until its average pairing is this many standard deviations past being
// dropped, which leaves about a tenth of them to be followed one at a time. It only affects speed.
const deviations = 1.0

pub type Sieve {
  pub readonly prices: read Prices,
  shift: Shift,
  base: Base,
  // It has room for any two-byte flight, so that looking one up needs no test.
  levels: List<u16> where it.size >= widths.max_narrow_count,
  top: u16,
  // A tile whose need is at most this for each flight may be too cheap to be worth sifting.
  cheap_level: u16,
  // Item k is a total that k flights' levels seldom exceed.
  likely_most: List<u16> where it.size == tiles.max_tiled_length,
}
  claim @prices.by_flight.size <= @levels.size and every level in @levels { level <= @top }
  claim every flight, price in @prices.by_flight { covers(@levels[flight], price, @base, @shift) }

// Whether a level is at or above a price, or is enough for any need.
spec fn covers(level: Int, price: Int, base: Int, shift: Size) -> Bool {
  level == max_level or price <= (level + base) * (1 << shift)
}

// The usual cost only affects how much is ruled out. core/tallies.stet says how.
pub simd fn Sieve.new(prices: read Prices, usual_cost: UsualCost) -> Sieve {
  proved require prices.by_flight.size <= 1 << 32

  claim result.prices == prices

  tuning = tallies.tuning_for(usual_cost, prices)
  (shift, base) = (tuning.shift, tuning.base)

  var levels = List.filled(max(prices.by_flight.size, widths.max_narrow_count), u16(0))
  for flight, price in prices.by_flight { levels[flight] = level_of(price, base, shift) }

  used = levels[..prices.by_flight.size]
  (top, likely_most) = (used.max() else 0, likely_totals(used))
  cheap_level = level_of(tuning.cheap_cost, base, shift)
  Sieve { prices, shift, base, levels, top, cheap_level, likely_most }
}

inline fn level_of(price: steps.Steps, base: Base, shift: Shift) -> u16 {
  claim covers(result, price, base, shift)

  notches = -(-price >> shift)
  u16((notches - base).clamp(0, max_level))
}

inline fn likely_totals(levels: [u16]) -> List<u16> {
  proved require levels.size <= 1 << 32

  claim result.size == tiles.max_tiled_length

  var sum = 0, squares: u64 = 0
  for level in levels {
    sum += level
    squares += u64(level) * u64(level)
  }

  count = F64(max(levels.size, 1))
  mean = F64(sum) / count
  variance = max(F64(squares) / count - mean * mean, 0.0)
  List.filled_by(
    tiles.max_tiled_length,
    k => u16(
      (F64(k) * mean + deviations * (F64(k) * variance).sqrt()).to_int_clamped(0, max_level)
    ),
  )
}

// What a pairing's levels add up to.
spec fn Sieve.level_sum(self, flights: [u32]) -> Int {
  flights.sum(flight => @levels.get(flight) else 0)
}

// Whether each pairing of this length that a screen keeps meets the need, if it costs at least
// `floor`.
spec fn Sieve.is_need(self, need: Int, length: Int, floor: F16) -> Bool {
  opaque

  need == 0
    or not costs.is_lowest(floor)
      and (need + length * @base - 1) * (1 << @shift) * (1 << @prices.scale)
        <= exact.half_value(floor)
}

inline fn Sieve.need(self, length: Length, floor: F16) -> u16 {
  claim @is_need(result, length, floor)

  fine = costs.to_steps(floor)
  notches = steps.shift_down(fine, @prices.scale - steps.finest_scale + @shift)
  need = u16((notches + 1 - length * @base).clamp(0, max_level))
  proof if need > 0 {
    notches_are_below(need + length * @base - 1, notches, fine, @prices.scale, @shift)
  }

  if costs.is_lowest(floor) { 0 } else { need }
}

// Returns the most that `count` flights can take from a need.
inline fn Sieve.most(self, count: Length) -> u16 { u16(min(count * @top, max_level)) }

// A pairing that isn't ruled out, with its run's position in the segment.
pub data Candidate { run: u16, rank: Slot }

pub spec fn Candidate.is_in(self, segment: Segment) -> Bool {
  @run < segment.runs.size and segment.runs[@run].first_rank <= @rank < segment.runs[@run].end_rank
}

pub spec fn item_of(candidate: Candidate, segment: Segment) -> Item {
  require candidate.is_in(segment)

  segment.by_run[candidate.run][candidate.rank - segment.runs[candidate.run].first_rank]
}

pub spec fn are_in(found: [Candidate], segment: Segment) -> Bool {
  every candidate in found { candidate.is_in(segment) }
}

pub spec fn has_rank(found: [Candidate], rank: Int) -> Bool {
  any candidate in found { candidate.rank == rank }
}

// Whether it has each of a run's pairings that a screen keeps.
pub spec fn Sieve.has_kept(self, found: [Candidate], run: Run, contents: [Item]) -> Bool {
  every index, item in contents {
    if item.is_kept(@prices) { has_rank(found, run.first_rank + index) }
  }
}

// Returns the pairings of a segment that aren't ruled out, in no particular order. It isn't told
// which have been removed, so a removal can't add to its work or to its result.
internal fn Sieve.sift<W: Width>(self, flights: [W], segment: Segment) -> List<Candidate> {
  proved require segment.lies_in(flights) and segment.is_priced(@prices)

  claim are_in(result, segment)

  // No pairing that the plain loop keeps is ruled out.
  claim every k, run in segment.runs { @has_kept(result, run, segment.by_run[k]) }

  var found = List<Candidate>(), jobs = List<Job>()
  found.reserve(256)
  jobs.reserve_exact(segment.floors.size)
  for k in 0..segment.runs.size {
    // Each pairing that a screen keeps, in the runs so far, is a candidate or has a job.
    invariant are_in(found, segment) and @is_plan(jobs, found, segment, k)

    @plan(flights, segment, k, edit jobs, edit found)
  }

  start = segment.runs[0].start
  prove every job in jobs { @can_read(flights[start..], job.start, job.stop()) } by {
    job_can_be_read(self, flights, segment, job)
  }

  finished = @finishers(flights[start..], jobs)
  for i, last in finished {
    invariant are_in(found, segment) and @is_plan(jobs, found, segment, segment.runs.size)
    invariant every done in finished[..i] { has_position(found, segment, start + done) }

    found.push(candidate_at(segment, start + last))
  }

  prove every k, run in segment.runs { @has_kept(found, run, segment.by_run[k]) } by {
    run_is_sifted(self, flights, segment, k, jobs, finished, found)
  }

  found
}

// Returns the pairing that has the flight at a position in one of the tiles.
inline fn candidate_at(segment: Segment, position: Size) -> Candidate {
  proved require is_tiled(segment, position, position + 1)

  claim are_in([result], segment)
  claim every run in segment.runs {
    if run.start <= position < run.end {
      result.rank == run.first_rank + tiles.index_at(position - run.start, run.length)
    }
  }

  proof tiles.runs_rise(segment.runs, segment.size())
  prove every run in segment.runs { run.start + run.tiled * run.length <= run.end }

  k = segment.runs.find_where(run => position < run.end) else never
  Candidate { run: u16(k), rank: segment.runs[k].rank_at(position) }
}
