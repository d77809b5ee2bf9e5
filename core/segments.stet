// What a screen needs to know about one archived batch, besides its flights.

must only panic explicitly

import half { F16 }
import ./items { Item }
import ./prices { Prices }
import ./slots { Slot }
import ./steps
import ./tiles { Run, Sorted, lanes }
import ./widths { Width }

pub type Segment {
  // The shortest is first, so a search for a pairing's run tries no more runs than it has flights.
  pub readonly runs: List<Run>,
  // The lowest cost of each 32 pairings, for one run after another.
  pub readonly floors: List<F16>,
  // Each run's pairings, in order.
  pub readonly by_run: ProofOnly<List<List<Item>>>,
}
  claim @runs.size > 0 and tiles.are_consecutive(@runs, @runs[@runs.size - 1].end_rank)
  claim @by_run.size == @runs.size and @floors.size <= @runs[@runs.size - 1].end_rank
  claim every k, run in @runs { is_run_of(run, @by_run[k], @floors) }

pub spec fn is_run_of(run: Run, contents: [Item], floors: [F16]) -> Bool {
  tiles.is_by_cost(contents)
    and (every item in contents { item.flights.size == run.length })
    and has_floors(run, contents, floors)
}

spec fn has_floors(run: Run, contents: [Item], floors: [F16]) -> Bool {
  contents.size == run.count()
    and run.first_floor + run.floor_count() <= floors.size
    and every tile in 0..run.floor_count() {
      floors[run.first_floor + tile] == contents[tile * lanes].cost
    }
}

pub spec fn Segment.size(self) -> Int { @runs[@runs.size - 1].end_rank }

pub spec fn Segment.is_priced(self, round: Prices) -> Bool {
  every contents in @by_run {
    every item in contents { item.is_priced(round) }
  }
}

// Whether `flights` has the flights of all its pairings, where their runs say.
pub spec fn Segment.lies_in<W: Width>(self, flights: [W]) -> Bool {
  every k, run in @runs { run_lies_in(run, @by_run[k], flights) }
}

pub spec fn run_lies_in<W: Width>(run: Run, contents: [Item], flights: [W]) -> Bool {
  run.start <= run.end <= flights.size
    and tiles.is_laid_out(contents, run.length, contents.size, flights[run.start..run.end])
}

pub fn Segment.new(take runs: List<Run>, sorted: [Sorted]) -> Segment {
  proved require runs.size > 0 and tiles.are_consecutive(runs, runs[runs.size - 1].end_rank)
  proved require sorted.size == runs.size
    and every k, run in runs { run.count() == sorted[k].contents.size }
  proved require every k, run in runs {
    every item in sorted[k].contents { item.flights.size == run.length }
  }

  claim result.runs == runs and every k, group in sorted { result.by_run[k] == group.contents }

  last = runs[runs.size - 1]
  var floors = List<F16>()
  floors.reserve_exact(last.first_floor + last.floor_count())
  for k, group in sorted {
    invariant k == 0 or floors.size == runs[k - 1].first_floor + runs[k - 1].floor_count()
    invariant floors.size <= if k == 0 { 0 } else { runs[k - 1].end_rank }
    invariant every done in 0..k { has_floors(runs[done], sorted[done].contents, floors) }

    floors.append(List.filled_by(runs[k].floor_count(), tile => group.costs[tile * lanes]))
  }

  Segment { runs, floors, by_run: proof_only(sorted.map(group => group.contents)) }
}

// Returns the floors of the run at this position.
pub inline fn Segment.floors_of(self, k: Size) -> [F16] {
  proved require k < @runs.size

  claim result.size == @runs[k].floor_count() and @by_run[k].size == @runs[k].count()
  claim every tile, floor in result { floor == @by_run[k][tile * lanes].cost }

  run = @runs[k]
  @floors[run.first_floor..run.first_floor + run.floor_count()]
}

// Returns the position in `runs` of the one that has this rank.
pub inline fn Segment.run_of(self, rank: Slot) -> Size {
  proved require rank < @size()

  claim result < @runs.size and @runs[result].first_rank <= rank < @runs[result].end_rank

  @runs.find_where(run => rank < run.end_rank) else never
}

// Returns the exact sum of a pairing's prices, given its run and its rank.
internal inline fn Segment.price<W: Width>(
  self,
  k: Size,
  rank: Slot,
  stored: [W],
  round: Prices,
) -> Int {
  proved require k < @runs.size and @runs[k].first_rank <= rank < @runs[k].end_rank
  proved require @lies_in(stored) and @is_priced(round)

  spec item = @by_run[k][rank - @runs[k].first_rank]

  claim result == prices.price_of(round.by_flight, item.flights)

  run = @runs[k]
  proof is_located(self, k, rank - run.first_rank, stored)
  prove item.is_priced(round)
  (start, stride) = run.locate(rank)
  var total = 0
  for i in 0..run.length {
    invariant total == prices.price_of(round.by_flight, item.flights[..i])
    invariant -i * steps.max_steps <= total <= i * steps.max_steps

    prove start + i * stride < stored.size
      and stored[start + i * stride].flight() == item.flights[i]
    total += round.by_flight[stored[start + i * stride].flight()]
  }

  total
}

// A pairing's flights are where `locate` says.
pub proof fn is_located<W: Width>(segment: Segment, k: Int, index: Int, flights: [W]) {
  require 0 <= k < segment.runs.size and segment.lies_in(flights)
  require 0 <= index < segment.by_run[k].size

  spec run = segment.runs[k]
  spec item = segment.by_run[k][index]

  claim item.flights.size == run.length
  claim items.lie_in(
    item.flights,
    flights,
    run.start + tiles.offset(index, run.length, run.tiled),
    tiles.stride(index, run.tiled),
  )

  prove run_lies_in(run, segment.by_run[k], flights)
    and has_floors(run, segment.by_run[k], segment.floors)
  prove items.lie_in(
    item.flights,
    flights[run.start..run.end],
    tiles.offset(index, run.length, run.tiled),
    tiles.stride(index, run.tiled),
  )
}

pub proof fn still_lies_in<W: Width>(segment: Segment, before: [W], after: [W]) {
  require segment.lies_in(before) and before.size <= after.size
  require identical(after[..before.size], before)

  claim segment.lies_in(after)
}
