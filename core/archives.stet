// The pool's full batches, laid out for screening. Each becomes a segment, with a run for each
// length. A pairing's rank is its position in its segment, counting through the runs in order.
//
// The segments share three long lists, since only a long list is given huge pages.
import half { F16 }
import parallel
import ./batches { Batch }
import ./costs
import ./flight_lists { FlightList }
import ./prices { Prices }
import ./screens
import ./sieves { Sieve }
import ./slots { Slot }
import ./tiles { Run, lanes }

// All that reading a pairing back needs, besides its flights, is in one cache line.
data Entry { cost: F16, rank: Slot }

data Segment {
  runs: List<Run> = [],
  first_ranks: List<Slot> = [],
  // The lowest cost in each tile, for one run after another.
  floors: List<F16> = [],
}

pub type Archive {
  // A segment has 2^bits pairings.
  pub readonly bits: Int where 0 <= it <= 16,
  segments: List<Segment> = [],
  // These are by id.
  entries: List<Entry> = [],
  // These are by segment and rank.
  slots: List<Slot> = [],
  flights: FlightList,
  // The sum of the tiles' finite floors, without their signs, and the number of tiles.
  floor_total: F64 = 0.0,
  tile_count: Size = 0,
}

pub fn Archive.new(flight_count: u32, bits: Int) -> Archive {
  require 0 <= bits <= 16

  Archive { bits, flights: FlightList.new(flight_count) }
}

pub fn Archive.size(self) -> Size { @entries.size }

pub fn Archive.segment_count(self) -> Size { @segments.size }

pub fn Archive.add(edit self, batch: Batch) {
  require batch.size() == 1 << @bits

  first_id = @entries.size
  @entries.grow_by(batch.size(), Entry { cost: F16.from_bits(0), rank: 0 })
  edit entries = @entries[first_id..]
  var segment = Segment {}
  for group, arranged in parallel.map(batch.groups, rows => tiles.arrange(rows)) {
    count = arranged.slots.size
    if count == 0 { continue }

    first_rank = @slots.size - first_id
    @flights.pad_to_multiple(lanes)
    segment.runs.push(Run { length: batch.groups[group].length, count, start: @flights.size() })
    segment.first_ranks.push(Slot(first_rank))
    for i in 0..count by lanes { segment.floors.push(arranged.costs[i]) }

    @flights.append(arranged.flights)
    @slots.extend(arranged.slots)
    for i, slot in arranged.slots {
      entries[slot] = Entry { cost: arranged.costs[i], rank: Slot(first_rank + i) }
    }
  }

  for floor in segment.floors {
    if not costs.is_minus_infinity(floor) { @floor_total += costs.to_f64(floor).abs() }
  }

  @tile_count += segment.floors.size
  segment.floors.shrink_to_fit()
  @segments.push(segment)
}

pub fn Archive.cost(self, id: Size) -> F16 { @entries[id].cost }

pub fn Archive.copy_flights(self, id: Size) -> List<u32> {
  segment = @segments[id >> @bits]
  rank = @entries[id].rank
  k = segment.first_ranks.partition_point(first => first <= rank) - 1
  run = segment.runs[k]
  (start, step) = run.locate(rank - segment.first_ranks[k])
  List.filled_by(run.length, i => @flights.at(start + i * step))
}

pub fn Archive.sieve(self, prices: read Prices) -> Sieve {
  usual_length = min(@flights.size() / max(@size(), 1) + 1, 65_535)
  Sieve.new(prices, @floor_total / F64(max(@tile_count, 1)), usual_length)
}

// Returns the slots that a screen keeps in one segment, in rising order.
pub fn Archive.screen(self, index: Size, sieve: Sieve) -> List<Slot> {
  segment = @segments[index]
  first_id = index << @bits
  for i in 0..segment.floors.size by 32 { segment.floors.prefetch(i) }

  var in_reach = List<[F16]>(), first_tile = 0
  for run in segment.runs {
    floors = segment.floors[first_tile..first_tile + run.tile_count()]
    in_reach.push(floors[..sieve.tiles_in_reach(run, floors)])
    first_tile += floors.size
  }

  var ranks = List<Size>(), totals = List<Int>()
  for k, run in segment.runs {
    if k + 1 < segment.runs.size {
      sieves.prefetch(@flights, segment.runs[k + 1], in_reach[k + 1].size)
    }

    sieve.sift(@flights, run, in_reach[k], i => {
      rank = first_id + segment.first_ranks[k] + i
      @slots.prefetch(rank)
      ranks.push(rank)
      (start, step) = run.locate(i)
      totals.push(@flights.total(start, step, run.length, sieve.prices.by_flight))
    })
  }

  candidates = ranks.map(rank => @slots[rank])
  stored = candidates.map(slot => @entries[first_id + slot].cost)
  slots.in_order(screens.two_at_a_time(candidates, stored, totals, sieve.prices))
}
