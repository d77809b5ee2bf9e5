// The pool's full batches, laid out for screening. Each becomes a segment, with a run for each
// length.
//
// The segments share three long lists, since only a long list is given huge pages.
import half { F16 }
import parallel
import ./batches { Batch }
import ./costs
import ./prices { Prices }
import ./rows { Rows }
import ./screens
import ./sieves { Sieve }
import ./slots { Slot }
import ./tiles { Run, lanes }
import ./widths { Width }

// All that reading a pairing back needs, besides its flights, is in one cache line.
data Entry { cost: F16, rank: Slot }

data Segment {
  // The shortest is first, so a search for a pairing's run takes no more steps than it has flights.
  runs: List<Run> = [],
  // The lowest cost in each tile, for one run after another.
  floors: List<F16> = [],
}

inline fn Segment.run_of(self, rank: Slot) -> Run {
  @runs.first_where(run => rank < run.end_rank) else panic("a segment's runs cover all its ranks")
}

pub type Bits = Int where 0 <= it <= 16

pub type Archive<W: Width> {
  // A segment has 2^bits pairings.
  pub readonly bits: Bits,
  segments: List<Segment> = [],
  // These are by id.
  entries: List<Entry> = [],
  // These are by segment and rank.
  slots: List<Slot> = [],
  flights: List<W> = [],
  // The sum of the tiles' finite floors, without their signs, and the number of tiles.
  floor_total: F64 = 0.0,
  tile_count: Size = 0,
}

pub fn Archive.new(bits: Bits) -> Archive<W> { Archive { bits } }

pub fn Archive.size(self) -> Size { @entries.size }

pub fn Archive.segment_count(self) -> Size { @segments.size }

pub fn Archive.add(edit self, batch: Batch<W>) {
  require batch.size() == 1 << @bits

  first_id = @entries.size
  @entries.grow_by(batch.size(), Entry { cost: F16.from_bits(0), rank: 0 })
  edit entries = @entries[first_id..]
  var segment = Segment {}
  var groups = List<read Rows<W>>()
  for rows in batch.groups {
    if not rows.slots.is_empty() { groups.push(rows) }
  }

  groups.sort_by(rows => rows.length)
  for group, arranged in parallel.map(groups, rows => tiles.arrange(rows)) {
    count = arranged.slots.size
    first_rank = Slot(@slots.size - first_id)
    @flights.grow_to(@flights.size.round_up(lanes), W.of_flight(0))
    segment.runs.push(Run {
      length: groups[group].length,
      first_rank,
      end_rank: first_rank + count,
      start: @flights.size,
    })

    for i in 0..count by lanes { segment.floors.push(arranged.costs[i]) }

    @flights.extend(arranged.flights)
    @slots.extend(arranged.slots)
    for i, slot in arranged.slots {
      entries[slot] = Entry { cost: arranged.costs[i], rank: Slot(first_rank + i) }
    }
  }

  for floor in segment.floors {
    if not costs.is_minus_infinity(floor) { @floor_total += costs.to_f64(floor).abs() }
  }

  @tile_count += segment.floors.size
  segment.floors.shrink_to_fit()
  @segments.push(segment)
}

pub fn Archive.cost(self, id: Size) -> F16 { @entries[id].cost }

pub inline fn Archive.copy_flights(self, id: Size) -> List<u32> {
  rank = @entries[id].rank
  run = @segments[id >> @bits].run_of(rank)
  (start, step) = run.locate(rank)
  List.filled_by(run.length, i => @flights[start + i * step].flight())
}

pub fn Archive.sieve(self, prices: read Prices) -> Sieve {
  usual_length = min(@flights.size / max(@size(), 1) + 1, 65_535)
  Sieve.new(prices, @floor_total / F64(max(@tile_count, 1)), usual_length)
}

// Returns the slots that a screen keeps in one segment, in rising order.
pub fn Archive.screen(self, index: Size, sieve: Sieve) -> List<Slot> {
  segment = @segments[index]
  first_id = index << @bits
  for i in 0..segment.floors.size by 32 { segment.floors.prefetch(i) }

  ranks = sieve.sift(@flights, segment.runs, segment.floors)
  for rank in ranks { @slots.prefetch(first_id + rank) }
  totals = ranks.map(rank => {
    run = segment.run_of(rank)
    (start, step) = run.locate(rank)
    var total = 0
    for i in 0..run.length {
      total += sieve.prices.by_flight[@flights[start + i * step].flight()]
    }

    total
  })

  candidates = ranks.map(rank => @slots[first_id + rank])
  stored = candidates.map(slot => @entries[first_id + slot].cost)
  slots.in_order(screens.two_at_a_time(candidates, stored, totals, sieve.prices))
}
