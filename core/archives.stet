// The pool's full batches, laid out for screening. Each becomes a segment, with a run for each
// length.
//
// The segments share three long lists, since only a long list is given huge pages.
import half { F16 }
import parallel
import ./batches { Batch }
import ./costs
import ./prices { Prices }
import ./screens
import ./sieves { Sieve }
import ./slots { Slot }
import ./tiles { Run, lanes }
import ./widths { Width }

// All that reading a pairing back needs, besides its flights, is in one cache line.
data Entry { cost: F16, rank: Slot }

data Segment {
  // The shortest is first, so a search for a pairing's run takes no more steps than it has flights.
  runs: List<Run>,
  // The lowest cost of each 32 pairings, for one run after another.
  floors: List<F16>,
}

inline fn Segment.run_of(self, rank: Slot) -> Run {
  @runs.first_where(run => rank < run.end_rank) else panic("a segment's runs cover all its ranks")
}

pub type Bits = Int where 0 <= it <= 16

pub type Archive<W: Width> {
  // A segment has 2^bits pairings.
  pub readonly bits: Bits,
  segments: List<Segment> = [],
  // These are by id.
  entries: List<Entry> = [],
  // These are by segment and rank.
  slots: List<Slot> = [],
  flights: List<W> = [],
  // The sum of the finite floors, without their signs, and the number of floors.
  floor_total: F64 = 0.0,
  floor_count: Size = 0,
}

pub fn Archive.new(bits: Bits) -> Archive<W> { Archive { bits } }

pub fn Archive.size(self) -> Size { @entries.size }

pub fn Archive.segment_count(self) -> Size { @segments.size }

pub fn Archive.add(edit self, batch: Batch<W>) {
  require batch.size() == 1 << @bits

  groups = batch.groups_by_length()
  runs = tiles.runs_for(groups, @flights.size)
  var bounds = runs.map(run => run.start)
  bounds.push(runs[runs.size - 1].end)

  // Waiting for new memory takes about as long as the sorts, and noting the ranks as laying out.
  (_, sorted) = parallel.both_complete(
    () => {
      @flights.grow_to(bounds[runs.size], W.zero)
      @entries.grow_by(batch.size(), Entry { cost: F16.from_bits(0), rank: 0 })
    },
    () => parallel.map(groups, rows => tiles.sort(rows)),
  )

  _ = parallel.both_complete(
    () => {
      edit entries = @entries.last_items(batch.size())
      for k, group in sorted {
        @slots.extend(group.slots)
        for i, slot in group.slots {
          entries[slot] = Entry { cost: group.costs[i], rank: Slot(runs[k].first_rank + i) }
        }
      }
    },
    () => parallel.parts(
      edit @flights,
      bounds,
      (k, edit out) => tiles.lay_out(groups[k], sorted[k], edit out),
    ),
  )

  var floors = List<F16>()
  floors.reserve_exact(runs.sum(run => run.floor_count()))
  for group in sorted {
    for i in 0..group.costs.size by lanes { floors.push(group.costs[i]) }
  }

  @floor_total += floors.sum(floor => if costs.is_minus_infinity(floor) {
    0.0
  } else {
    costs.to_f64(floor).abs()
  })

  @floor_count += floors.size
  @segments.push(Segment { runs, floors })
}

pub fn Archive.prefetch(self, id: Int) { @entries.prefetch(id) }

pub fn Archive.cost(self, id: Size) -> F16 { @entries[id].cost }

pub inline fn Archive.copy_flights(self, id: Size) -> List<u32> {
  rank = @entries[id].rank
  run = @segments[id >> @bits].run_of(rank)
  (start, step) = run.locate(rank)
  List.filled_by(run.length, i => @flights[start + i * step].flight())
}

pub fn Archive.sieve(self, prices: read Prices) -> Sieve {
  usual_length = min(@flights.size / max(@size(), 1) + 1, 65_535)
  Sieve.new(prices, @floor_total / F64(max(@floor_count, 1)), usual_length)
}

// Returns the slots that a screen keeps in one segment, in rising order.
pub fn Archive.screen(self, index: Size, sieve: Sieve) -> List<Slot> {
  segment = @segments[index]
  first_id = index << @bits
  for i in 0..segment.floors.size by 32 { segment.floors.prefetch(i) }

  var ranks = List<Slot>(), totals = List<Int>()
  ranks.reserve(256)
  totals.reserve(256)
  sieve.sift(@flights, segment.runs, segment.floors, (run, rank) => {
    @slots.prefetch(first_id + rank)
    ranks.push(rank)
    (start, step) = run.locate(rank)
    var total = 0
    for i in 0..run.length {
      total += sieve.prices.by_flight[@flights[start + i * step].flight()]
    }

    totals.push(total)
  })

  candidates = ranks.map(rank => @slots[first_id + rank])
  stored = candidates.map(slot => @entries[first_id + slot].cost)
  slots.in_order(screens.two_at_a_time(candidates, stored, totals, sieve.prices))
}
