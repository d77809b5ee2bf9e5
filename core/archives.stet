// The pool's full batches, laid out for screening. Each becomes a segment, with a run for each
// length.
//
// The segments share three long lists, since only a long list is given huge pages.

must only panic explicitly

part proofs/archives

import half { F16 }
import parallel
import ./batches { Batch }
import ./items { Item, RemovedSlots }
import ./prices { Prices }
import ./rows { Rows, are_costs }
import ./screens
import ./segments { Segment }
import ./sieves { Candidate, Sieve }
import ./slots { Slot }
import ./steps
import ./tallies { Tally }
import ./tiles { Run, Sorted, lanes }
import ./widths { Width }

// All that reading a pairing back needs, besides its flights, is in one cache line.
data Entry { cost: F16, rank: Slot }

pub type Bits = Int where 0 <= it <= 16

pub type Archive<W: Width> {
  // A segment has 2^bits pairings.
  pub readonly bits: Bits,
  segments: List<Segment> = [],
  // These are by position.
  entries: List<Entry> = [],
  // These are by segment and rank.
  slots: List<Slot> = [],
  flights: List<W> = [],
  pub readonly tally: Tally = Tally.new(),
  // The pairings, by position.
  pub readonly contents: ProofOnly<List<Item>> = proof_only([]),
}
  claim @entries.size == @contents.size
    and @slots.size == @contents.size
    and @tally.total == @contents.size
  claim @contents.size == @segments.size * (1 << @bits)
  claim every segment in @segments { segment.lies_in(@flights) }
  claim are_indexed(@segments, 1 << @bits, @slots, @entries, @contents)

// Whether a segment has the pairings in `contents`, with `slots` and `entries` to lead from a rank
// to its slot and back.
spec fn is_indexed(segment: Segment, slots: [Slot], entries: [Entry], contents: [Item]) -> Bool {
  opaque

  slots.size == contents.size
    and entries.size == contents.size
    and segment.size() == contents.size
    and (every k, run in segment.runs { has_slots(run, segment.by_run[k], slots, contents) })
    and every slot in 0..contents.size { leads_back(slot, entries, slots, contents) }
}

spec fn has_slots(run: Run, in_run: [Item], slots: [Slot], contents: [Item]) -> Bool {
  every index, item in in_run {
    slots.get(run.first_rank + index) is some(slot)
      and slot < contents.size
      and contents[slot] == item
  }
}

spec fn leads_back(slot: Int, entries: [Entry], slots: [Slot], contents: [Item]) -> Bool {
  0 <= slot < min(entries.size, contents.size)
    and entries[slot].cost == contents[slot].cost
    and entries[slot].rank < slots.size
    and slots[entries[slot].rank] == slot
}

spec fn are_indexed(
  all: [Segment],
  size: Int,
  slots: [Slot],
  entries: [Entry],
  contents: [Item],
) -> Bool {
  opaque

  every k, segment in all {
    is_indexed_at(segment, k * size, k * size + size, slots, entries, contents)
  }
}

spec fn is_indexed_at(
  segment: Segment,
  from: Int,
  to: Int,
  slots: [Slot],
  entries: [Entry],
  contents: [Item],
) -> Bool {
  0 <= from <= to <= min(contents.size, min(slots.size, entries.size))
    and is_indexed(segment, slots[from..to], entries[from..to], contents[from..to])
}

internal fn Archive.new(bits: Bits) -> Archive<W> {
  claim result.bits == bits and result.contents.size == 0

  Archive { bits }
}

internal fn Archive.size(self) -> Size {
  claim result == @contents.size

  @entries.size
}

internal fn Archive.segment_count(self) -> Size {
  claim result * (1 << @bits) == @contents.size

  @segments.size
}

// Whether its newest segment is a small part of it, in pairings and in flights.
internal fn Archive.dwarfs_newest(self) -> Bool {
  newest = @segments.last() else return false
  @segments.size >= 16 and @flights.size - newest.runs[0].start <= @flights.size / 16
}

// Takes the tally of the archive that this one replaces.
internal fn Archive.inherit_tally(edit self, earlier: Tally) {
  claim @bits == old @bits and @contents == old @contents

  @tally.inherit(earlier)
}

internal fn Archive.add(edit self, batch: Batch<W>) {
  proved require batch.contents.size == 1 << @bits

  claim @bits == old @bits and @contents == old @contents + batch.contents

  groups = batch.groups_by_length()
  runs = tiles.runs_for(groups, @flights.size)
  prove runs.size > 0
  end = runs[runs.size - 1].end
  first_position = @entries.size

  // If other cores read the batch's entries, this one would wait for that memory as it next adds.
  stored = groups.map(rows => batch.costs_of(rows, 0, rows.slots.size))

  // Waiting for new memory takes about as long as the sorts, and noting the ranks as laying out.
  (_, sorted) = parallel.both_complete(
    () => {
      @flights.grow_to(end, W.zero)
      @entries.grow_by(batch.size(), Entry { cost: F16.from_bits(0), rank: 0 })
    },
    () => sort(groups, stored),
  )

  proof sorting_keeps_all(groups, sorted, batch.contents)
  segment = Segment.new(runs, sorted)
  _ = parallel.both_complete(
    () => note_ranks(segment, sorted, batch.contents, edit @slots, edit @entries[first_position..]),
    () => lay_out(segment, groups, sorted, edit @flights),
  )

  prove identical(@flights[..old @flights.size], old @flights)
  prove every earlier in @segments { earlier.lies_in(@flights) } by {
    segments.still_lies_in(earlier, old @flights, @flights)
  }

  proof one_segment_more(old self, segment, @slots, @entries, batch.contents)
  tally_costs(segment, sorted, edit @tally)
  @segments.push(segment)
  @contents = proof_only(@contents + batch.contents)
}

// Sorts each of a batch's groups, given its costs.
fn sort<W: Width>(groups: [read Rows<W>], stored: [List<F16>]) -> List<Sorted> {
  proved require stored.size == groups.size
  proved require every k, rows in groups { are_costs(stored[k], rows.contents) }

  claim result.size == groups.size and every k, group in result { group.is_of(groups[k]) }

  parallel.filled_by(groups.size, k => tiles.sort(groups[k], stored[k]))
}

fn tally_costs(segment: Segment, sorted: [Sorted], edit tally: Tally) {
  proved require is_made_of(segment, sorted) and tally.total + segment.size() <= 1 << 56

  claim tally.total == old tally.total + segment.size()

  for k, run in segment.runs {
    invariant tally.total == old tally.total + if k == 0 { 0 } else { segment.runs[k - 1].end_rank }

    tally.add_run(sorted[k].costs, run.length)
  }
}

// Adds a segment's slots to `slots`, and fills in its entries.
fn note_ranks(
  segment: Segment,
  sorted: [Sorted],
  contents: ProofOnly<List<Item>>,
  edit slots: List<Slot>,
  edit entries: [Entry],
) {
  spec first_position = old slots.size

  proved require is_made_of(segment, sorted) and have_all(sorted, contents)
  proved require entries.size == contents.size and segment.size() == contents.size

  claim slots.size == first_position + contents.size and slots[..first_position] == old slots
  claim is_indexed(segment, slots[first_position..], entries, contents)

  for k, group in sorted {
    invariant slots.size == first_position + if k == 0 { 0 } else { segment.runs[k - 1].end_rank }

    invariant every done in 0..k {
      every slot in sorted[done].slots {
        leads_back(slot, entries, slots[first_position..], contents)
      }
    }

    spec ranked = slots[first_position..]
    run = segment.runs[k]
    slots.extend(group.slots)
    note_run(run.first_rank, group, proof_only(ranked), contents, edit entries)
  }

  prove every slot in 0..contents.size {
    leads_back(slot, entries, slots[first_position..], contents)
  }
}

// Fills in the entries of one run, which comes after the slots in `ranked`.
inline fn note_run(
  first_rank: Slot,
  group: Sorted,
  ranked: ProofOnly<List<Slot>>,
  contents: ProofOnly<List<Item>>,
  edit entries: [Entry],
) {
  spec all = ranked + group.slots

  proved require ranked.size == first_rank and all.size <= slots.max_count
  proved require is_from(group, contents) and entries.size == contents.size

  claim every slot in group.slots { leads_back(slot, entries, all, contents) }
  claim every slot, entry in entries {
    entry == (old entries)[slot] or leads_back(slot, entries, all, contents)
  }

  for i, slot in group.slots {
    entries[slot] = Entry { cost: group.costs[i], rank: Slot(first_rank + i) }
  }
}

// Writes each group's flights to its run's part of `flights`.
fn lay_out<W: Width>(
  segment: Segment,
  groups: [read Rows<W>],
  sorted: [Sorted],
  edit flights: [W],
) {
  spec start = segment.runs[0].start

  proved require is_made_of(segment, sorted) and groups.size == sorted.size
  proved require segment.runs[segment.runs.size - 1].end <= flights.size
  proved require every k, rows in groups {
    sorted[k].is_of(rows) and segment.runs[k].length == rows.length
  }

  claim segment.lies_in(flights)
  claim start <= flights.size and identical(flights[..start], (old flights)[..start])

  runs = segment.runs
  proof tiles.runs_rise(runs, segment.size())
  bounds = List.filled_by(runs.size + 1, k => if k == 0 { runs[0].start } else { runs[k - 1].end })
  prove every k, run in runs { bounds[k] == run.start and bounds[k + 1] == run.end }
  parallel.parts(edit flights, bounds, (k, edit out) => {
    invariant identical(flights[..start], (old flights)[..start])
    invariant every done in 0..k {
      segments.run_lies_in(runs[done], sorted[done].contents, flights)
    }

    tiles.lay_out(groups[k], sorted[k], edit out)
  })
}

internal fn Archive.prefetch(self, position: Int) { @entries.prefetch(position) }

internal fn Archive.cost(self, position: Size) -> F16 {
  proved require position < @contents.size

  claim result == @contents[position].cost

  proof position_is_found(self, position)
  @entries[position].cost
}

internal inline fn Archive.length(self, position: Size) -> Size {
  proved require position < @contents.size

  claim result == @contents[position].flights.size

  proof position_is_found(self, position)
  rank = @entries[position].rank
  segment = @segments[position >> @bits]
  k = segment.run_of(rank)
  segment.runs[k].length
}

internal inline fn Archive.copy_flights(self, position: Size) -> List<u32> {
  proved require position < @contents.size

  claim result == @contents[position].flights

  proof position_is_found(self, position)
  rank = @entries[position].rank
  segment = @segments[position >> @bits]
  k = segment.run_of(rank)
  run = segment.runs[k]
  proof segments.is_located(segment, k, rank - run.first_rank, @flights)
  (start, stride) = run.locate(rank)
  copy_spaced(@flights, start, stride, run.length, proof_only(@contents[position].flights))
}

inline fn copy_spaced<W: Width>(
  stored: [W],
  start: Size,
  stride: Size,
  length: Size,
  flights: ProofOnly<List<u32>>,
) -> List<u32> {
  proved require flights.size == length and items.lie_in(flights, stored, start, stride)

  claim result == flights

  List.filled_by(length, i => stored[start + i * stride].flight())
}

internal fn Archive.sieve(self, prices: read Prices) -> Sieve {
  proved require prices.by_flight.size <= 1 << 32

  claim result.prices == prices

  Sieve.new(prices, @tally.usual())
}

// Returns the slots of the held pairings that a screen keeps in one segment, in rising order.
internal fn Archive.screen(self, index: Size, sieve: Sieve, removed: RemovedSlots) -> List<Slot> {
  spec size = 1 << @bits

  proved require index * size + size <= @contents.size and removed.first_position == index * size
  proved require every item in @contents { item.is_priced(sieve.prices) }

  claim items.are_kept(result, @contents[index * size..index * size + size], sieve.prices, removed)

  prove index < @segments.size and index << @bits == index * size
  (from, to) = (index << @bits, (index << @bits) + (1 << @bits))
  prove is_indexed_at(@segments[index], from, to, @slots, @entries, @contents)
  screen_segment(
    @segments[index],
    @flights,
    @slots[from..to],
    @entries[from..to],
    proof_only(@contents[from..to]),
    sieve,
    removed,
  )
}

fn screen_segment<W: Width>(
  segment: Segment,
  flights: [W],
  ranked: [Slot],
  entries: [Entry],
  contents: ProofOnly<List<Item>>,
  sieve: Sieve,
  removed: RemovedSlots,
) -> List<Slot> {
  proved require is_indexed(segment, ranked, entries, contents) and segment.lies_in(flights)
  proved require every item in contents { item.is_priced(sieve.prices) }
  proved require removed.first_position + contents.size <= 1 << 56

  claim items.are_kept(result, contents, sieve.prices, removed)

  for i in 0..segment.floors.size by 32 { segment.floors.prefetch(i) }

  proof segment_is_priced(segment, ranked, entries, contents, sieve.prices)
  var found = sieve.sift(flights, segment)
  spec sifted = found
  prove every candidate in found { is_pairing(candidate, segment, ranked, contents) } by {
    candidate_is_pairing(candidate, segment, ranked, entries, contents)
  }

  for candidate in found { ranked.prefetch(candidate.rank) }
  if removed.may_exist() {
    found.retain(candidate => not removed.has(ranked[candidate.rank]))
  }

  totals =
    found.map(candidate => segment.price(candidate.run, candidate.rank, flights, sieve.prices))
  candidates = found.map(candidate => ranked[candidate.rank])
  prove every slot in candidates { leads_back(slot, entries, ranked, contents) }
  stored = candidates.map(slot => entries[slot].cost)
  prove every i, slot in candidates {
    contents[slot].is_kept(sieve.prices) == sieve.prices.exceeds(totals[i], stored[i])
  } by {
    prove is_pairing(found[i], segment, ranked, contents) and slot == ranked[found[i].rank]
    prove stored[i] == contents[slot].cost
  }

  prove every slot, item in contents {
    if item.is_kept(sieve.prices) and not removed.has(Slot(slot)) { candidates.has(Slot(slot)) }
  } by {
    kept_is_candidate(segment, ranked, entries, contents, sieve, sifted, slot)
  }

  kept = screens.two_at_a_time(candidates, stored, totals, sieve.prices)
  prove every slot in kept {
    slot < contents.size and contents[slot].is_kept(sieve.prices) and not removed.has(slot)
  }

  prove every slot, item in contents {
    if item.is_kept(sieve.prices) and not removed.has(Slot(slot)) { kept.has(Slot(slot)) }
  }

  slots.in_order(kept)
}
