// Why an archive's lists lead from an id to its pairing, and back.
part of archives

spec fn is_made_of(segment: Segment, sorted: [Sorted]) -> Bool {
  sorted.size == segment.runs.size and every k, group in sorted { segment.by_run[k] == group.held }
}

// Whether each of the group's pairings is the one that its slot names.
spec fn is_from(group: Sorted, held: [Item]) -> Bool {
  every index, slot in group.slots { slot < held.size and group.held[index] == held[slot] }
}

spec fn have_all(sorted: [Sorted], held: [Item]) -> Bool {
  (every group in sorted { is_from(group, held) }) and every slot: Slot {
    slot >= held.size or any group in sorted { group.slots.has(slot) }
  }
}

proof fn sorting_keeps_all<W: Width>(groups: [read Rows<W>], sorted: [Sorted], held: [Item]) {
  require batches.is_split(groups, held) and sorted.size == groups.size
  require every k, group in sorted { group.is_of(groups[k]) }

  claim have_all(sorted, held)
}

proof fn one_segment_more<W: Width>(
  before: Archive<W>,
  segment: Segment,
  slots: [Slot],
  entries: [Entry],
  batch: [Item],
) {
  spec first_id = before.held.size
  spec size = 1 << before.bits

  require batch.size == size and slots.size == first_id + size and entries.size == first_id + size
  require slots[..first_id] == before.slots and entries[..first_id] == before.entries
  require is_indexed(segment, slots[first_id..], entries[first_id..], batch)

  claim are_indexed(before.segments + [segment], size, slots, entries, before.held + batch)
}

// An id's entry has its cost, and the rank that its segment has it at.
proof fn id_is_found<W: Width>(archive: Archive<W>, id: Size) {
  require id < archive.held.size

  spec index = id >> archive.bits
  spec entry = archive.entries[id]

  claim entry.cost == archive.held[id].cost
  claim index < archive.segments.size and entry.rank < archive.segments[index].size()
  claim every k, run in archive.segments[index].runs {
    if run.first_rank <= entry.rank < run.end_rank {
      archive.segments[index].by_run[k][entry.rank - run.first_rank] == archive.held[id]
    }
  }

  spec size = 1 << archive.bits
  spec (from, to) = (index * size, index * size + size)
  prove from <= id < to and index < archive.segments.size
  spec segment = archive.segments[index]
  prove is_indexed_at(segment, from, to, archive.slots, archive.entries, archive.held)
}

// Whether the candidate is the pairing that its rank's slot names.
spec fn is_pairing(candidate: Candidate, segment: Segment, ranked: [Slot], held: [Item]) -> Bool {
  candidate.is_in(segment)
    and candidate.rank < ranked.size
    and ranked[candidate.rank] < held.size
    and held[ranked[candidate.rank]] == sieves.item_of(candidate, segment)
}

proof fn candidate_is_pairing(
  candidate: Candidate,
  segment: Segment,
  ranked: [Slot],
  entries: [Entry],
  held: [Item],
) {
  require is_indexed(segment, ranked, entries, held) and candidate.is_in(segment)

  claim is_pairing(candidate, segment, ranked, held)
}

proof fn segment_is_priced(
  segment: Segment,
  ranked: [Slot],
  entries: [Entry],
  held: [Item],
  round: Prices,
) {
  require is_indexed(segment, ranked, entries, held)
    and every item in held { item.is_priced(round) }

  claim segment.is_priced(round)
}

proof fn kept_is_candidate(
  segment: Segment,
  ranked: [Slot],
  entries: [Entry],
  held: [Item],
  sieve: Sieve,
  found: [Candidate],
  slot: Int,
) {
  require is_indexed(segment, ranked, entries, held)
  require 0 <= slot < held.size and held[slot].is_kept(sieve.prices)
  require every k, run in segment.runs { sieve.has_kept(found, run, segment.by_run[k]) }

  claim any candidate in found {
    candidate.rank < ranked.size and ranked[candidate.rank] == slot
  }

  prove leads_back(slot, entries, ranked, held)

  spec rank = entries[slot].rank
  spec k = segment.run_of(rank)
  prove has_slots(segment.runs[k], segment.by_run[k], ranked, held)
  prove segment.by_run[k][rank - segment.runs[k].first_rank] == held[slot]
  prove sieves.has_rank(found, rank)
}
