// Why an archive's lists lead from an id to its pairing, and back.
part of archives

spec fn is_made_of(segment: Segment, sorted: [Sorted]) -> Bool {
  sorted.size == segment.runs.size and every k, group in sorted { segment.by_run[k] == group.held }
}

// Whether each of the group's pairings is the one that its slot names.
spec fn is_from(group: Sorted, held: [Item]) -> Bool {
  every index, slot in group.slots { slot < held.size and group.held[index] == held[slot] }
}

spec fn have_all(sorted: [Sorted], held: [Item]) -> Bool {
  (every group in sorted { is_from(group, held) }) and every slot: Slot {
    slot >= held.size or any group in sorted { group.slots.has(slot) }
  }
}

proof fn sorting_keeps_all<W: Width>(groups: [read Rows<W>], sorted: [Sorted], held: [Item]) {
  require batches.is_split(groups, held) and sorted.size == groups.size
  require every k, group in sorted { group.is_of(groups[k]) }

  claim have_all(sorted, held)

  prove every k, group in sorted { is_from(group, held) } by {
    prove group.is_of(groups[k]) and batches.is_part_of(groups[k], held)
    prove every index, row in group.order { groups[k].slots[row] == group.slots[index] }
  }

  prove every slot: Slot {
    if slot < held.size {
      any group in sorted { group.slots.has(slot) }
    }
  } by {
    if groups.find_where(rows => rows.slots.has(slot)) is some(k) {
      prove sorted[k].slots.has(slot)
    }
  }
}

proof fn one_segment_more<W: Width>(
  before: Archive<W>,
  segment: Segment,
  slots: [Slot],
  entries: [Entry],
  batch: [Item],
) {
  spec first_id = before.held.size
  spec size = 1 << before.bits

  require batch.size == size and slots.size == first_id + size and entries.size == first_id + size
  require slots[..first_id] == before.slots and entries[..first_id] == before.entries
  require is_indexed(segment, slots[first_id..], entries[first_id..], batch)

  claim are_indexed(before.segments + [segment], size, slots, entries, before.held + batch)

  spec held = before.held + batch
  prove every k, earlier in before.segments {
    is_indexed_at(earlier, k * size, k * size + size, slots, entries, held)
  } by {
    spec (from, to) = (k * size, k * size + size)
    prove is_indexed_at(earlier, from, to, before.slots, before.entries, before.held)
    prove slots[from..to] == before.slots[from..to]
      and entries[from..to] == before.entries[from..to]
    prove held[from..to] == before.held[from..to]
  }

  prove held[first_id..first_id + size] == batch
  prove is_indexed_at(segment, first_id, first_id + size, slots, entries, held)
}

// An id's entry has its cost, and the rank that its segment has it at.
proof fn id_is_found<W: Width>(archive: Archive<W>, id: Size) {
  require id < archive.held.size

  spec index = id >> archive.bits
  spec entry = archive.entries[id]

  claim entry.cost == archive.held[id].cost
  claim index < archive.segments.size and entry.rank < archive.segments[index].size()
  claim every k, run in archive.segments[index].runs {
    if run.first_rank <= entry.rank < run.end_rank {
      archive.segments[index].by_run[k][entry.rank - run.first_rank] == archive.held[id]
    }
  }

  spec size = 1 << archive.bits
  spec (from, to) = (index * size, index * size + size)
  prove from <= id < to and index < archive.segments.size
  spec segment = archive.segments[index]
  prove is_indexed_at(segment, from, to, archive.slots, archive.entries, archive.held)
  spec (ranked, held) = (archive.slots[from..to], archive.held[from..to])
  prove leads_back(id - from, archive.entries[from..to], ranked, held)
  prove every k, run in segment.runs { has_slots(run, segment.by_run[k], ranked, held) }
}

spec fn item_of(candidate: Candidate, segment: Segment) -> Item {
  require candidate.is_in(segment)

  segment.by_run[candidate.run][candidate.rank - segment.runs[candidate.run].first_rank]
}

// Whether the candidate is the pairing that its rank's slot names.
spec fn is_pairing(candidate: Candidate, segment: Segment, ranked: [Slot], held: [Item]) -> Bool {
  candidate.is_in(segment)
    and candidate.rank < ranked.size
    and ranked[candidate.rank] < held.size
    and held[ranked[candidate.rank]] == item_of(candidate, segment)
}

proof fn candidate_is_pairing(
  candidate: Candidate,
  segment: Segment,
  ranked: [Slot],
  entries: [Entry],
  held: [Item],
) {
  require is_indexed(segment, ranked, entries, held) and candidate.is_in(segment)

  claim is_pairing(candidate, segment, ranked, held)

  prove has_slots(segment.runs[candidate.run], segment.by_run[candidate.run], ranked, held)
}

proof fn segment_is_priced(
  segment: Segment,
  ranked: [Slot],
  entries: [Entry],
  held: [Item],
  round: Prices,
) {
  require is_indexed(segment, ranked, entries, held)
    and every item in held { item.is_priced(round) }

  claim segment.is_priced(round)

  prove every k, in_run in segment.by_run {
    every index, item in in_run { item == held[ranked[segment.runs[k].first_rank + index]] }
  } by {
    prove has_slots(segment.runs[k], in_run, ranked, held)
  }
}

proof fn kept_is_candidate(
  segment: Segment,
  ranked: [Slot],
  entries: [Entry],
  held: [Item],
  sieve: Sieve,
  found: [Candidate],
  slot: Int,
) {
  require is_indexed(segment, ranked, entries, held)
  require 0 <= slot < held.size and held[slot].is_kept(sieve.prices)
  require every k, run in segment.runs { sieve.has_kept(found, run, segment.by_run[k], 0) }

  claim any candidate in found {
    candidate.rank < ranked.size and ranked[candidate.rank] == slot
  }

  prove leads_back(slot, entries, ranked, held)

  spec rank = entries[slot].rank
  spec k = segment.run_of(rank)
  prove has_slots(segment.runs[k], segment.by_run[k], ranked, held)
  prove segment.by_run[k][rank - segment.runs[k].first_rank] == held[slot]
  prove sieves.has_rank(found, rank)
}
