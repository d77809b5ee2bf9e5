// Why an archive's lists lead from a position to its pairing, and back.
part of archives

spec fn is_made_of(segment: Segment, sorted: [Sorted]) -> Bool {
  sorted.size == segment.runs.size
    and every k, group in sorted { segment.by_run[k] == group.contents }
}

// Whether each of the group's pairings is the one that its slot names.
spec fn is_from(group: Sorted, contents: [Item]) -> Bool {
  every index, slot in group.slots {
    slot < contents.size and group.contents[index] == contents[slot]
  }
}

spec fn have_all(sorted: [Sorted], contents: [Item]) -> Bool {
  (every group in sorted { is_from(group, contents) }) and every slot: Slot {
    slot >= contents.size or any group in sorted { group.slots.has(slot) }
  }
}

proof fn sorting_keeps_all<W: Width>(groups: [read Rows<W>], sorted: [Sorted], contents: [Item]) {
  require batches.is_split(groups, contents) and sorted.size == groups.size
  require every k, group in sorted { group.is_of(groups[k]) }

  claim have_all(sorted, contents)
}

proof fn one_segment_more<W: Width>(
  before: Archive<W>,
  segment: Segment,
  slots: [Slot],
  entries: [Entry],
  batch: [Item],
) {
  spec first_position = before.contents.size
  spec size = 1 << before.bits

  require batch.size == size
    and slots.size == first_position + size
    and entries.size == first_position + size
  require slots[..first_position] == before.slots and entries[..first_position] == before.entries
  require is_indexed(segment, slots[first_position..], entries[first_position..], batch)

  claim are_indexed(before.segments + [segment], size, slots, entries, before.contents + batch)
}

// A position's entry has its cost, and the rank that its segment has it at.
proof fn position_is_found<W: Width>(archive: Archive<W>, position: Size) {
  require position < archive.contents.size

  spec index = position >> archive.bits
  spec entry = archive.entries[position]

  claim entry.cost == archive.contents[position].cost
  claim index < archive.segments.size and entry.rank < archive.segments[index].size()
  claim every k, run in archive.segments[index].runs {
    if run.first_rank <= entry.rank < run.end_rank {
      archive.segments[index].by_run[k][entry.rank - run.first_rank] == archive.contents[position]
    }
  }

  spec size = 1 << archive.bits
  spec (from, to) = (index * size, index * size + size)
  prove from <= position < to and index < archive.segments.size
  spec segment = archive.segments[index]
  prove is_indexed_at(segment, from, to, archive.slots, archive.entries, archive.contents)
}

// Whether the candidate is the pairing that its rank's slot names.
spec fn is_pairing(
  candidate: Candidate,
  segment: Segment,
  ranked: [Slot],
  contents: [Item],
) -> Bool {
  candidate.is_in(segment)
    and candidate.rank < ranked.size
    and ranked[candidate.rank] < contents.size
    and contents[ranked[candidate.rank]] == sieves.item_of(candidate, segment)
}

proof fn candidate_is_pairing(
  candidate: Candidate,
  segment: Segment,
  ranked: [Slot],
  entries: [Entry],
  contents: [Item],
) {
  require is_indexed(segment, ranked, entries, contents) and candidate.is_in(segment)

  claim is_pairing(candidate, segment, ranked, contents)
}

proof fn segment_is_priced(
  segment: Segment,
  ranked: [Slot],
  entries: [Entry],
  contents: [Item],
  round: Prices,
) {
  require is_indexed(segment, ranked, entries, contents)
    and every item in contents { item.is_priced(round) }

  claim segment.is_priced(round)
}

proof fn kept_is_candidate(
  segment: Segment,
  ranked: [Slot],
  entries: [Entry],
  contents: [Item],
  sieve: Sieve,
  found: [Candidate],
  slot: Int,
) {
  require is_indexed(segment, ranked, entries, contents)
  require 0 <= slot < contents.size and contents[slot].is_kept(sieve.prices)
  require every k, run in segment.runs { sieve.has_kept(found, run, segment.by_run[k]) }

  claim any candidate in found {
    candidate.rank < ranked.size and ranked[candidate.rank] == slot
  }

  prove leads_back(slot, entries, ranked, contents)

  spec rank = entries[slot].rank
  spec k = segment.run_of(rank)
  prove has_slots(segment.runs[k], segment.by_run[k], ranked, contents)
  prove segment.by_run[k][rank - segment.runs[k].first_rank] == contents[slot]
  prove sieves.has_rank(found, rank)
}
