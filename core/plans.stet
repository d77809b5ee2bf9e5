// Decides which pairings are candidates as they stand, which tiles to price, and how many columns
// of each.
part of sieves

// These constants only affect speed.

// The search for cheap tiles skips one tile for this many that it has found. So it samples few of a
// long run, and misses at most that share of them.
const cheap_tiles_per_skip = 8

// One sample that passes may be chance, so a lone cheap tile is sifted like any other.
const min_cheap_tiles = 2

// Makes a job for each of a run's tiles that is within reach. The pairings that aren't in tiles
// become candidates, and so do those in tiles that are too cheap to be worth sifting.
inline fn Sieve.plan<W: Width>(
  self,
  flights: [W],
  segment: Segment,
  k: Size,
  edit jobs: List<Job>,
  edit found: List<Candidate>,
) {
  proved require k < segment.runs.size and segment.is_priced(@prices) and segment.lies_in(flights)
  proved require are_in(found, segment) and @is_plan(jobs, found, segment, k)

  claim are_in(found, segment) and @is_plan(jobs, found, segment, k + 1)

  run = segment.runs[k]
  reach = @reach(segment, k)
  floors = segment.floors_of(k)[..min(reach, run.tiled / lanes)]
  cheap = @cheap_tiles(flights, segment, k, floors)
  push_candidates(segment, k, 0, cheap * lanes, edit found)
  push_candidates(segment, k, run.tiled, min(reach * lanes, run.count()), edit found)
  if cheap < floors.size {
    prove floors.size * lanes * run.length <= run.count() * run.length
    proof tiles.runs_rise(segment.runs, segment.size())
    start = run.start - segment.runs[0].start + cheap * lanes * run.length
    @plan_run(u8(run.length), u32(start), floors[cheap..], edit jobs)
    proof jobs_cover_tiles(self, segment, k, cheap, floors.size, jobs[(old jobs).size..])
  }

  proof plan_grows(self, segment, k, old jobs, old found, jobs, found)
}

// Returns how many of a run's first tiles cost far less than usual, and would let most of their
// pairings through. Sifting those would follow each pairing to its end for nothing, even one that
// has been removed, and that a screen would otherwise never price.
//
// A cost alone can't say, since a cheap pairing's flights may have low prices too. So this samples
// one pairing in each of a few tiles, ever further apart, until one is ruled out.
inline fn Sieve.cheap_tiles<W: Width>(
  self,
  flights: [W],
  segment: Segment,
  k: Size,
  floors: [F16],
) -> Size {
  proved require k < segment.runs.size and floors.size * lanes <= segment.runs[k].tiled
  proved require segment.is_priced(@prices) and segment.lies_in(flights)

  claim result <= floors.size

  run = segment.runs[k]
  var count: Size = 0, tile: Size = 0
  while tile < floors.size and @need(run.length, floors[tile]) <= run.length * @cheap_level {
    decreases floors.size - count

    // The lane varies, in case the pairings were added in a pattern.
    rank = Slot(run.first_rank + tile * lanes + tile % lanes)
    total = segment.price(k, rank, flights, @prices)
    if not @prices.is_below(floors[tile], total) { break }

    count = tile + 1
    tile = count + count / cheap_tiles_per_skip
  }

  if count >= min_cheap_tiles { count } else { 0 }
}

// Returns how many of a run's floors the top price can reach. A need can't always say, since it
// stops at max_level.
inline fn Sieve.reach(self, segment: Segment, k: Size) -> Size {
  proved require k < segment.runs.size and segment.is_priced(@prices)

  claim result <= segment.runs[k].floor_count()
  claim every index, item in segment.by_run[k] {
    if index >= result * lanes { not item.is_kept(@prices) }
  } by {
    if index >= result * lanes and item.is_kept(@prices) {
      later_is_in_reach(segment, k, result, index, @prices)
    }
  }

  length = u16(segment.runs[k].length)
  segment.floors_of(k).partition_point(floor => @prices.can_reach(floor, length))
}

// Adds a run's pairings in from..to.
inline fn push_candidates(
  segment: Segment,
  k: Size,
  from: Size,
  to: Size,
  edit found: List<Candidate>,
) {
  proved require k < segment.runs.size and to <= segment.runs[k].count() and are_in(found, segment)

  claim are_in(found, segment) and old found.size <= found.size
  claim found[..old found.size] == old found
  claim every index in from..to { has_rank(found, segment.runs[k].first_rank + index) }

  run = segment.runs[k]
  for index in from..to {
    found.push(Candidate { run: u16(k), rank: Slot(run.first_rank + index) })
  }
}

// A dearer tile is dropped sooner, so the depth falls along a run.
simd fn Sieve.plan_run(self, length: u8, start: u32, floors: [F16], edit jobs: List<Job>) {
  spec first_job = old jobs.size

  proved require 1 <= length <= tiles.max_tiled_length
  proved require start + floors.size * lanes * length <= tiles.max_tiled_size

  claim first_job <= jobs.size and jobs[..first_job] == old jobs
  claim @are_jobs(jobs[first_job..], length, start, floors)
  claim jobs.size - first_job == floors.size
    or @need(length, floors[jobs.size - first_job]) > length * @top

  needs = floors.map(floor => @need(length, floor))
  var tile: Size = 0, position: Size = start
  for rest in 0..Int(length) {
    invariant jobs.size == first_job + tile and jobs[..first_job] == old jobs and tile <= needs.size
    invariant rest == 0 or tile == needs.size or needs[tile] > rest * @top

    depth = length - rest
    most = @most(rest)
    survivor = pack(slack: rest * @top, rest: rest, position: depth * lanes)

    // From this need on, one column fewer is enough. With none left, the tile is out of reach.
    limit = (rest + 1) * @top + @likely_most[depth - 1] + 1
    while tile < needs.size and needs[tile] < limit {
      invariant @are_jobs(jobs[first_job..], length, start, floors)
      invariant position == start + tile * lanes * length

      job = Job { survivor: survivor + position, start: u32(position), need: needs[tile], most }
      proof fields_pack(job.survivor, rest * @top, rest, position + depth * lanes)
      jobs.push(job)
      position += lanes * length
      tile += 1
    }
  }
}
