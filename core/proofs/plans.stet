// Why each pairing that a screen keeps is a candidate, or is in a tile that has a job, and
// finishes.
part of sieves

// Whether the job is for the tile at `start`, whose lowest cost is `floor`.
spec fn Sieve.is_job_for(self, job: Job, length: Int, start: Int, floor: F16) -> Bool {
  opaque

  @is_job(job)
    and job.start == start
    and job.stop() == start + lanes * length
    and @is_need(job.need, length, floor)
}

// Whether the jobs are for a run's first tiles.
spec fn Sieve.are_jobs(self, jobs: [Job], length: Int, start: Int, floors: [F16]) -> Bool {
  jobs.size <= floors.size and every tile, job in jobs {
    @is_job_for(job, length, start + tile * lanes * length, floors[tile])
  }
}

// Whether the positions in from..to are all in the tiles of one run.
spec fn is_tiled(segment: Segment, from: Int, to: Int) -> Bool {
  any run in segment.runs {
    run.start <= from and to <= run.start + run.tiled * run.length
  }
}

// Whether the tile at `start` has a job whose need the pairing meets.
spec fn Sieve.is_planned(self, jobs: [Job], start: Int, item: Item) -> Bool {
  any job in jobs {
    job.start == start
      and job.stop() == start + lanes * item.flights.size
      and job.need <= @level_sum(item.flights)
  }
}

// Whether a run's pairing is in a tile that has a job whose need it meets.
spec fn Sieve.has_job(self, jobs: [Job], segment: Segment, k: Int, index: Int) -> Bool {
  require 0 <= k < segment.runs.size and 0 <= index < segment.by_run[k].size

  run = segment.runs[k]
  start = run.start - segment.runs[0].start + index / lanes * lanes * run.length
  index < run.tiled and @is_planned(jobs, start, segment.by_run[k][index])
}

spec fn Sieve.are_jobs_in(self, jobs: [Job], segment: Segment) -> Bool {
  start = segment.runs[0].start
  every job in jobs {
    @is_job(job) and is_tiled(segment, start + job.start, start + job.stop())
  }
}

// Whether the jobs are for the segment's tiles, and with the candidates cover what a screen keeps
// of its first runs.
spec fn Sieve.is_plan(self, jobs: [Job], found: [Candidate], segment: Segment, count: Int) -> Bool {
  @are_jobs_in(jobs, segment) and every k, run in segment.runs {
    every index, item in segment.by_run[k] {
      if k < count and item.is_kept(@prices) {
        has_rank(found, run.first_rank + index) or @has_job(jobs, segment, k, index)
      }
    }
  }
}

// Whether it has the pairing that the flight at this position belongs to.
spec fn has_position(found: [Candidate], segment: Segment, position: Int) -> Bool {
  every run in segment.runs {
    if run.start <= position < run.end {
      has_rank(found, run.first_rank + tiles.index_at(position - run.start, run.length))
    }
  }
}

// A floor's need holds for the pairings of its own tile, and of all the later ones.
proof fn later_meet_need(sieve: Sieve, segment: Segment, k: Int, tile: Int, need: u16, index: Int) {
  require 0 <= k < segment.runs.size and segment.is_priced(sieve.prices)
  require 0 <= tile * lanes <= index < segment.by_run[k].size

  spec run = segment.runs[k]
  spec item = segment.by_run[k][index]

  require sieve.is_need(need, run.length, segment.by_run[k][tile * lanes].cost)

  claim item.flights.size == run.length
  claim if item.is_kept(sieve.prices) {
    need <= sieve.level_sum(item.flights) <= run.length * sieve.top
  }

  prove segments.is_run_of(run, segment.by_run[k], segment.floors)
  if item.is_kept(sieve.prices) {
    kept_meets_need(sieve, item, need, segment.by_run[k][tile * lanes].cost)
  }
}

proof fn later_is_in_reach(segment: Segment, k: Int, tile: Int, index: Int, round: Prices) {
  require 0 <= k < segment.runs.size and segment.is_priced(round)
  require 0 <= tile * lanes <= index < segment.by_run[k].size
  require segment.by_run[k][index].is_kept(round)

  spec floor = segment.by_run[k][tile * lanes].cost

  claim costs.is_lowest(floor) or round.exceeds(segment.runs[k].length * round.top, floor)

  items.kept_is_in_reach(segment.by_run[k][index], floor, round)
}

proof fn rest_is_out_of_reach(sieve: Sieve, segment: Segment, k: Int, tile: Int, need: u16) {
  require 0 <= k < segment.runs.size and segment.is_priced(sieve.prices)
  require 0 <= tile * lanes < segment.by_run[k].size
  require sieve.is_need(need, segment.runs[k].length, segment.by_run[k][tile * lanes].cost)
  require need > segment.runs[k].length * sieve.top

  claim every index, item in segment.by_run[k] {
    if index >= tile * lanes { not item.is_kept(sieve.prices) }
  } by {
    later_meet_need(sieve, segment, k, tile, need, index)
  }
}

// The jobs that plan_run makes for a run's tiles in from..to cover what a screen keeps of them.
proof fn jobs_cover_tiles(
  sieve: Sieve,
  segment: Segment,
  k: Size,
  from: Size,
  to: Size,
  added: [Job],
) {
  require k < segment.runs.size and segment.is_priced(sieve.prices)
  require from < to and to * lanes <= segment.runs[k].tiled

  spec run = segment.runs[k]
  spec start = run.start - segment.runs[0].start + from * lanes * run.length
  spec floors = segment.floors_of(k)[from..to]

  require sieve.are_jobs(added, run.length, start, floors)
  require added.size == floors.size
    or sieve.need(run.length, floors[added.size]) > run.length * sieve.top

  claim sieve.are_jobs_in(added, segment)
  claim every index, item in segment.by_run[k] {
    if from * lanes <= index < to * lanes and item.is_kept(sieve.prices) {
      sieve.has_job(added, segment, k, index)
    }
  }

  prove every tile, job in added {
    sieve.is_job(job)
      and is_tiled(segment, segment.runs[0].start + job.start, segment.runs[0].start + job.stop())
  } by {
    prove sieve.is_job_for(job, run.length, start + tile * lanes * run.length, floors[tile])
  }

  if added.size < floors.size {
    spec need = sieve.need(run.length, floors[added.size])
    rest_is_out_of_reach(sieve, segment, k, from + added.size, need)
  }

  prove every index, item in segment.by_run[k] {
    if from * lanes <= index < to * lanes and item.is_kept(sieve.prices) {
      sieve.has_job(added, segment, k, index)
    }
  } by {
    spec tile = index / lanes - from
    prove sieve.is_job_for(added[tile], run.length, start + tile * lanes * run.length, floors[tile])
    later_meet_need(sieve, segment, k, from + tile, added[tile].need, index)
  }
}

// More jobs and candidates cover all that the earlier ones did.
proof fn plan_grows(
  sieve: Sieve,
  segment: Segment,
  k: Size,
  old_jobs: [Job],
  old_found: [Candidate],
  jobs: [Job],
  found: [Candidate],
) {
  require k < segment.runs.size and sieve.is_plan(old_jobs, old_found, segment, k)
  require old_jobs.size <= jobs.size and jobs[..old_jobs.size] == old_jobs
  require old_found.size <= found.size and found[..old_found.size] == old_found
  require sieve.are_jobs_in(jobs[old_jobs.size..], segment)
  require every index, item in segment.by_run[k] {
    if item.is_kept(sieve.prices) {
      has_rank(found, segment.runs[k].first_rank + index)
        or sieve.has_job(jobs[old_jobs.size..], segment, k, index)
    }
  }

  claim sieve.is_plan(jobs, found, segment, k + 1)
}

proof fn job_can_be_read<W: Width>(sieve: Sieve, flights: [W], segment: Segment, job: Job) {
  spec start = segment.runs[0].start

  require segment.lies_in(flights) and segment.is_priced(sieve.prices) and start <= flights.size
  require is_tiled(segment, start + job.start, start + job.stop())

  claim sieve.can_read(flights[start..], job.start, job.stop())

  spec k = segment.runs.find_where(run => {
    run.start <= start + job.start and start + job.stop() <= run.start + run.tiled * run.length
  }) else never

  spec run = segment.runs[k]
  prove every at in job.start..job.stop() { flights[start + at].flight() < sieve.levels.size } by {
    flight_is_priced(flights, segment, k, start + at - run.start, sieve.prices)
  }
}

proof fn flight_is_priced<W: Width>(
  flights: [W],
  segment: Segment,
  k: Int,
  at: Int,
  round: Prices,
) {
  require 0 <= k < segment.runs.size and segment.lies_in(flights) and segment.is_priced(round)

  spec run = segment.runs[k]

  require 0 <= at < run.tiled * run.length

  claim run.start + at < flights.size and flights[run.start + at].flight() < round.by_flight.size

  // The position is one of some pairing's flights, and all of those are priced.
  tiles.index_is_tiled(at, run.length, run.tiled)
  spec (index, column) = (tiles.index_at(at, run.length), tiles.column_at(at, run.length))
  segments.is_located(segment, k, index, flights)
  prove flights[run.start + at].flight() == segment.by_run[k][index].flights[column]
}

proof fn gain_is_level_sum<W: Width>(sieve: Sieve, stored: [W], at: Int, flights: [u32]) {
  require items.lie_in(flights, stored, at, lanes)

  claim sieve.gain(stored, at, at + flights.size * lanes) == sieve.level_sum(flights)
  decreases flights.size

  if flights.size > 0 { gain_is_level_sum(sieve, stored, at + lanes, flights[1..]) }
}

proof fn run_is_sifted<W: Width>(
  sieve: Sieve,
  flights: [W],
  segment: Segment,
  k: Int,
  jobs: [Job],
  finished: [Size],
  found: [Candidate],
) {
  spec start = segment.runs[0].start

  require 0 <= k < segment.runs.size and segment.lies_in(flights) and start <= flights.size
  require sieve.is_plan(jobs, found, segment, segment.runs.size)
  require every last in finished { has_position(found, segment, start + last) }
  require every job in jobs {
    every last: Size {
      if sieve.finishes(flights[start..], job, last) { finished.has(last) }
    }
  }

  claim sieve.has_kept(found, segment.runs[k], segment.by_run[k])

  spec run = segment.runs[k]
  prove every index, item in segment.by_run[k] {
    if sieve.has_job(jobs, segment, k, index) { has_rank(found, run.first_rank + index) }
  } by {
    spec tile_start = run.start - start + index / lanes * lanes * run.length
    spec first = tile_start + index % lanes
    spec last = first + (run.length - 1) * lanes
    segments.is_located(segment, k, index, flights)
    spec job = jobs.first_where(each => {
      each.start == tile_start
        and each.stop() == tile_start + lanes * item.flights.size
        and each.need <= sieve.level_sum(item.flights)
    }) else never

    gain_is_level_sum(sieve, flights[start..], first, item.flights)
    prove sieve.finishes(flights[start..], job, last) and finished.has(Size(last))
    tiles.last_leads_back(index, run.length)
  }
}
