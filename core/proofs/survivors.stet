// Why following survivors loses no pairing that meets its need.
//
// A pairing is known by the position of its last flight. It is tracked while that is among the
// finished, or while it has a survivor that is due to finish.
part of sieves

spec fn position_of(survivor: Int) -> Int { survivor % (1 << 24) }

spec fn rest_of(survivor: Int) -> Int { survivor / (1 << 24) % 256 }

spec fn slack_of(survivor: Int) -> Int { survivor / (1 << 32) }

// The position one column past the pairing's last flight.
spec fn stop_of(survivor: Int) -> Int { position_of(survivor) + rest_of(survivor) * lanes }

// A survivor takes at most an advance for each of its other flights, and one to finish.
spec fn advances_left(survivors: [Survivor]) -> Int {
  claim result >= 0

  survivors.sum(survivor => max(rest_of(survivor), 0) + 1)
}

// Where the job's tile ends.
spec fn Job.stop(self) -> Int { stop_of(@survivor) }

spec fn Job.seed(self, lane: Int, need: Int) -> Int { @survivor + lane - need * (1 << 32) }

spec fn Sieve.is_job(self, job: Job) -> Bool {
  job.start < job.end()
    and (job.end() - job.start) % lanes == 0
    and job.stop() < 1 << 23
    and slack_of(job.survivor) == rest_of(job.survivor) * @top
    and job.most == min(slack_of(job.survivor), max_level)
}

// Whether there is a level for each flight in from..to.
spec fn Sieve.can_read<W: Width>(self, flights: [W], from: Int, to: Int) -> Bool {
  0 <= from and to <= flights.size and every at in from..to { flights[at].flight() < @levels.size }
}

spec fn Sieve.level_at<W: Width>(self, flights: [W], at: Int) -> Int {
  if flights.get(at) is some(stored) and stored.flight() < @levels.size {
    @levels[stored.flight()]
  } else {
    0
  }
}

// What one lane's levels add up to, from a position until `stop`.
spec fn Sieve.gain<W: Width>(self, flights: [W], at: Int, stop: Int) -> Int {
  decreases stop - at

  claim result >= 0

  if at >= stop { 0 } else { @level_at(flights, at) + @gain(flights, at + lanes, stop) }
}

// Whether a pairing of the job's tile has its last flight here, and meets the job's need.
spec fn Sieve.finishes<W: Width>(self, flights: [W], job: Job, last: Int) -> Bool {
  lane = last + lanes - job.stop()
  0 <= lane < lanes and job.need <= @gain(flights, job.start + lane, last + lanes)
}

// Whether each lane that meets the job's need gets the rest of it from the columns at `at` and on.
spec fn Sieve.are_needs<W: Width>(
  self,
  flights: [W],
  job: Job,
  at: Int,
  needs: [u16; lanes],
) -> Bool {
  opaque

  every lane in 0..lanes {
    if job.need <= @gain(flights, job.start + lane, job.stop() + lane) {
      needs[lane] <= @gain(flights, at + lane, job.stop() + lane)
    }
  }
}

spec fn are_alive(job: Job, needs: [u16; lanes], left: u32) -> Bool {
  every lane in 0..lanes { needs[lane] <= job.most or not has_bit32(left, lane) }
}

// Whether `out` has only the lanes that are alive, and all of those that aren't in `left`.
spec fn are_survivors(job: Job, needs: [u16; lanes], left: u32, out: [Survivor]) -> Bool {
  (every survivor in out { is_seed(job, needs, survivor) }) and every lane in 0..lanes {
    needs[lane] > job.most
      or has_bit32(left, lane)
      or any survivor in out { survivor == job.seed(lane, needs[lane]) }
  }
}

spec fn is_seed(job: Job, needs: [u16; lanes], survivor: Int) -> Bool {
  lane = (survivor - job.survivor).floor_mod(lanes)
  needs[lane] <= job.most and survivor == job.seed(lane, needs[lane])
}

spec fn is_in_tile(jobs: [Job], from: Int, last: Int) -> Bool {
  any job in jobs { job.start <= from and job.start <= last < job.stop() }
}

spec fn is_followed(jobs: [Job], survivor: Int) -> Bool {
  0 <= survivor < 1 << 59
    and lanes <= stop_of(survivor) < 1 << 24
    and is_in_tile(jobs, position_of(survivor), stop_of(survivor) - lanes)
}

spec fn are_in_tiles(jobs: [Job], survivors: [Survivor], finished: [Size]) -> Bool {
  (every survivor in survivors { is_followed(jobs, survivor) })
    and every last in finished { is_in_tile(jobs, last, last) }
}

// Whether the survivor is this pairing's, and its other flights meet what it still needs.
spec fn Sieve.is_due<W: Width>(self, flights: [W], last: Int, survivor: Int) -> Bool {
  opaque

  survivor >= 0
    and stop_of(survivor) == last + lanes
    and rest_of(survivor) * @top
      <= slack_of(survivor) + @gain(flights, position_of(survivor), last + lanes)
}

spec fn Sieve.is_tracked<W: Width>(
  self,
  flights: [W],
  last: Size,
  survivors: [Survivor],
  finished: [Size],
) -> Bool {
  opaque

  finished.has(last) or any survivor in survivors { @is_due(flights, last, survivor) }
}

spec fn Sieve.tracks<W: Width>(
  self,
  flights: [W],
  jobs: [Job],
  survivors: [Survivor],
  finished: [Size],
) -> Bool {
  every job in jobs {
    every last: Size {
      if @finishes(flights, job, last) { @is_tracked(flights, last, survivors, finished) }
    }
  }
}

spec fn Sieve.advanced<W: Width>(self, flights: [W], survivor: Int) -> Int {
  survivor + lanes - (1 << 24) + (@level_at(flights, position_of(survivor)) - @top) * (1 << 32)
}

proof fn fields_are_bits(survivor: Survivor) {
  require survivor >= 0

  claim survivor & position_mask == position_of(survivor)
  claim ((survivor & rest_mask) == 0) == (rest_of(survivor) == 0)
}

proof fn fields_pack(survivor: Int, slack: Int, rest: Int, position: Int) {
  require 0 <= slack and 0 <= rest < 256 and 0 <= position < 1 << 24
  require survivor == slack * (1 << 32) + rest * (1 << 24) + position

  claim slack_of(survivor) == slack
    and rest_of(survivor) == rest
    and position_of(survivor) == position
}

proof fn lowest_bit_goes(left: u32) {
  spec lowest = left.trailing_zeros() % lanes

  claim 0 <= left.count_ones() <= lanes and (left.count_ones() == 0) == (left == 0) by bits
  claim (left & (left -% 1)).count_ones() == max(left.count_ones() - 1, 0) by bits
  claim left == 0 or has_bit32(left, lowest) by bits
  claim every lane in 0..32 {
    has_bit32(left & (left -% 1), lane) == (has_bit32(left, lane) and lane != lowest)
  } by bits
}

proof fn gain_is_limited<W: Width>(sieve: Sieve, flights: [W], at: Int, count: Int) {
  require count >= 0

  claim sieve.gain(flights, at, at + count * lanes) <= count * sieve.top
  decreases count

  if count > 0 { gain_is_limited(sieve, flights, at + lanes, count - 1) }
}

// An advance stays in the pairing's lane, and never rules out one that is due.
proof fn one_advance<W: Width>(sieve: Sieve, flights: [W], jobs: [Job], survivor: Int) {
  require every job in jobs { sieve.can_read(flights, job.start, job.stop()) }
  require is_followed(jobs, survivor) and rest_of(survivor) > 0

  spec position = position_of(survivor)
  spec next = sieve.advanced(flights, survivor)

  claim position < flights.size and flights[position].flight() < sieve.levels.size
  claim -(1 << 59) <= next < survivor and (next < 0 or is_followed(jobs, next))
  claim next < 0 or rest_of(next) == rest_of(survivor) - 1
  claim every last: Size {
    if sieve.is_due(flights, last, survivor) { next >= 0 and sieve.is_due(flights, last, next) }
  }

  spec rest = rest_of(survivor) - 1
  gain_is_limited(sieve, flights, position + lanes, rest)
}

// A lane that survives its tile's first columns carries on from the next, and is due if it
// finishes.
proof fn lane_is_seeded<W: Width>(
  sieve: Sieve,
  flights: [W],
  job: Job,
  needs: [u16; lanes],
  lane: Int,
) {
  require sieve.is_job(job)
    and sieve.are_needs(flights, job, job.end(), needs)
    and 0 <= lane < lanes

  spec seed = job.seed(lane, needs[lane])
  spec last = job.stop() + lane - lanes

  claim if needs[lane] <= job.most {
    0 <= seed < 1 << 59 and position_of(seed) == job.end() + lane and stop_of(seed) == last + lanes
  }

  claim if sieve.finishes(flights, job, last) {
    needs[lane] <= job.most and sieve.is_due(flights, last, seed)
  }

  spec rest = rest_of(job.survivor)
  gain_is_limited(sieve, flights, job.end() + lane, rest)
}

proof fn one_job_more<W: Width>(
  sieve: Sieve,
  flights: [W],
  jobs: [Job],
  i: Int,
  needs: [u16; lanes],
  before: [Survivor],
  seeds: [Survivor],
  finished: [Size],
) {
  require 0 <= i < jobs.size and sieve.is_job(jobs[i])
  require sieve.are_needs(flights, jobs[i], jobs[i].end(), needs)
  require are_survivors(jobs[i], needs, 0, seeds)
  require are_in_tiles(jobs, before, finished)
    and sieve.tracks(flights, jobs[..i], before, finished)

  claim are_in_tiles(jobs, before + seeds, finished)
  claim sieve.tracks(flights, jobs[..i + 1], before + seeds, finished)

  spec job = jobs[i]

  prove every last: Size {
    if sieve.finishes(flights, job, last) {
      sieve.is_tracked(flights, last, before + seeds, finished)
    }
  } by {
    spec lane = last + lanes - job.stop()
    lane_is_seeded(sieve, flights, job, needs, lane)
  }
}
