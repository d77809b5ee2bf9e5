// Decides which tiles to price, and how many columns of each.
part of sieves

// Returns a job for each of a segment's tiles that is within reach.
inline fn Sieve.plan(self, segment: Segment) -> List<Job> {
  proved require segment.is_priced(@prices)

  claim @is_plan(result, segment, segment.runs.size)

  var jobs = List<Job>()
  jobs.reserve_exact(segment.floors.size)
  for k, run in segment.runs {
    // Each tiled pairing that a screen keeps, in the runs so far, has a job whose need it meets.
    invariant @is_plan(jobs, segment, k)

    if run.tiled > 0 {
      spec before = jobs
      start = run.start - segment.runs[0].start
      end = min(@reach(segment, k), run.tiled / lanes)
      floors = segment.floors_of(k)[..end]
      @plan_run(u8(run.length), u32(start), floors, edit jobs)
      proof one_run_more(self, segment, k, end, before, jobs[before.size..])
    }
  }

  jobs
}

// A dearer tile is dropped sooner, so the depth falls along a run.
simd fn Sieve.plan_run(self, length: u8, start: u32, floors: [F16], edit jobs: List<Job>) {
  spec first_job = old jobs.size

  proved require 1 <= length <= tiles.max_tiled_length
  proved require start + floors.size * lanes * length <= tiles.max_tiled_size

  claim first_job <= jobs.size and jobs[..first_job] == old jobs
  claim @are_jobs(jobs[first_job..], length, start, floors)
  claim jobs.size - first_job == floors.size
    or @need(length, floors[jobs.size - first_job]) > length * @top

  needs = floors.map(floor => @need(length, floor))
  var tile: Size = 0, position: Size = start
  for rest in 0..Int(length) {
    invariant jobs.size == first_job + tile and jobs[..first_job] == old jobs and tile <= needs.size
    invariant rest == 0 or tile == needs.size or needs[tile] > rest * @top

    depth = length - rest
    most = @most(rest)
    survivor = ((rest * @top) << 32) + (rest << 24) + depth * lanes

    // From this need on, one column fewer is enough. With none left, the tile is out of reach.
    limit = (rest + 1) * @top + @likely_most[depth - 1] + 1
    while tile < needs.size and needs[tile] < limit {
      invariant @are_jobs(jobs[first_job..], length, start, floors)
      invariant position == start + tile * lanes * length

      job = Job { survivor: survivor + position, start: u32(position), need: needs[tile], most }
      proof fields_pack(job.survivor, rest * @top, rest, position + depth * lanes)
      jobs.push(job)
      position += lanes * length
      tile += 1
    }
  }
}
