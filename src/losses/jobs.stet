// The jobs in a repair plan, and what they do to a limit.
import ./repairs { Repair }
import ./slices { Limit, Rate }

// With no line, a job is done on every line. With a rate, it's a partial repair, which raises the
// limits that it matches to that rate and doesn't remove them.
pub data Job { repair: Repair, line_id: Int? = none, tonnes_per_day: Rate? = none }

pub spec fn Job.matches(self, line_id: Int, limit: Limit) -> Bool {
  @repair.is_of(limit) and (@line_id is none or @line_id == some(line_id))
}

pub spec fn is_changed(jobs: [Job], line_id: Int, limit: Limit) -> Bool {
  any job in jobs {
    job.matches(line_id, limit)
      and not (job.tonnes_per_day is some(rate) and limit.tonnes_per_day >= rate)
  }
}

// No job removes the limit, and it ends up at or below `rate`.
pub spec fn is_left_within(jobs: [Job], line_id: Int, limit: Limit, rate: Int) -> Bool {
  limit.tonnes_per_day <= rate and every job in jobs {
    if job.matches(line_id, limit) { job.tonnes_per_day is some(own) and own <= rate }
  }
}

// The best result that any job has for a limit.
pub spec fn best_rate(jobs: [Job], line_id: Int, capacity: Rate, limit: Limit) -> Int {
  claim result >= limit.tonnes_per_day
  claim every job in jobs {
    if job.matches(line_id, limit) { result >= (job.tonnes_per_day else capacity) }
  }

  claim result == limit.tonnes_per_day or any job in jobs {
    job.matches(line_id, limit) and result == (job.tonnes_per_day else capacity)
  }

  last = jobs.last() else return limit.tonnes_per_day
  earlier = best_rate(jobs[..jobs.size - 1], line_id, capacity, limit)
  if last.matches(line_id, limit) {
    max(earlier, last.tonnes_per_day else capacity)
  } else {
    earlier
  }
}

// The most that a line could make under some limits, once the jobs are done.
pub spec fn allowed_after(jobs: [Job], line_id: Int, capacity: Rate, limits: [Limit]) -> Int {
  claim result <= capacity
  claim every limit in limits { result <= best_rate(jobs, line_id, capacity, limit) }
  claim result == capacity
    or any limit in limits { result == best_rate(jobs, line_id, capacity, limit) }

  last = limits.last() else return capacity
  min(
    allowed_after(jobs, line_id, capacity, limits[..limits.size - 1]),
    best_rate(jobs, line_id, capacity, last),
  )
}

// What a line could make under one of its limits, once the jobs are done. A limit that's removed
// lets it run at capacity.
pub fn rate_after(jobs: [Job], line_id: Int, capacity: Rate, limit: Limit) -> Rate {
  claim result == best_rate(jobs, line_id, capacity, limit)

  var rate = limit.tonnes_per_day
  for job in jobs {
    if job.repair.removes(limit) and (job.line_id else line_id) == line_id {
      rate = max(rate, job.tonnes_per_day else capacity)
    }
  }

  rate
}
