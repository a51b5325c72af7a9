// The jobs in a repair plan, and what they do to a limit.
import ./repairs { Repair }
import ./slices { Limit, Rate }

// With no line, a job is done on every line. With a rate, it's a partial repair, which raises the
// limits that it matches to that rate and doesn't remove them.
pub data Job { repair: Repair, line_id: Int? = none, tonnes_per_day: Rate? = none }

// What a line could make under one of its limits, once the jobs are done. A limit that's removed
// lets it run at capacity.
pub fn rate_after(jobs: [Job], line_id: Int, capacity: Rate, limit: Limit) -> Rate {
  var rate = limit.tonnes_per_day
  for job in jobs {
    if job.repair.removes(limit) and (job.line_id else line_id) == line_id {
      rate = max(rate, job.tonnes_per_day else capacity)
    }
  }

  rate
}
