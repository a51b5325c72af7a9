// Estimates what several jobs together would have recovered on one line's day.
import ./days { ChargedSlice, Day, Explanation }
import ./jobs { Job }
import ./repairs { Estimate }
import ./rounding { Parts }
import ./slices { Limit, Rate }

// A day that's ready to have lists of jobs tried on it. A report tries about a hundred, so each
// slice knows where its limits are in `limits`, and jobs are matched once for the whole day.
pub type Trial {
  pub readonly line_id: Int,
  pub readonly day: Explanation,
  pub readonly limits: List<Limit>,
  places: List<Places>,
}

// The positions of a slice's limits, and of those that it charges.
data Places { in_force: List<Size>, charged: List<Size> }

pub fn Trial.of(line_id: Int, logged: Day) -> Trial {
  var place_of = Map<Limit, Size>()
  for at, limit in logged.limits { place_of[limit] = at }

  day = days.explain(logged)
  places = day.slices.map(each => Places {
    in_force: each.slice.limits.map(limit => place_of[limit]),
    charged: each.charges.map(charge => place_of[charge.limit]),
  })

  Trial { line_id, day, limits: logged.limits, places }
}

pub fn Trial.estimate(self, work: [Job]) -> Estimate {
  capacity = @day.capacity_per_day
  rates = @limits.map(limit => jobs.rate_after(work, @line_id, capacity, limit))
  var lost: Size = 0, gained: Parts = 0
  for at, charged in @day.slices {
    lost += charged_to_raised(charged, @places[at].charged, rates)
    gained += gain(capacity, charged, @places[at].in_force, rates)
  }

  Estimate.of_day(lost, gained)
}

fn charged_to_raised(charged: ChargedSlice, places: [Size], rates: [Rate]) -> Size {
  var tonnes: Size = 0
  for at, charge in charged.charges {
    if rates[places[at]] > charge.limit.tonnes_per_day { tonnes += charge.tonnes }
  }

  tonnes
}

// What the slice lost, less what its limits would have cost at their new rates.
fn gain(capacity: Rate, charged: ChargedSlice, places: [Size], rates: [Rate]) -> Parts {
  var allowed = capacity
  for place in places { allowed = min(allowed, rates[place]) }

  micros = charged.slice.ends_at.micros() - charged.slice.starts_at.micros()
  max(charged.lost - (capacity - allowed) * micros, 0)
}
