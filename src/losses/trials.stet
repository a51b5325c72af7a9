// Estimates what several jobs together would have recovered on one line's day.
part proofs/trials

import ./charges
import ./days { Day, Explanation }
import ./dealing { ChargedSlice }
import ./jobs { Job }
import ./repairs { Estimate, Repair }
import ./rounding { Parts }
import ./slices { Limit, Rate }

// A day that's ready to have lists of jobs tried on it. A report tries about a hundred, so each
// slice knows where its limits are in `limits`, and jobs are matched once for the whole day.
pub type Trial {
  pub readonly line_id: Int,
  pub readonly day: Explanation,
  pub readonly limits: List<Limit>,
  places: List<Places>,
}
  claim @is_laid_out()

spec fn Trial.is_laid_out(self) -> Bool {
  @places.size == @day.slices.size
    and every i, each in @day.slices { @places[i].locate(each, @limits) }
}

// The positions of a slice's limits, and of those that it charges.
data Places { in_force: List<Size>, charged: List<Size> }

spec fn Places.locate(self, charged: ChargedSlice, limits: [Limit]) -> Bool {
  @in_force.size == charged.slice.limits.size
    and @charged.size == charged.charges.size
    and (every i, limit in charged.slice.limits { limits.get(@in_force[i]) == some(limit) })
    and every i, charge in charged.charges { limits.get(@charged[i]) == some(charge.limit) }
}

pub fn Trial.of(line_id: Int, logged: Day) -> Trial {
  claim result.line_id == line_id and result.day == days.explain(logged)

  var place_of = Map<Limit, Size>()
  for at, limit in logged.limits {
    invariant every key, place in place_of { logged.limits.get(place) == some(key) }

    place_of[limit] = at
  }

  day = days.explain(logged)
  var places = List<Places>()
  for at, each in day.slices {
    invariant places.size == at
      and every i in 0..at { places[i].locate(day.slices[i], logged.limits) }

    places.push(Places.of(each, place_of))
  }

  Trial { line_id, day, limits: logged.limits, places }
}

fn Places.of(charged: ChargedSlice, place_of: Map<Limit, Size>) -> Places {
  claim result.in_force.size == charged.slice.limits.size
    and every i, limit in charged.slice.limits { place_of.get(limit) == some(result.in_force[i]) }
  claim result.charged.size == charged.charges.size
    and every i, charge in charged.charges { place_of.get(charge.limit) == some(result.charged[i]) }

  Places {
    in_force: charged.slice.limits.map(limit => place_of[limit]),
    charged: charged.charges.map(charge => place_of[charge.limit]),
  }
}

// The tonnes that a line's day charged to the limits that some jobs change.
pub spec fn charged_to(day: Explanation, line_id: Int, work: [Job]) -> Int {
  claim 0 <= result <= day.balance.explained

  day.slices.sum(each => charged_in(each, line_id, work))
}

spec fn charged_in(charged: ChargedSlice, line_id: Int, work: [Job]) -> Int {
  claim 0 <= result <= charged.charges.sum(charge => charge.tonnes)

  charged.charges.sum(charge => if jobs.is_changed(work, line_id, charge.limit) {
    Int(charge.tonnes)
  } else {
    0
  })
}

// The tonnes that some jobs would have recovered on a line's day.
pub spec fn recovered_by(day: Explanation, line_id: Int, work: [Job]) -> Int {
  claim 0 <= result <= charged_to(day, line_id, work)

  exact = day.slices.sum(each => exact_gain(day.capacity_per_day, each, line_id, work))
  min(rounding.rounded(exact), charged_to(day, line_id, work))
}

spec fn exact_gain(capacity: Rate, charged: ChargedSlice, line_id: Int, work: [Job]) -> Int {
  allowed = jobs.allowed_after(work, line_id, capacity, charged.slice.limits)
  max(charged.lost - (capacity - allowed) * charged.slice.length(), 0)
}

pub fn Trial.estimate(self, work: [Job]) -> Estimate {
  claim result.lost == charged_to(@day, @line_id, work)
  claim result.recoverable == recovered_by(@day, @line_id, work)

  capacity = @day.capacity_per_day
  rates = @limits.map(limit => jobs.rate_after(work, @line_id, capacity, limit))
  var lost: Size = 0, gained: Parts = 0
  for at, charged in @day.slices {
    invariant gained == @day.slices[..at].sum(each => exact_gain(capacity, each, @line_id, work))

    proof rates_say_what_changed(self, at, work, rates, charged.charges.size)
    lost += charged_to_raised(charged, @places[at].charged, rates)
    allowed = lowest_rate(capacity, @places[at].in_force, rates)
    proof rates_say_what_is_allowed(self, at, work, rates, allowed)
    gained += gain(capacity, charged, allowed)
  }

  Estimate.of_day(lost, gained)
}

fn charged_to_raised(charged: ChargedSlice, places: [Size], rates: [Rate]) -> Size {
  claim result == sum_of_raised(charged, places, rates, charged.charges.size)

  var tonnes: Size = 0
  for at, charge in charged.charges {
    if rates[places[at]] > charge.limit.tonnes_per_day { tonnes += charge.tonnes }
  }

  tonnes
}

fn lowest_rate(capacity: Rate, places: [Size], rates: [Rate]) -> Rate {
  claim is_lowest(result, capacity, places, rates)

  var lowest = capacity
  for place in places { lowest = min(lowest, rates[place]) }
  lowest
}

// What the slice lost, less what it would have lost at the rate that's now allowed.
fn gain(capacity: Rate, charged: ChargedSlice, allowed: Rate) -> Parts {
  max(charged.lost - (capacity - allowed) * charged.slice.micros(), 0)
}

// ## The rules for plans

// A slice never gains what would take the line past a limit that's left, or that's only raised.
pub proof fn stays_within_what_is_left(day: Explanation, line_id: Int, work: [Job], rate: Int) {
  claim every each in day.slices {
    every limit in each.slice.limits {
      if jobs.is_left_within(work, line_id, limit, rate) {
        exact_gain(day.capacity_per_day, each, line_id, work)
          <= (rate - charges.allowed_rate(day.capacity_per_day, each.slice.limits))
            * each.slice.length()
      }
    }
  }
}

// Only which jobs there are matters, so this also covers their order and any repeats.
pub proof fn more_jobs_recover_no_less(day: Explanation, line_id: Int, fewer: [Job], more: [Job]) {
  require every job in fewer { more.has(job) }
  claim charged_to(day, line_id, fewer) <= charged_to(day, line_id, more)
  claim recovered_by(day, line_id, fewer) <= recovered_by(day, line_id, more)

  capacity = day.capacity_per_day
  prove every each in day.slices {
    exact_gain(capacity, each, line_id, fewer) <= exact_gain(capacity, each, line_id, more)
  } by {
    more_jobs_gain_no_less(capacity, each, line_id, fewer, more)
  }

  sum_le(
    day.slices,
    each => exact_gain(capacity, each, line_id, fewer),
    each => exact_gain(capacity, each, line_id, more),
  )
  prove every each in day.slices {
    charged_in(each, line_id, fewer) <= charged_in(each, line_id, more)
  }
}

pub proof fn one_job_is_its_repair(day: Explanation, line_id: Int, repair: Repair) {
  claim charged_to(day, line_id, [Job { repair }]) == repairs.charged_to(day, repair)
  claim recovered_by(day, line_id, [Job { repair }]) == repairs.recovered_by(day, repair)

  prove every each in day.slices {
    exact_gain(day.capacity_per_day, each, line_id, [Job { repair }])
      == repairs.exact_gain(day.capacity_per_day, each, repair)
  }
}

// An item that has no limit on a day adds nothing to it.
pub proof fn absent_item_adds_nothing(trial: Trial, work: [Job], item: Int) {
  require every limit in trial.limits { limit.equipment_id != item }

  spec more = work + [Job { repair: :equipment(item) }]
  claim recovered_by(trial.day, trial.line_id, more) == recovered_by(trial.day, trial.line_id, work)

  (capacity, line_id) = (trial.day.capacity_per_day, trial.line_id)
  prove every i, each in trial.day.slices {
    exact_gain(capacity, each, line_id, more) == exact_gain(capacity, each, line_id, work)
      and charged_in(each, line_id, more) == charged_in(each, line_id, work)
  } by {
    absent_item_leaves_slice(capacity, each, trial.places[i], trial.limits, line_id, work, item)
  }

  sum_same(
    trial.day.slices,
    each => exact_gain(capacity, each, line_id, more),
    each => exact_gain(capacity, each, line_id, work),
  )
  sum_same(
    trial.day.slices,
    each => charged_in(each, line_id, more),
    each => charged_in(each, line_id, work),
  )
}
