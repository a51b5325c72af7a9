// These tie the rates that a trial looks up by position to the jobs and the limits themselves.
part of trials

spec fn Trial.has_rates(self, work: [Job], rates: [Rate]) -> Bool {
  rates.size == @limits.size and every i, limit in @limits {
    rates[i] == jobs.best_rate(work, @line_id, @day.capacity_per_day, limit)
  }
}

// The tonnes in the first `count` charges, of those whose limits now have a higher rate.
spec fn sum_of_raised(charged: ChargedSlice, places: [Size], rates: [Rate], count: Int) -> Int {
  if not (0 < count <= min(charged.charges.size, places.size)) { return 0 }
  charge = charged.charges[count - 1]
  is_raised = rates.get(places[count - 1]) is some(rate) and rate > charge.limit.tonnes_per_day
  sum_of_raised(charged, places, rates, count - 1) + if is_raised { Int(charge.tonnes) } else { 0 }
}

proof fn rates_say_what_changed(trial: Trial, at: Size, work: [Job], rates: [Rate], count: Int) {
  require at < trial.day.slices.size and trial.has_rates(work, rates)
  require 0 <= count <= trial.day.slices[at].charges.size

  spec charged = trial.day.slices[at]
  claim sum_of_raised(charged, trial.places[at].charged, rates, count)
    == charged.charges[..count].sum(
      charge => if jobs.is_changed(work, trial.line_id, charge.limit) {
        Int(charge.tonnes)
      } else {
        0
      }
    )

  if count > 0 {
    rates_say_what_changed(trial, at, work, rates, count - 1)

    // A limit that's charged is below capacity, so any job that changes it raises its rate.
    limit = charged.charges[count - 1].limit
    prove jobs.is_changed(work, trial.line_id, limit)
      == (jobs.best_rate(work, trial.line_id, trial.day.capacity_per_day, limit)
        > limit.tonnes_per_day)
  }
}

spec fn is_lowest(rate: Int, capacity: Rate, places: [Size], rates: [Rate]) -> Bool {
  rate <= capacity
    and (every place in places { place < rates.size and rate <= rates[place] })
    and (rate == capacity or any place in places { place < rates.size and rate == rates[place] })
}

proof fn rates_say_what_is_allowed(
  trial: Trial,
  at: Size,
  work: [Job],
  rates: [Rate],
  lowest: Rate,
) {
  require at < trial.day.slices.size and trial.has_rates(work, rates)
  require is_lowest(lowest, trial.day.capacity_per_day, trial.places[at].in_force, rates)

  spec limits = trial.day.slices[at].slice.limits
  claim lowest == jobs.allowed_after(work, trial.line_id, trial.day.capacity_per_day, limits)
}

proof fn more_jobs_gain_no_less(
  capacity: Rate,
  charged: ChargedSlice,
  line_id: Int,
  fewer: [Job],
  more: [Job],
) {
  require every job in fewer { more.has(job) }
  claim exact_gain(capacity, charged, line_id, fewer)
    <= exact_gain(capacity, charged, line_id, more)
}

proof fn absent_item_leaves_slice(
  capacity: Rate,
  charged: ChargedSlice,
  places: Places,
  limits: [Limit],
  line_id: Int,
  work: [Job],
  item: Int,
) {
  require places.locate(charged, limits) and every limit in limits { limit.equipment_id != item }

  spec more = work + [Job { repair: :equipment(item) }]
  claim exact_gain(capacity, charged, line_id, more) == exact_gain(capacity, charged, line_id, work)
  claim charged_in(charged, line_id, more) == charged_in(charged, line_id, work)
}
