// Checks the rules against a slow model, which goes through a day hour by hour and shares no code
// with them.
import ./days { Day }
import ./jobs { Job }
import ./outcomes { Addition, Outcome }
import ./repairs { Grouping, Repair }
import ./samples { hour }
import ./slices { Limit, Rate }
import ./tally { Tally }
import ./trials { Trial }

// The model doesn't round. Rates are in steps of 1,440 tonnes an hour, so that a quarter of any
// hour's loss splits evenly among up to three items, and then among their six limits.
const step = 1440
const capacity_steps = 4

type Few = Int where 0 <= it <= 2
type Steps = Int where 0 <= it <= 5
type Hour = Int where -2 <= it <= 26
type Quarters = Int where 0 <= it <= 10

data Drawn { equipment: Few, cause: Few, steps: Steps, from: Hour, to: Hour? }
type DrawnDay = List<Drawn> where it.size <= 6

fn Drawn.covers(self, at: Int) -> Bool { @from <= at and at < (@to else 99) }

fn Drawn.is_fixed_by(self, repair: Repair) -> Bool {
  [Repair.equipment(@equipment), Repair.cause(@cause), Repair.both(@equipment, @cause)].has(repair)
}

fn hourly_loss(drawn: [Drawn], at: Int) -> Int {
  var worst = 0
  for each in drawn {
    if each.covers(at) { worst = max(worst, (capacity_steps - each.steps) * step) }
  }

  worst
}

const stopped_hour = capacity_steps * step

// What the limits imply in the hours when the line was stopped, and in the others.
fn implied_losses(drawn: [Drawn]) -> (Int, Int) {
  hours = List.filled_by(24, at => hourly_loss(drawn, at))
  (
    hours.filter(loss => loss == stopped_hour).sum(),
    hours.filter(loss => loss < stopped_hour).sum(),
  )
}

// `after` gives what some work leaves of a limit, which is none if it removes it.
fn model_estimate(drawn: [Drawn], shortfall: Int, after: fn(Drawn) -> Drawn?) -> (Int, Int) {
  (stops, slowdowns) = implied_losses(drawn)
  var lost = 0, recoverable = 0
  for at in 0..24 {
    implied = hourly_loss(drawn, at)
    if implied == 0 { continue }
    real = if implied == stopped_hour {
      implied * min(shortfall, stops) / stops
    } else {
      implied * (shortfall - stops).clamp(0, slowdowns) / slowdowns
    }

    tied = drawn.filter(each => hourly_loss([each], at) == implied)
    items = Set.of(tied.map(each => each.equipment))
    for limit in tied.filter(each => after(each) != each) {
      lost += real / items.size / tied.count(each => each.equipment == limit.equipment)
    }

    recoverable += max(real - hourly_loss(drawn.filter_map(each => after(each)), at), 0)
  }

  (lost, recoverable)
}

fn logged(drawn: [Drawn], rate_per_step: Int, output: Size) -> Day {
  limits = List.filled_by(drawn.size, id => Limit {
    id,
    equipment_id: drawn[id].equipment,
    cause_id: drawn[id].cause,
    tonnes_per_day: drawn[id].steps * rate_per_step,
    starts_at: hour(drawn[id].from),
    ends_at: drawn[id].to.map(n => hour(n)),
  })

  Day {
    starts_at: hour(0),
    ends_at: hour(24),
    capacity_per_day: capacity_steps * rate_per_step,
    output,
    limits,
  }
}

fn every_repair() -> List<Repair> {
  var all = List<Repair>()
  for a in 0..3 {
    all.extend([Repair.equipment(a), Repair.cause(a)])
    for b in 0..3 { all.push(:both(a, b)) }
  }

  all
}

const day_capacity = capacity_steps * step * 24

// The first four quarters are of the stops, and the rest are of the slowdowns.
fn shortfall_of(drawn: [Drawn], quarters: Quarters) -> Int {
  (stops, slowdowns) = implied_losses(drawn)
  min(stops * min(quarters, 4) / 4 + slowdowns * max(quarters - 4, 0) / 4, day_capacity)
}

test "charges and gains agree with the model" (drawn: DrawnDay, quarters: Quarters) {
  (stops, slowdowns) = implied_losses(drawn)
  (implied, shortfall) = (stops + slowdowns, shortfall_of(drawn, quarters))

  day = days.explain(logged(drawn, step * 24, day_capacity - shortfall))
  expect day.implied_loss == implied
  expect day.balance.explained == min(implied, shortfall)
  expect day.balance.unexplained == max(shortfall - implied, 0)
  for repair in every_repair() {
    found = repairs.estimate(day, repair)
    expect (Int(found.lost), Int(found.recoverable))
      == model_estimate(drawn, shortfall, each => if each.is_fixed_by(repair) {
        none
      } else {
        each
      })
  }
}

// `repair` picks one from `every_repair`.
data DrawnJob { repair: u8, line: Few?, steps: Steps? }
type DrawnPlan = List<DrawnJob> where it.size <= 8

fn DrawnJob.picked(self) -> Repair { every_repair()[@repair % every_repair().size] }

fn planned(plan: [DrawnJob], rate_per_step: Int) -> List<Job> {
  plan.map(job => Job {
    repair: job.picked(),
    line_id: job.line.map(id => Int(id)),
    tonnes_per_day: job.steps.map(steps => Rate(steps * rate_per_step)),
  })
}

// Does the jobs one after another, to a limit on line 0.
fn Drawn.after(self, plan: [DrawnJob]) -> Drawn? {
  var left = self
  for job in plan {
    if not @is_fixed_by(job.picked()) or job.line is some(1 | 2) { continue }
    steps = job.steps else return none
    if left.steps < steps { left.steps = steps }
  }

  left
}

test "what some jobs recover agrees with the model" (
  drawn: DrawnDay,
  quarters: Quarters,
  plan: DrawnPlan,
) {
  shortfall = shortfall_of(drawn, quarters)
  trial = Trial.of(0, logged(drawn, step * 24, day_capacity - shortfall))
  found = trial.estimate(planned(plan, step * 24))
  expect (Int(found.lost), Int(found.recoverable))
    == model_estimate(drawn, shortfall, each => each.after(plan))
}

// The rest use rates that don't divide evenly.

test "a job with no line or rate has just its repair's figures" (
  drawn: DrawnDay,
  rate: u8,
  output: u8,
) {
  trial = Trial.of(0, logged(drawn, rate, output))
  for repair in every_repair() {
    expect trial.estimate([Job { repair }]) == repairs.estimate(trial.day, repair)
  }
}

test "more jobs never recover less, and their order and repeats change nothing" (
  drawn: DrawnDay,
  rate: u8,
  output: u8,
  plan: DrawnPlan,
) {
  (trial, work) = (Trial.of(0, logged(drawn, rate, output)), planned(plan, rate))
  whole = trial.estimate(work)
  for at in 0..work.size {
    expect trial.estimate(work[..at] + work[at + 1..]).recoverable <= whole.recoverable
    expect trial.estimate(work[at..].reversed() + work[..at + 1]) == whole
  }
}

test "a plan's outcome is the sum of its days, and lists just the items that would add to it" (
  period: List<(Few, DrawnDay, u8)>,
  rate: u8,
  plan: DrawnPlan,
) {
  tried = period.map(((line, drawn, output)) => Trial.of(line, logged(drawn, rate, output)))
  work = planned(plan, rate)
  var outcome = Outcome.empty(work)
  for trial in tried { outcome.add(trial) }

  expect outcome.balance.explained == tried.sum(trial => trial.day.balance.explained)
  expect outcome.total.lost == tried.sum(trial => trial.estimate(work).lost)
  expect outcome.total.recoverable == recovered(tried, work)
  for at, gains in outcome.by_job {
    var others = copy work
    own = others.remove(at)
    expect gains.alone == recovered(tried, [own]) and gains.without == recovered(tried, others)
    expect gains.so_far == recovered(tried, work.first_items(at + 1))
  }

  additions = List.filled_by(3, item => Addition {
    equipment_id: item,
    recoverable: recovered(tried, [Job { repair: :equipment(item) }] + work),
  })

  expect outcome.worth_adding()
    == additions
      .filter(each => each.recoverable > outcome.total.recoverable)
      .sorted_by(each => -each.recoverable)
}

fn recovered(tried: [Trial], work: [Job]) -> Int {
  tried.sum(trial => Int(trial.estimate(work).recoverable))
}

test "a line that didn't beat its limits isn't taken past what those that are left allow" (
  drawn: DrawnDay,
  rate: u8,
  plan: DrawnPlan,
) {
  output = most_under(drawn, rate)
  found = Trial.of(0, logged(drawn, rate, output)).estimate(planned(plan, rate))

  // The output and the gain are each rounded, so together they may be a tonne over.
  expect output + found.recoverable
    <= most_under(drawn.filter_map(each => each.after(plan)), rate) + 1
}

// The whole tonnes that a line can make in a day under these limits.
fn most_under(drawn: [Drawn], rate_per_step: Int) -> Size {
  steps = List.filled_by(24, at => capacity_steps - hourly_loss(drawn, at) / step)
  steps.sum() * rate_per_step / 24
}

test "a limit that holds nothing back changes nobody's charge" (
  drawn: DrawnDay,
  rate: u8,
  output: u8,
  from: Hour,
  to: Hour,
) {
  before = logged(drawn, rate, output)
  var after = copy before
  after.limits.push(samples.limit(9, before.capacity_per_day, from, to))
  for repair in every_repair() {
    expect repairs.estimate(days.explain(after), repair).lost
      == repairs.estimate(days.explain(before), repair).lost
  }
}

test "repairing everything recovers exactly the explained loss" (
  drawn: DrawnDay,
  rate: u8,
  output: u8,
) {
  day = days.explain(logged(drawn.map(each => Drawn { ..each, cause: 0 }), rate, output))
  expect repairs.estimate(day, :cause(0)).recoverable == day.balance.explained
}

test "a tally is the sum of its days, and each ranking adds up to its explained loss" (
  month: List<(DrawnDay, u8, u8)>,
) {
  explained = month.map(((drawn, rate, output)) => days.explain(logged(drawn, rate, output)))
  var total = Tally.empty()
  for day in explained { total.add(day) }

  ranking = Grouping.all.flat_map(grouping => total.ranking(grouping))
  for repair in every_repair() {
    listed = ranking.filter(each => each.repair == repair)
    by_day = explained.map(day => repairs.estimate(day, repair))
    expect listed.sum(each => each.estimate.lost) == by_day.sum(each => each.lost)
    expect listed.sum(each => each.estimate.recoverable) == by_day.sum(each => each.recoverable)
  }

  lost = total.balance.explained
  expect lost == explained.sum(day => day.balance.explained)
  expect lost
    == ranking.filter(each => each.repair is :equipment(_)).sum(each => each.estimate.lost)
  expect lost == ranking.filter(each => each.repair is :cause(_)).sum(each => each.estimate.lost)
  expect lost == ranking.filter(each => each.repair is :both(_, _)).sum(each => each.estimate.lost)
}

test "an item's two limits with the same rate and times end the day within a tonne of each other" (
  drawn: DrawnDay,
  twin: Drawn,
  rate: u8,
  output: u8,
) {
  all = [Drawn { ..twin, cause: 1 }]
    + drawn.map(each => Drawn { ..each, cause: 0 })
    + [Drawn { ..twin, cause: 2 }]
  day = days.explain(logged(all, rate, output))
  lead = Int(repairs.estimate(day, :cause(1)).lost) - repairs.estimate(day, :cause(2)).lost
  expect 0 <= lead <= 1
}

// Other ways to log a limit, which leave its item as tight as it was at every moment.
type Relogging = cut_at(Hour) | add_cause(Few, from: Hour, to: Hour) | log_last

fn relog(edit drawn: List<Drawn>, at: Int, how: Relogging) {
  first = copy drawn[at]
  end = first.to else 99
  match how {
    :cut_at(hour) => if first.covers(hour) {
      drawn[at].to = hour
      drawn.push(Drawn { ..first, from: hour })
    }
    :add_cause(cause, from, to) =>
      drawn.push(Drawn { ..first, cause, from: max(from, first.from), to: min(to, end) })
    :log_last => drawn.push(drawn.remove(at))
  }
}

// With only two rates, there are many ties.
fn crowded(drawn: [Drawn]) -> List<Drawn> {
  drawn.map(each => Drawn { ..each, steps: each.steps % 2 * 3 })
}

test "an item's charge doesn't depend on how its limits were logged" (
  drawn: DrawnDay,
  changes: List<(u8, Relogging)>,
  rate: u8,
  output: u8,
) {
  if drawn.is_empty() { return }
  var relogged = crowded(drawn)
  for (at, how) in changes { relog(edit relogged, at % relogged.size, how) }

  before = days.explain(logged(crowded(drawn), rate, output))
  after = days.explain(logged(relogged, rate, output))
  for item in 0..3 {
    expect repairs.estimate(after, :equipment(item)).lost
      == repairs.estimate(before, :equipment(item)).lost
  }
}

test "two items that are tightest in the same slices end the day within a tonne of each other" (
  others: DrawnDay,
  twins: DrawnDay,
  changes: List<(u8, Relogging)>,
  rate: u8,
  output: u8,
) {
  if twins.is_empty() { return }
  var second = twins.map(each => Drawn { ..each, equipment: 2 })
  for (at, how) in changes { relog(edit second, at % second.size, how) }

  all = second
    + others.map(each => Drawn { ..each, equipment: 0 })
    + twins.map(each => Drawn { ..each, equipment: 1 })
  day = days.explain(logged(crowded(all), rate, output))
  lead = Int(repairs.estimate(day, :equipment(1)).lost) - repairs.estimate(day, :equipment(2)).lost
  expect 0 <= lead <= 1
}

data Spell { equipment: Few, cause: Few, rate: u8, is_stop: Bool }

// Each hour may have a limit of its own, and one more lasts all day. Only its rate is odd, so it
// never ties.
test "rounding moves nobody's total by a tonne, and takes none from the stops" (
  spells: [Spell?; 24],
  all_day: Spell,
  output: u8,
  extra_capacity: Hour,
) {
  capacity = 480 + extra_capacity
  var limits: List<Limit> = [all_day.limit(24, 2 * Int(all_day.rate) + 1, 0, 24)]
  var holders = List<Limit>()
  for at, each in spells {
    if each is some(spell) {
      limits.push(spell.limit(at, if spell.is_stop { 0 } else { 2 * Int(spell.rate) }, at, at + 1))
    }

    in_force = limits.filter(limit => limit.id == 24 or limit.id == at)
    holders.push(in_force.min_by(limit => limit.tonnes_per_day) else panic("one lasts all day"))
  }

  // These are in 24ths of a tonne.
  shortfall = 24 * (capacity - output)
  (stops, slowdowns) = held_back(holders, capacity)
  (stopped, slowed) = (min(stops, shortfall), (shortfall - stops).clamp(0, slowdowns))

  day = days.explain(Day { ..samples.day(output, limits), capacity_per_day: capacity })
  charges = day.slices.flat_map(each => copy each.charges)
  for_stops =
    charges.filter(charge => charge.limit.tonnes_per_day == 0).sum(charge => Int(charge.tonnes))
  expect for_stops >= (stopped + 12) / 24

  var groups = limits.map(limit => limits.filter(other => other == limit))
  for repair in every_repair() {
    if repair is not :cause(_) { groups.push(limits.filter(limit => repair.removes(limit))) }
  }

  for group in groups {
    (own_stops, own_slowdowns) = held_back(holders.filter(limit => group.has(limit)), capacity)
    charged = charges.filter(charge => group.has(charge.limit)).sum(charge => Int(charge.tonnes))

    // The exact loss is `exact / scale` tonnes.
    scale = 24 * max(stops, 1) * max(slowdowns, 1)
    exact = own_stops * stopped * max(slowdowns, 1) + own_slowdowns * slowed * max(stops, 1)
    expect (charged * scale - exact).abs() < scale
  }
}

// What an hour of each limit costs, in 24ths of a tonne: first the stops, and then the others.
fn held_back(limits: [Limit], capacity: Int) -> (Int, Int) {
  stops = capacity * limits.count(limit => limit.tonnes_per_day == 0)
  (stops, limits.sum(limit => max(capacity - limit.tonnes_per_day, 0)) - stops)
}

fn Spell.limit(self, id: Int, rate: Int, from: Int, to: Int) -> Limit {
  Limit { ..samples.limit(id, rate, from, to), equipment_id: @equipment, cause_id: @cause }
}
