// Adds up what a plan would have recovered, over some lines' days.
import ./balance { Balance, Part }
import ./days { Explanation }
import ./jobs { Job }
import ./repairs { Estimate }
import ./trials { Trial }

// What one job recovers by itself, what it and those before it recover, and what all the others do.
pub data Gains { alone: Size, so_far: Size, without: Size }

pub type Outcome {
  pub readonly work: List<Job>,
  pub readonly balance: Balance,
  pub readonly total: Estimate,
  pub readonly by_job: List<Gains>,
  // How much more the plan would recover with an item's full repair, if that's anything.
  extra_by_item: Map<Int, Int>,
}
  claim @by_job.size == @work.size
  claim @total.lost <= @balance.explained
  claim every _, extra in @extra_by_item { extra > 0 }

// Everything that an outcome adds up. A job is known by its position, and an item by its id.
pub type Figure =
  | balance(Part)
  | lost
  | recoverable
  | alone(Int)
  | so_far(Int)
  | without(Int)
  | with_item(Int)

pub spec fn Figure.of_day(self, day: Explanation, line_id: Int, work: [Job]) -> Int {
  match self {
    :balance(part) => part.of(day.balance)
    :lost => trials.charged_to(day, line_id, work)
    :recoverable => trials.recovered_by(day, line_id, work)
    :alone(at) if 0 <= at < work.size => trials.recovered_by(day, line_id, [work[at]])
    :so_far(at) if 0 <= at < work.size => trials.recovered_by(day, line_id, work[..at + 1])
    :without(at) if 0 <= at < work.size => trials.recovered_by(day, line_id, work.without(at))
    :alone(_) | :so_far(_) | :without(_) => 0
    :with_item(id) => trials.recovered_by(day, line_id, work + [Job { repair: :equipment(id) }])
  }
}

pub spec fn Figure.of_outcome(self, outcome: Outcome) -> Int {
  match self {
    :balance(part) => part.of(outcome.balance)
    :lost => outcome.total.lost
    :recoverable => outcome.total.recoverable
    :alone(at) => outcome.by_job.get(at)?.alone else 0
    :so_far(at) => outcome.by_job.get(at)?.so_far else 0
    :without(at) => outcome.by_job.get(at)?.without else 0
    :with_item(id) => outcome.total.recoverable + (outcome.extra_by_item.get(id) else 0)
  }
}

pub fn Outcome.empty(take work: List<Job>) -> Outcome {
  claim result.work == old work and every figure: Figure { figure.of_outcome(result) == 0 }

  by_job = List.filled(work.size, Gains { alone: 0, so_far: 0, without: 0 })
  Outcome {
    work,
    balance: Balance.of_day(0, 0, 0),
    total: Estimate.zero(),
    by_job,
    extra_by_item: Map(),
  }
}

pub fn Outcome.add(edit self, trial: Trial) {
  claim @work == old @work
  claim every figure: Figure {
    figure.of_outcome(self)
      == figure.of_outcome(old self) + figure.of_day(trial.day, trial.line_id, @work)
  }

  whole = trial.estimate(@work)
  @balance = @balance.plus(trial.day.balance)
  @total = @total.plus(whole)
  @by_job = List.filled_by(@work.size, at => @by_job[at].plus(gains_of(trial, @work, at)))
  add_extras(edit @extra_by_item, trial, @work, whole.recoverable)
}

spec fn extra_of(trial: Trial, work: [Job], item: Int) -> Int {
  trials.recovered_by(trial.day, trial.line_id, work + [Job { repair: :equipment(item) }])
    - trials.recovered_by(trial.day, trial.line_id, work)
}

// Every item that has a limit is tried, since one that was never charged may be next in line.
fn add_extras(edit extra_by_item: Map<Int, Int>, trial: Trial, work: [Job], recovered: Size) {
  proved require recovered == trials.recovered_by(trial.day, trial.line_id, work)
  proved require every _, extra in extra_by_item { extra > 0 }
  claim every _, extra in extra_by_item { extra > 0 }
  claim every id: Int {
    (extra_by_item.get(id) else 0)
      == ((old extra_by_item).get(id) else 0) + extra_of(trial, work, id)
  }

  items = Set.of(trial.limits.map(limit => limit.equipment_id)).keys()
  prove every id: Int {
    if not items.has(id) { extra_of(trial, work, id) == 0 }
  } by {
    trials.absent_item_adds_nothing(trial, work, id)
  }

  for at, item in items {
    invariant every _, extra in extra_by_item { extra > 0 }
    invariant every id: Int {
      (extra_by_item.get(id) else 0)
        == ((old extra_by_item).get(id) else 0)
          + if items[..at].has(id) { extra_of(trial, work, id) } else { 0 }
    }

    proof trials.more_jobs_recover_no_less(
      trial.day,
      trial.line_id,
      work,
      work + [Job { repair: :equipment(item) }],
    )
    with_item = trial.estimate(work + [Job { repair: :equipment(item) }]).recoverable
    if with_item > recovered {
      extra_by_item.get_or_insert(item, 0) += with_item - recovered
    }
  }
}

fn gains_of(trial: Trial, work: [Job], at: Size) -> Gains {
  require at < work.size
  claim result.alone == Figure.alone(at).of_day(trial.day, trial.line_id, work)
  claim result.so_far == Figure.so_far(at).of_day(trial.day, trial.line_id, work)
  claim result.without == Figure.without(at).of_day(trial.day, trial.line_id, work)

  Gains {
    alone: trial.estimate([work[at]]).recoverable,
    so_far: trial.estimate(work[..at + 1]).recoverable,
    without: trial.estimate(work[..at] + work[at + 1..]).recoverable,
  }
}

fn Gains.plus(self, other: Gains) -> Gains {
  Gains {
    alone: @alone + other.alone,
    so_far: @so_far + other.so_far,
    without: @without + other.without,
  }
}

// `recoverable` is for the plan with this item's full repair added.
pub data Addition { equipment_id: Int, recoverable: Int }

// The highest comes first, and then the lowest id.
pub fn Outcome.worth_adding(self) -> List<Addition> {
  claim every each in result {
    each.recoverable == Figure.with_item(each.equipment_id).of_outcome(self)
  }

  claim every id: Int {
    (any each in result { each.equipment_id == id })
      == (Figure.with_item(id).of_outcome(self) > @total.recoverable)
  }

  claim every j in 0..result.size {
    every i in 0..j {
      result[i].recoverable > result[j].recoverable
        or (result[i].recoverable == result[j].recoverable
          and result[i].equipment_id < result[j].equipment_id)
    }
  }

  var additions = @extra_by_item.map((equipment_id, extra) => Addition {
    equipment_id,
    recoverable: @total.recoverable + extra,
  })

  additions.sort_by(each => (-each.recoverable, each.equipment_id))
  additions
}
