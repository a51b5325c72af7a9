// Adds up what a plan would have recovered, over some lines' days.
import ./balance { Balance }
import ./jobs { Job }
import ./repairs { Estimate }
import ./trials { Trial }

// What one job recovers by itself, what it and those before it recover, and what all the others do.
pub data Gains { alone: Size, so_far: Size, without: Size }

pub type Outcome {
  pub readonly work: List<Job>,
  pub readonly balance: Balance,
  pub readonly total: Estimate,
  pub readonly by_job: List<Gains>,
  // How much more the plan would recover with an item's full repair, if that's anything.
  extra_by_item: Map<Int, Int>,
}

pub fn Outcome.empty(take work: List<Job>) -> Outcome {
  by_job = List.filled(work.size, Gains { alone: 0, so_far: 0, without: 0 })
  Outcome {
    work,
    balance: Balance.of_day(0, 0, 0),
    total: Estimate.zero(),
    by_job,
    extra_by_item: Map(),
  }
}

pub fn Outcome.add(edit self, trial: Trial) {
  whole = trial.estimate(@work)
  @balance = @balance.plus(trial.day.balance)
  @total = @total.plus(whole)
  @by_job = List.filled_by(@work.size, at => @by_job[at].plus(gains_of(trial, @work, at)))
  add_extras(edit @extra_by_item, trial, @work, whole.recoverable)
}

// Every item that has a limit is tried, since one that was never charged may be next in line.
fn add_extras(edit extra_by_item: Map<Int, Int>, trial: Trial, work: [Job], recovered: Size) {
  items = Set.of(trial.limits.map(limit => limit.equipment_id)).keys()
  for item in items {
    with_item = trial.estimate(work + [Job { repair: :equipment(item) }]).recoverable
    if with_item > recovered {
      extra_by_item.get_or_insert(item, 0) += with_item - recovered
    }
  }
}

fn gains_of(trial: Trial, work: [Job], at: Size) -> Gains {
  Gains {
    alone: trial.estimate([work[at]]).recoverable,
    so_far: trial.estimate(work[..at + 1]).recoverable,
    without: trial.estimate(work[..at] + work[at + 1..]).recoverable,
  }
}

fn Gains.plus(self, other: Gains) -> Gains {
  Gains {
    alone: @alone + other.alone,
    so_far: @so_far + other.so_far,
    without: @without + other.without,
  }
}

// `recoverable` is for the plan with this item's full repair added.
pub data Addition { equipment_id: Int, recoverable: Int }

// The highest comes first, and then the lowest id.
pub fn Outcome.worth_adding(self) -> List<Addition> {
  var additions = @extra_by_item.map((equipment_id, extra) => Addition {
    equipment_id,
    recoverable: @total.recoverable + extra,
  })

  additions.sort_by(each => (-each.recoverable, each.equipment_id))
  additions
}
