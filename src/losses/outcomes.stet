// Adds up what a plan would have recovered, over some lines' days.
import ./balance { Balance }
import ./jobs { Job }
import ./repairs { Estimate }
import ./trials { Trial }

// What one job recovers by itself, what it and those before it recover, and what all the others do.
pub data Gains { alone: Size, so_far: Size, without: Size }

pub type Outcome {
  pub readonly work: List<Job>,
  pub readonly balance: Balance,
  pub readonly total: Estimate,
  pub readonly by_job: List<Gains>,
}

pub fn Outcome.empty(take work: List<Job>) -> Outcome {
  by_job = List.filled(work.size, Gains { alone: 0, so_far: 0, without: 0 })
  Outcome { work, balance: Balance.of_day(0, 0, 0), total: Estimate.zero(), by_job }
}

pub fn Outcome.add(edit self, trial: Trial) {
  @balance = @balance.plus(trial.day.balance)
  @total = @total.plus(trial.estimate(@work))
  @by_job = List.filled_by(@work.size, at => @by_job[at].plus(gains_of(trial, @work, at)))
}

fn gains_of(trial: Trial, work: [Job], at: Size) -> Gains {
  Gains {
    alone: trial.estimate([work[at]]).recoverable,
    so_far: trial.estimate(work[..at + 1]).recoverable,
    without: trial.estimate(work[..at] + work[at + 1..]).recoverable,
  }
}

fn Gains.plus(self, other: Gains) -> Gains {
  Gains {
    alone: @alone + other.alone,
    so_far: @so_far + other.so_far,
    without: @without + other.without,
  }
}
