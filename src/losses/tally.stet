// Adds up explained days, and ranks what they were charged to.
part proofs/tally

import ./balance { Balance, Part }
import ./charges { Charge }
import ./days { Explanation }
import ./dealing { ChargedSlice }
import ./repairs { Estimate, Grouping, Repair }

pub type Tally { pub readonly balance: Balance, estimates: Map<Repair, Estimate> }
  // However the losses are grouped, each explained tonne is counted once.
  claim every grouping: Grouping { lost_in(@estimates, grouping) == @balance.explained }
  claim every _, estimate in @estimates { estimate.lost > 0 }

spec fn lost_in(estimates: Map<Repair, Estimate>, grouping: Grouping) -> Int {
  estimates.entry_list()
    .sum(entry => if entry.key.grouping() == grouping { Int(entry.value.lost) } else { 0 })
}

pub spec fn Tally.lost(self, repair: Repair) -> Int { @estimates.get(repair)?.lost else 0 }

pub spec fn Tally.recoverable(self, repair: Repair) -> Int {
  @estimates.get(repair)?.recoverable else 0
}

// Everything that a tally adds up.
pub type Figure = balance(Part) | lost(Repair) | recoverable(Repair)

pub spec fn Figure.of_day(self, day: Explanation) -> Int {
  match self {
    :balance(part) => part.of(day.balance)
    :lost(repair) => repairs.charged_to(day, repair)
    :recoverable(repair) => repairs.recovered_by(day, repair)
  }
}

pub spec fn Figure.of_tally(self, tally: Tally) -> Int {
  match self {
    :balance(part) => part.of(tally.balance)
    :lost(repair) => tally.lost(repair)
    :recoverable(repair) => tally.recoverable(repair)
  }
}

pub fn Tally.empty() -> Tally {
  claim every figure: Figure { figure.of_tally(result) == 0 }

  Tally { balance: Balance.of_day(0, 0, 0), estimates: Map() }
}

pub fn Tally.add(edit self, day: Explanation) {
  claim every figure: Figure {
    figure.of_tally(self) == figure.of_tally(old self) + figure.of_day(day)
  }

  @balance = @balance.plus(day.balance)
  charged = worth_estimating(day).keys()
  prove every grouping: Grouping {
    charged_in_all(day, charged, grouping) == day.balance.explained
  } by {
    counts_each_tonne_once(day, charged, grouping)
  }

  for at, repair in charged {
    invariant every _, estimate in @estimates { estimate.lost > 0 }
    invariant every grouping: Grouping {
      lost_in(@estimates, grouping)
        == old @balance.explained + charged_in_all(day, charged[..at], grouping)
    }

    invariant every other: Repair {
      if charged[..at].has(other) {
        @estimates.get(other) is some(now)
          and now.lost == (old self).lost(other) + repairs.charged_to(day, other)
          and now.recoverable == (old self).recoverable(other) + repairs.recovered_by(day, other)
      } else {
        @estimates.get(other) == (old @estimates).get(other)
      }
    }

    add_estimate(edit @estimates, repair, repairs.estimate(day, repair))
  }
}

fn add_estimate(edit estimates: Map<Repair, Estimate>, repair: Repair, more: Estimate) {
  claim estimates.get(repair) is some(now)
    and now.lost == ((old estimates).get(repair)?.lost else 0) + more.lost
    and now.recoverable == ((old estimates).get(repair)?.recoverable else 0) + more.recoverable
  claim every other: Repair {
    other == repair or estimates.get(other) == (old estimates).get(other)
  }

  claim every grouping: Grouping {
    lost_in(estimates, grouping)
      == lost_in(old estimates, grouping)
        + if repair.grouping() == grouping { Int(more.lost) } else { 0 }
  }

  edit total = estimates.get_or_insert(repair, Estimate.zero())
  total = total.plus(more)
}

// A repair that was charged nothing can recover nothing.
fn worth_estimating(day: Explanation) -> Set<Repair> {
  claim every repair: Repair { result.has(repair) == (repairs.charged_to(day, repair) > 0) }

  var found = Set<Repair>()
  for done, slice in day.slices {
    invariant every repair: Repair {
      found.has(repair) == any each in day.slices[..done] { has_charge(each.charges, repair) }
    }

    spec before = found
    for at, charge in slice.charges {
      invariant every repair: Repair {
        found.has(repair) == (before.has(repair) or has_charge(slice.charges[..at], repair))
      }

      if charge.tonnes == 0 { continue }
      (equipment, cause) = (charge.limit.equipment_id, charge.limit.cause_id)
      found.extend([
        Repair.equipment(equipment),
        Repair.cause(cause),
        Repair.both(equipment, cause),
      ])
    }
  }

  found
}

pub data Ranked { repair: Repair, estimate: Estimate }

// The largest loss comes first, then the largest gain, and then whichever was charged first.
pub fn Tally.ranking(self, grouping: Grouping) -> List<Ranked> {
  claim result.sum(each => each.estimate.lost) == @balance.explained
  claim every each in result {
    each.repair.grouping() == grouping
      and each.estimate.lost == @lost(each.repair)
      and each.estimate.recoverable == @recoverable(each.repair)
      and each.estimate.lost > 0
  }

  claim result.all_distinct(each => each.repair)
  claim every j in 0..result.size {
    every i in 0..j { result[i].estimate.is_at_least(result[j].estimate) }
  }

  var ranked = @estimates.map((repair, estimate) => Ranked { repair, estimate })
  ranked.retain(each => each.repair.grouping() == grouping)
  ranked.sort_by(each => (-each.estimate.lost, -each.estimate.recoverable))
  ranked
}
