// Adds up explained days, and ranks what they were charged to.
import ./balance { Balance }
import ./days { Explanation }
import ./repairs { Estimate, Repair }

pub type Tally { pub readonly balance: Balance, estimates: Map<Repair, Estimate> }

pub fn Tally.empty() -> Tally { Tally { balance: Balance.of_day(0, 0, 0), estimates: Map() } }

pub fn Tally.add(edit self, day: Explanation) {
  @balance = @balance.plus(day.balance)
  for repair in worth_estimating(day) {
    edit total = @estimates.get_or_insert(repair, Estimate.zero())
    total = total.plus(repairs.estimate(day, repair))
  }
}

// A repair that was charged nothing can recover nothing.
fn worth_estimating(day: Explanation) -> Set<Repair> {
  var found = Set<Repair>()
  for slice in day.slices {
    for charge in slice.charges {
      if charge.tonnes == 0 { continue }
      (equipment, cause) = (charge.limit.equipment_id, charge.limit.cause_id)
      found.extend([
        Repair.equipment(equipment),
        Repair.cause(cause),
        Repair.both(equipment, cause),
      ])
    }
  }

  found
}

pub data Ranked { repair: Repair, estimate: Estimate }

// The largest loss comes first, then the largest gain, and then whichever was charged first.
pub fn Tally.ranking(self) -> List<Ranked> {
  var ranked = @estimates.map((repair, estimate) => Ranked { repair, estimate })
  ranked.sort_by(each => (-each.estimate.lost, -each.estimate.recoverable))
  ranked
}
