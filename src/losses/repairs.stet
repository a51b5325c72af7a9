// Estimates what a repair would have recovered, before the next limit took over.
import ./charges
import ./days { ChargedSlice, Explanation, Parts }
import ./slices { Limit, Rate }

// A repair removes every limit that has this equipment, this cause, or both.
pub type Repair = equipment(Int) | cause(Int) | both(equipment_id: Int, cause_id: Int)

pub fn Repair.removes(self, limit: Limit) -> Bool {
  match self {
    :equipment(id) => limit.equipment_id == id
    :cause(id) => limit.cause_id == id
    :both(equipment_id, cause_id) =>
      limit.equipment_id == equipment_id and limit.cause_id == cause_id
  }
}

// The tonnes charged to the limits that a repair removes, and those that it would have recovered.
pub type Estimate { pub readonly lost: Size, pub readonly recoverable: Size }
  claim @recoverable <= @lost

pub fn Estimate.zero() -> Estimate { Estimate { lost: 0, recoverable: 0 } }

pub fn Estimate.plus(self, other: Estimate) -> Estimate {
  Estimate { lost: @lost + other.lost, recoverable: @recoverable + other.recoverable }
}

pub fn estimate(day: Explanation, repair: Repair) -> Estimate {
  claim result.lost
    == day.slices.sum(each => each.charges.sum(charge => if repair.removes(charge.limit) {
      charge.tonnes
    } else {
      0
    }))

  claim result.recoverable == min(
    result.lost,
    days.nearest_tonne(day.slices.sum(each => gain(day.capacity_per_day, each, repair))),
  )

  lost = day.slices.sum(each => each.charges.sum(charge => if repair.removes(charge.limit) {
    Int(charge.tonnes)
  } else {
    0
  }))

  gained = day.slices.sum(each => Int(gain(day.capacity_per_day, each, repair)))

  // The exact gain is never more than the exact loss, but the two may be rounded opposite ways.
  Estimate { lost, recoverable: min(days.nearest_tonne(gained), lost) }
}

// What the slice lost, less what the limits that are left would still have cost.
fn gain(capacity: Rate, charged: ChargedSlice, repair: Repair) -> Parts {
  claim result <= charged.lost

  // The repaired line never runs faster than a limit that's left. So if one of those is tied for
  // tightest, nothing is gained.
  claim if charged.lost <= days.implied_loss(capacity, charged.slice.limits, charged.slice) {
    every next in charged.slice.limits {
      repair.removes(next)
        or result
          <= (next.tonnes_per_day - charges.allowed_rate(capacity, charged.slice.limits))
            * (charged.slice.ends_at.micros() - charged.slice.starts_at.micros())
    }
  }

  if not charged.charges.any(charge => repair.removes(charge.limit)) { return 0 }
  left = charged.slice.limits.filter(limit => not repair.removes(limit))
  max(charged.lost - days.implied_loss(capacity, left, charged.slice), 0)
}
