// Estimates what a repair would have recovered, before the next limit took over.
import ./charges
import ./days { Explanation }
import ./dealing { ChargedSlice }
import ./rounding { Parts }
import ./slices { Limit, Rate }

// A repair removes every limit that has this equipment, this cause, or both.
pub type Repair = equipment(Int) | cause(Int) | both(equipment_id: Int, cause_id: Int)

// Each of these has a ranking of its own.
pub type Grouping = equipment | cause | both

pub fn Repair.grouping(self) -> Grouping {
  match self {
    :equipment(_) => :equipment
    :cause(_) => :cause
    :both(_, _) => :both
  }
}

pub spec fn Repair.is_of(self, limit: Limit) -> Bool {
  self == :equipment(limit.equipment_id)
    or self == :cause(limit.cause_id)
    or self == :both(limit.equipment_id, limit.cause_id)
}

pub fn Repair.removes(self, limit: Limit) -> Bool {
  claim result == @is_of(limit)

  match self {
    :equipment(id) => limit.equipment_id == id
    :cause(id) => limit.cause_id == id
    :both(equipment_id, cause_id) =>
      limit.equipment_id == equipment_id and limit.cause_id == cause_id
  }
}

// The tonnes charged to the limits that a repair removes, and those that it would have recovered.
pub type Estimate { pub readonly lost: Size, pub readonly recoverable: Size }
  claim @recoverable <= @lost

pub spec fn Estimate.is_at_least(self, other: Estimate) -> Bool {
  @lost > other.lost or (@lost == other.lost and @recoverable >= other.recoverable)
}

pub fn Estimate.zero() -> Estimate { Estimate { lost: 0, recoverable: 0 } }

// The exact gain is never more than the exact loss, but the two may be rounded opposite ways.
pub fn Estimate.of_day(lost: Size, gained: Parts) -> Estimate {
  Estimate { lost, recoverable: min(rounding.nearest_tonne(gained), lost) }
}

pub fn Estimate.plus(self, other: Estimate) -> Estimate {
  Estimate { lost: @lost + other.lost, recoverable: @recoverable + other.recoverable }
}

// The tonnes that a day charged to the limits that a repair removes.
pub spec fn charged_to(day: Explanation, repair: Repair) -> Int {
  claim result >= 0

  day.slices.sum(each => charged_in(each, repair))
}

pub spec fn charged_in(charged: ChargedSlice, repair: Repair) -> Int {
  claim result >= 0

  charged.charges.sum(charge => if repair.is_of(charge.limit) { Int(charge.tonnes) } else { 0 })
}

// The tonnes that a repair would have recovered on a day.
pub spec fn recovered_by(day: Explanation, repair: Repair) -> Int {
  claim 0 <= result <= charged_to(day, repair)

  exact = day.slices.sum(each => exact_gain(day.capacity_per_day, each, repair))
  min(rounding.rounded(exact), charged_to(day, repair))
}

pub spec fn exact_gain(capacity: Rate, charged: ChargedSlice, repair: Repair) -> Int {
  left = charged.slice.limits.filter(limit => not repair.is_of(limit))
  max(charged.lost - (capacity - charges.allowed_rate(capacity, left)) * charged.slice.length(), 0)
}

spec fn leaves_nothing(day: Explanation, repair: Repair) -> Bool {
  every each in day.slices {
    every limit in each.slice.limits { repair.is_of(limit) }
  }
}

pub fn estimate(day: Explanation, repair: Repair) -> Estimate {
  claim result.lost == charged_to(day, repair)
  claim result.recoverable == recovered_by(day, repair)

  // A repair that leaves no limit behind is credited with every tonne that was explained.
  claim if leaves_nothing(day, repair) { result.recoverable == day.balance.explained }

  lost = day.slices.sum(each => each.charges.sum(charge => if repair.removes(charge.limit) {
    Int(charge.tonnes)
  } else {
    0
  }))

  var gained: Parts = 0
  for at, slice in day.slices {
    invariant gained == day.slices[..at].sum(each => exact_gain(day.capacity_per_day, each, repair))

    gained += gain(day.capacity_per_day, slice, repair)
  }

  prove lost == charged_to(day, repair)
  prove if leaves_nothing(day, repair) { recovered_by(day, repair) == day.balance.explained } by {
    full_repair_recovers_all(day, repair)
  }

  Estimate.of_day(lost, gained)
}

// What the slice lost, less what the limits that are left would still have cost.
fn gain(capacity: Rate, charged: ChargedSlice, repair: Repair) -> Parts {
  proved require charges.is_fair(charged.charges, capacity, charged.slice.limits)
  proved require charged.lost
    <= charges.implied_parts(capacity, charged.slice.limits, charged.slice)
  claim result == exact_gain(capacity, charged, repair)
  claim result <= charged.lost

  // The repaired line never runs faster than a limit that's left. So if one of those is tied for
  // tightest, nothing is gained.
  spec before = charges.allowed_rate(capacity, charged.slice.limits)
  claim every next in charged.slice.limits {
    repair.is_of(next) or result <= (next.tonnes_per_day - before) * charged.slice.length()
  }

  // Nor does it stop short. If the line was really held to its tightest limit, the gain takes it
  // right up to its capacity, or to a limit that's left.
  claim if charged.lost == (capacity - before) * charged.slice.length() {
    result == charged.lost or any next in charged.slice.limits {
      not repair.is_of(next) and result == (next.tonnes_per_day - before) * charged.slice.length()
    }
  }

  // This only saves time, but without it a month with large ties takes several times as long.
  if charged.lost == 0 or charged.charges.any(charge => not repair.removes(charge.limit)) {
    return 0
  }

  left = charged.slice.limits.filter(limit => not repair.removes(limit))
  max(charged.lost - charges.implied_parts(capacity, left, charged.slice), 0)
}

proof fn full_repair_recovers_all(day: Explanation, repair: Repair) {
  require leaves_nothing(day, repair)
  claim recovered_by(day, repair) == day.balance.explained

  prove every each in day.slices { exact_gain(day.capacity_per_day, each, repair) == each.lost }

  sum_same(day.slices, each => exact_gain(day.capacity_per_day, each, repair), each => each.lost)
  prove every each in day.slices {
    charged_in(each, repair) == each.charges.sum(charge => charge.tonnes)
  }
}
