// Explains one line's shortfall on one day.
part proofs/days

import ./balance { Balance }
import ./charges
import ./dealing { ChargedSlice, charged_to_stops, is_rounded_well, item_lead, limit_lead }
import ./rounding { Parts, nearest_tonne, parts_per_tonne, rounded }
import ./shrinking { fits, is_in_proportion, total_in }
import ./slices { Limit, Rate, Slice }

// What was logged. A day on which the clocks change isn't 24 hours long.
pub data Day {
  starts_at: Moment,
  ends_at: Moment,
  capacity_per_day: Rate,
  output: Size,
  limits: List<Limit>,
} where starts_at <= ends_at

// The whole tonnes that the line could have made.
fn Day.capacity(self) -> Size {
  nearest_tonne(@capacity_per_day * (@ends_at.micros() - @starts_at.micros()))
}

// The same for claims, in parts of a tonne.
pub spec fn Day.exact_capacity(self) -> Int {
  @capacity_per_day * (@ends_at.micros() - @starts_at.micros())
}

pub type Explanation {
  pub readonly capacity_per_day: Rate,
  pub readonly balance: Balance,
  // The tonnes that the limits imply. It's more than is explained if the line beat its limits.
  pub readonly implied_loss: Size,
  pub readonly slices: List<ChargedSlice>,
}
  // No slice loses more than its tightest limit accounts for.
  claim every each in @slices {
    each.lost <= charges.implied_parts(@capacity_per_day, each.slice.limits, each.slice)
  }
  claim every each in @slices {
    charges.is_fair(each.charges, @capacity_per_day, each.slice.limits)
  }
  claim every each in @slices { charges.is_in_logged_order(each.charges) }
  claim @balance.explained == @slices.sum(each => each.charges.sum(charge => charge.tonnes))
  claim @balance.explained == rounded(@slices.sum(each => each.lost))

// This says from the limits' own times what the slices' lists ought to mean.
spec fn is_to_blame(limit: Limit, slice: Slice, logged: [Limit]) -> Bool {
  logged.has(limit)
    and limit.starts_at <= slice.starts_at
    and slice.ends_at <= (limit.ends_at else slice.ends_at)
    and every other in logged {
      other.tonnes_per_day >= limit.tonnes_per_day
        or max(other.starts_at, slice.starts_at)
          >= min(other.ends_at else slice.ends_at, slice.ends_at)
    }
}

// Whatever was tightest is charged, and not just listed.
spec fn overlooks_nothing(charged: ChargedSlice, capacity: Rate, logged: [Limit]) -> Bool {
  every limit in logged {
    if limit.tonnes_per_day < capacity and is_to_blame(limit, charged.slice, logged) {
      any charge in charged.charges { charge.limit == limit }
    }
  }
}

// What the limits imply, in the full stops or else in the other slices.
spec fn implied_in(charged: [ChargedSlice], capacity: Rate, stops: Bool) -> Int {
  charged.sum(each => if each.slice.is_stop() == stops {
    charges.cost_of_limits(capacity, each.slice)
  } else {
    0
  })
}

// Each of those slices has lost the same fraction of what its limits imply, and together they've
// lost all of that, up to `most`.
spec fn is_shrunk_evenly(charged: [ChargedSlice], capacity: Rate, stops: Bool, most: Int) -> Bool {
  implied = implied_in(charged, capacity, stops)
  lost = min(implied, most)
  charged.sum(each => if each.slice.is_stop() == stops { Int(each.lost) } else { 0 }) == lost
    and every each in charged {
      each.slice.is_stop() != stops
        or is_in_proportion(each.lost, lost, charges.cost_of_limits(capacity, each.slice), implied)
    }
}

spec fn charges_a_slowdown(charged: [ChargedSlice]) -> Bool {
  any each in charged {
    not each.slice.is_stop() and any charge in each.charges { charge.tonnes > 0 }
  }
}

// Each stop has lost all that the line could have made in that time.
spec fn keeps_stops_whole(charged: [ChargedSlice], capacity: Rate) -> Bool {
  every each in charged {
    not each.slice.is_stop() or each.lost == capacity * each.slice.length()
  }
}

// Nothing that bears on the blame tells these apart, and `a` was logged first.
spec fn are_twins(a: Limit, b: Limit) -> Bool {
  a.id < b.id
    and a.equipment_id == b.equipment_id
    and a.tonnes_per_day == b.tonnes_per_day
    and a.starts_at == b.starts_at
    and a.ends_at == b.ends_at
}

pub fn explain(day: Day) -> Explanation {
  // The slices cover the day, and each charges only the tightest of the limits in force.
  claim slices.covers(result.slices.map(each => each.slice), day.starts_at, day.ends_at)
  claim every each in result.slices {
    each.slice.is_true_to(day.limits)
      and charges.is_fair(each.charges, day.capacity_per_day, each.slice.limits)
  }

  // Nobody is blamed for a time outside their limit, or for one when another was tighter.
  claim every each in result.slices {
    every charge in each.charges { is_to_blame(charge.limit, each.slice, day.limits) }
  }

  claim every each in result.slices { overlooks_nothing(each, day.capacity_per_day, day.limits) }

  // Odd tonnes don't pile up on one of two items that are tightest in just the same slices.
  claim every a: Int {
    every b: Int {
      if every each in result.slices {
        charges.are_level_items(a, b, day.capacity_per_day, each.slice.limits)
      } {
        0 <= item_lead(result.slices, a, b) <= 1
      }
    }
  }

  // Nor on one of an item's two limits that have the same rate and times.
  claim if day.limits.all_distinct(limit => limit.id) {
    every a in day.limits {
      every b in day.limits {
        if are_twins(a, b) { 0 <= limit_lead(result.slices, a, b) <= 1 }
      }
    }
  }

  // The full stops are fitted to the shortfall, and the other slices to what's left of it.
  spec room = max(result.balance.capacity - day.output, 0) * parts_per_tonne
  spec stopped = implied_in(result.slices, day.capacity_per_day, stops: true)
  claim is_shrunk_evenly(result.slices, day.capacity_per_day, stops: true, most: room)
  claim is_shrunk_evenly(
    result.slices,
    day.capacity_per_day,
    stops: false,
    most: max(room - stopped, 0),
  )

  // If a slowdown pays even a tonne, no stop has been let off.
  claim if charges_a_slowdown(result.slices) {
    keeps_stops_whole(result.slices, day.capacity_per_day)
  }

  // Rounding doesn't let them off either. They get their loss to the nearest tonne, or else the
  // whole shortfall.
  claim charged_to_stops(result.slices) >= rounded(min(stopped, room))

  claim every each in result.slices { is_rounded_well(each) }
  claim result.balance.capacity == rounded(day.exact_capacity())
  claim result.implied_loss
    == (
      result.slices.sum(each => charges.cost_of_limits(day.capacity_per_day, each.slice))
        + parts_per_tonne / 2
    ) / parts_per_tonne

  // All that the limits imply is explained, up to the shortfall.
  claim result.balance.explained
    == min(result.implied_loss, max(result.balance.capacity - day.output, 0))
  claim result.balance.output == day.output and result.capacity_per_day == day.capacity_per_day
  claim result.balance.surplus == max(day.output - result.balance.capacity, 0)

  rate = day.capacity_per_day
  capacity = day.capacity()
  shortfall = max(capacity - day.output, 0)

  cuts = slices.cut(day.limits, day.starts_at, day.ends_at)
  implied = cuts.map(slice => charges.implied_parts(rate, slice.limits, slice))
  most = shortfall * parts_per_tonne
  lost = shrinking.shrink_stops_last(cuts, implied, most)
  charged = dealing.charge_slices(rate, cuts, lost)
  proof twins_are_level(day.limits, cuts)
  prove every i in 0..cuts.size { charges.cost_of_limits(rate, charged[i].slice) == implied[i] }
  prove charged.sum(each => charges.cost_of_limits(rate, each.slice)) == implied.sum()
  proof shrunk_by_kind(charged, rate, cuts, implied, lost, true, most)
  spec rest = max(most - total_in(cuts, implied, true), 0)
  proof shrunk_by_kind(charged, rate, cuts, implied, lost, false, rest)
  proof slowdowns_wait(charged, rate)
  prove every each in charged {
    overlooks_nothing(each, rate, day.limits)
      and every charge in each.charges { is_to_blame(charge.limit, each.slice, day.limits) }
  } by {
    fair_charges_place_the_blame(each, rate, day.limits)
  }

  Explanation {
    capacity_per_day: rate,
    balance: Balance.of_day(capacity, day.output, nearest_tonne(lost.sum())),
    implied_loss: nearest_tonne(implied.sum()),
    slices: charged,
  }
}
