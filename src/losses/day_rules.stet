// What `explain` promises of a day. These are only for claims, and none of them runs.
part of days

// ## Blame

// The slices cover the day, and each charges only the tightest of the limits in force.
spec fn Explanation.is_sliced_from(self, day: Day) -> Bool {
  slices.covers(@slices.map(each => each.slice), day.starts_at, day.ends_at)
    and every each in @slices {
      each.slice.is_true_to(day.limits)
        and charges.is_fair(each.charges, day.capacity_per_day, each.slice.limits)
    }
}

// Nobody is blamed for a time outside their limit, or for one when another was tighter.
spec fn Explanation.places_the_blame(self, day: Day) -> Bool {
  every each in @slices {
    overlooks_nothing(each, day.capacity_per_day, day.limits)
      and every charge in each.charges { is_to_blame(charge.limit, each.slice, day.limits) }
  }
}

// This says from the limits' own times what the slices' lists ought to mean.
spec fn is_to_blame(limit: Limit, slice: Slice, logged: [Limit]) -> Bool {
  logged.has(limit)
    and limit.starts_at <= slice.starts_at
    and slice.ends_at <= (limit.ends_at else slice.ends_at)
    and every other in logged {
      other.tonnes_per_day >= limit.tonnes_per_day
        or max(other.starts_at, slice.starts_at)
          >= min(other.ends_at else slice.ends_at, slice.ends_at)
    }
}

// Whatever was tightest is charged, and not just listed.
spec fn overlooks_nothing(charged: ChargedSlice, capacity: Rate, logged: [Limit]) -> Bool {
  every limit in logged {
    if limit.tonnes_per_day < capacity and is_to_blame(limit, charged.slice, logged) {
      any charge in charged.charges { charge.limit == limit }
    }
  }
}

// ## Ties

// Odd tonnes don't pile up on one of two items that are tightest in just the same slices.
spec fn Explanation.keeps_items_level(self, day: Day) -> Bool {
  every a: Int {
    every b: Int {
      if every each in @slices {
        charges.are_level_items(a, b, day.capacity_per_day, each.slice.limits)
      } {
        0 <= item_lead(@slices, a, b) <= 1
      }
    }
  }
}

// Nor on one of an item's two limits that have the same rate and times.
spec fn Explanation.keeps_twins_level(self, day: Day) -> Bool {
  not day.limits.all_distinct(limit => limit.id) or every a in day.limits {
    every b in day.limits {
      if are_twins(a, b) { 0 <= limit_lead(@slices, a, b) <= 1 }
    }
  }
}

// Nothing that bears on the blame tells these apart, and `a` was logged first.
spec fn are_twins(a: Limit, b: Limit) -> Bool {
  a.id < b.id
    and a.equipment_id == b.equipment_id
    and a.tonnes_per_day == b.tonnes_per_day
    and a.starts_at == b.starts_at
    and a.ends_at == b.ends_at
}

// ## Stops

spec fn Explanation.charges_stops_first(self, day: Day) -> Bool {
  rate = day.capacity_per_day
  room = max(@balance.capacity - day.output, 0) * parts_per_tonne
  stopped = implied_in(@slices, rate, stops: true)

  // The full stops are fitted to the shortfall, and the other slices to what's left of it.
  is_shrunk_evenly(@slices, rate, stops: true, most: room)
    and is_shrunk_evenly(@slices, rate, stops: false, most: max(room - stopped, 0))
    // If a slowdown pays even a tonne, no stop has been let off.
    and (not charges_a_slowdown(@slices) or keeps_stops_whole(@slices, rate))
    // Rounding doesn't let them off either. They get their loss to the nearest tonne, or else the
    // whole shortfall.
    and charged_to_stops(@slices) >= rounded(min(stopped, room))
}

// What the limits imply, in the full stops or else in the other slices.
spec fn implied_in(charged: [ChargedSlice], capacity: Rate, stops: Bool) -> Int {
  charged.sum(each => if each.slice.is_stop() == stops {
    charges.cost_of_limits(capacity, each.slice)
  } else {
    0
  })
}

// Each of those slices has lost the same fraction of what its limits imply, and together they've
// lost all of that, up to `most`.
spec fn is_shrunk_evenly(charged: [ChargedSlice], capacity: Rate, stops: Bool, most: Int) -> Bool {
  implied = implied_in(charged, capacity, stops)
  lost = min(implied, most)
  charged.sum(each => if each.slice.is_stop() == stops { Int(each.lost) } else { 0 }) == lost
    and every each in charged {
      each.slice.is_stop() != stops
        or is_in_proportion(each.lost, lost, charges.cost_of_limits(capacity, each.slice), implied)
    }
}

spec fn charges_a_slowdown(charged: [ChargedSlice]) -> Bool {
  any each in charged {
    not each.slice.is_stop() and any charge in each.charges { charge.tonnes > 0 }
  }
}

// Each stop has lost all that the line could have made in that time.
spec fn keeps_stops_whole(charged: [ChargedSlice], capacity: Rate) -> Bool {
  every each in charged {
    not each.slice.is_stop() or each.lost == capacity * each.slice.length()
  }
}

// ## The balance

// All that the limits imply is explained, up to the shortfall.
spec fn Explanation.accounts_for(self, day: Day) -> Bool {
  implied = @slices.sum(each => charges.cost_of_limits(day.capacity_per_day, each.slice))
  @capacity_per_day == day.capacity_per_day
    and @implied_loss == (implied + parts_per_tonne / 2) / parts_per_tonne
    and @balance.capacity == rounded(day.exact_capacity())
    and @balance.output == day.output
    and @balance.explained == min(@implied_loss, max(@balance.capacity - day.output, 0))
    and @balance.surplus == max(day.output - @balance.capacity, 0)
}
