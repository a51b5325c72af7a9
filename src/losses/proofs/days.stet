// These tie the slices' lists of limits to the limits' own times, and the shrunk losses to the
// slices.
part of days

proof fn fair_charges_place_the_blame(charged: ChargedSlice, capacity: Rate, logged: [Limit]) {
  require charged.slice.is_true_to(logged)
  require charges.is_fair(charged.charges, capacity, charged.slice.limits)
  claim every charge in charged.charges { is_to_blame(charge.limit, charged.slice, logged) }
  claim overlooks_nothing(charged, capacity, logged)
}

proof fn twins_are_level(logged: [Limit], cuts: [Slice]) {
  require every slice in cuts { slice.is_true_to(logged) }
  claim every a in logged {
    every b in logged {
      if logged.all_distinct(limit => limit.id) and are_twins(a, b) {
        every slice in cuts { charges.are_level_limits(a, b, slice.limits) }
      }
    }
  }
}

proof fn shrunk_by_kind(
  charged: [ChargedSlice],
  capacity: Rate,
  cuts: [Slice],
  implied: [Parts],
  lost: [Parts],
  stops: Bool,
  most: Int,
) {
  require fits(cuts, implied, lost, stops, most) and charged.size == cuts.size
  require every i, each in charged {
    each.slice == cuts[i]
      and each.lost == lost[i]
      and charges.cost_of_limits(capacity, each.slice) == implied[i]
  }

  claim implied_in(charged, capacity, stops) == total_in(cuts, implied, stops)
  claim is_shrunk_evenly(charged, capacity, stops, most)

  prove charged.sum(each => if each.slice.is_stop() == stops { Int(each.lost) } else { 0 })
    == total_in(cuts, lost, stops)
}

proof fn slowdowns_wait(charged: [ChargedSlice], capacity: Rate) {
  require every each in charged { is_rounded_well(each) }
  require (every each in charged { each.slice.is_stop() or each.lost == 0 })
    or every each in charged {
      not each.slice.is_stop() or each.lost == charges.cost_of_limits(capacity, each.slice)
    }

  claim if charges_a_slowdown(charged) { keeps_stops_whole(charged, capacity) }
}
