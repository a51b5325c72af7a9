// These tie the slices' lists of limits to the limits' own times, and the shrunk losses to the
// slices.
part of days

proof fn fair_charges_place_the_blame(charged: [ChargedSlice], capacity: Rate, logged: [Limit]) {
  require every each in charged {
    each.slice.is_true_to(logged) and charges.is_fair(each.charges, capacity, each.slice.limits)
  }

  claim every each in charged {
    overlooks_nothing(each, capacity, logged)
      and every charge in each.charges { is_to_blame(charge.limit, each.slice, logged) }
  }
}

proof fn twins_are_level(logged: [Limit], cuts: [Slice]) {
  require every slice in cuts { slice.is_true_to(logged) }
  claim every a in logged {
    every b in logged {
      if logged.all_distinct(limit => limit.id) and are_twins(a, b) {
        every slice in cuts { charges.are_level_limits(a, b, slice.limits) }
      }
    }
  }
}

// Says of the charged slices what `shrink_stops_last` says of the lists that they were made from.
proof fn stops_come_first(
  charged: [ChargedSlice],
  capacity: Rate,
  cuts: [Slice],
  implied: [Parts],
  lost: [Parts],
  most: Int,
) {
  spec rest = max(most - total_in(cuts, implied, true), 0)

  require fits(cuts, implied, lost, true, most) and fits(cuts, implied, lost, false, rest)
  require charged.size == cuts.size and every i, each in charged {
    each.slice == cuts[i]
      and each.lost == lost[i]
      and charges.cost_of_limits(capacity, each.slice) == implied[i]
      and is_rounded_well(each)
  }

  require (every i, slice in cuts { not slice.is_stop() or lost[i] == implied[i] })
    or every i, slice in cuts { slice.is_stop() or lost[i] == 0 }

  claim charged.sum(each => charges.cost_of_limits(capacity, each.slice)) == implied.sum()
  claim implied_in(charged, capacity, true) == total_in(cuts, implied, true)
  claim is_shrunk_evenly(charged, capacity, true, most)
  claim is_shrunk_evenly(charged, capacity, false, rest)
  claim if charges_a_slowdown(charged) { keeps_stops_whole(charged, capacity) }

  shrunk_by_kind(charged, capacity, cuts, implied, lost, true, most)
  shrunk_by_kind(charged, capacity, cuts, implied, lost, false, rest)
  slowdowns_wait(charged, capacity)
}

proof fn shrunk_by_kind(
  charged: [ChargedSlice],
  capacity: Rate,
  cuts: [Slice],
  implied: [Parts],
  lost: [Parts],
  stops: Bool,
  most: Int,
) {
  require fits(cuts, implied, lost, stops, most) and charged.size == cuts.size
  require every i, each in charged {
    each.slice == cuts[i]
      and each.lost == lost[i]
      and charges.cost_of_limits(capacity, each.slice) == implied[i]
  }

  claim implied_in(charged, capacity, stops) == total_in(cuts, implied, stops)
  claim is_shrunk_evenly(charged, capacity, stops, most)

  prove charged.sum(each => if each.slice.is_stop() == stops { Int(each.lost) } else { 0 })
    == total_in(cuts, lost, stops)
}

proof fn slowdowns_wait(charged: [ChargedSlice], capacity: Rate) {
  require every each in charged { is_rounded_well(each) }
  require (every each in charged { each.slice.is_stop() or each.lost == 0 })
    or every each in charged {
      not each.slice.is_stop() or each.lost == charges.cost_of_limits(capacity, each.slice)
    }

  claim if charges_a_slowdown(charged) { keeps_stops_whole(charged, capacity) }
}
