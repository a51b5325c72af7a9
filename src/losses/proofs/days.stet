// These tie the slices' lists of limits to the limits' own times.
part of days

proof fn fair_charges_place_the_blame(charged: ChargedSlice, capacity: Rate, logged: [Limit]) {
  require charged.slice.is_true_to(logged)
  require charges.is_fair(charged.charges, capacity, charged.slice.limits)
  claim every charge in charged.charges { is_to_blame(charge.limit, charged.slice, logged) }
  claim overlooks_nothing(charged, capacity, logged)
}

proof fn twins_are_level(logged: [Limit], cuts: [Slice]) {
  require every slice in cuts { slice.is_true_to(logged) }
  claim every a in logged {
    every b in logged {
      if logged.all_distinct(limit => limit.id) and are_twins(a, b) {
        every slice in cuts { charges.are_level_limits(a, b, slice.limits) }
      }
    }
  }
}
