// Finds how far a day's stops go beyond what it really fell short.
import ./charges
import ./days { Day, Explanation }
import ./rounding { parts_per_tonne }

// All that the line could have made in the slices that have a limit of 0.
spec fn cost_of_stops(day: Explanation) -> Int {
  day.slices.sum(each => if any limit in each.slice.limits { limit.tonnes_per_day == 0 } {
    day.capacity_per_day * each.slice.length()
  } else {
    0
  })
}

// The whole tonnes by which the full stops, before any shrinking, cost more than the day's
// shortfall. If that's above 0, either a stop or the output was logged wrongly.
pub fn doubtful_tonnes(day: Explanation) -> Size {
  spec excess =
    cost_of_stops(day) - max(day.balance.capacity - day.balance.output, 0) * parts_per_tonne
  claim (result > 0) == (excess >= parts_per_tonne)
  claim if result > 0 {
    result * parts_per_tonne <= excess < (result + 1) * parts_per_tonne
  }

  stopped = day.slices.sum(each => if each.slice.is_stop() {
    charges.implied_parts(day.capacity_per_day, each.slice.limits, each.slice)
  } else {
    0
  })

  shortfall = max(day.balance.capacity - day.balance.output, 0)
  max(stopped / parts_per_tonne - shortfall, 0)
}

// Nobody is sent to check a day whose output the line could have made while it was running.
pub proof fn possible_day_is_not_doubtful(day: Day, explained: Explanation) {
  require explained == days.explain(day)

  claim if day.output * parts_per_tonne <= day.exact_capacity() - cost_of_stops(explained) {
    doubtful_tonnes(explained) == 0
  }
}
