// Explains one line's shortfall on one day. day_rules.stet says what its claims mean.
part day_rules, proofs/days

import ./balance { Balance }
import ./charges
import ./dealing { ChargedSlice, charged_to_stops, is_rounded_well, item_lead, limit_lead }
import ./rounding { Parts, nearest_tonne, parts_per_tonne, rounded }
import ./shrinking { fits, is_in_proportion, total_in }
import ./slices { Limit, Rate, Slice }

// What was logged. A day on which the clocks change isn't 24 hours long.
pub data Day {
  starts_at: Moment,
  ends_at: Moment,
  capacity_per_day: Rate,
  output: Size,
  limits: List<Limit>,
} where starts_at <= ends_at

// The whole tonnes that the line could have made.
fn Day.capacity(self) -> Size {
  nearest_tonne(@capacity_per_day * (@ends_at.micros() - @starts_at.micros()))
}

// The same for claims, in parts of a tonne.
pub spec fn Day.exact_capacity(self) -> Int {
  @capacity_per_day * (@ends_at.micros() - @starts_at.micros())
}

pub type Explanation {
  pub readonly capacity_per_day: Rate,
  pub readonly balance: Balance,
  // The tonnes that the limits imply. It's more than is explained if the line beat its limits.
  pub readonly implied_loss: Size,
  pub readonly slices: List<ChargedSlice>,
}
  // No slice loses more than its tightest limit accounts for.
  claim every each in @slices {
    each.lost <= charges.implied_parts(@capacity_per_day, each.slice.limits, each.slice)
  }
  claim every each in @slices {
    charges.is_fair(each.charges, @capacity_per_day, each.slice.limits)
  }
  claim every each in @slices { charges.is_in_logged_order(each.charges) }
  claim @balance.explained == @slices.sum(each => each.charges.sum(charge => charge.tonnes))
  claim @balance.explained == rounded(@slices.sum(each => each.lost))

pub fn explain(day: Day) -> Explanation {
  claim result.is_sliced_from(day)
  claim result.places_the_blame(day)
  claim result.keeps_items_level(day)
  claim result.keeps_twins_level(day)
  claim result.charges_stops_first(day)
  claim every each in result.slices { is_rounded_well(each) }
  claim result.accounts_for(day)

  (rate, capacity) = (day.capacity_per_day, day.capacity())
  shortfall_parts = max(capacity - day.output, 0) * parts_per_tonne

  cuts = slices.cut(day.limits, day.starts_at, day.ends_at)
  implied = cuts.map(slice => charges.implied_parts(rate, slice.limits, slice))
  lost = shrinking.shrink_stops_last(cuts, implied, shortfall_parts)
  charged = dealing.charge_slices(rate, cuts, lost)

  proof twins_are_level(day.limits, cuts)
  proof fair_charges_place_the_blame(charged, rate, day.limits)
  proof stops_come_first(charged, rate, cuts, implied, lost, shortfall_parts)

  Explanation {
    capacity_per_day: rate,
    balance: Balance.of_day(capacity, day.output, nearest_tonne(lost.sum())),
    implied_loss: nearest_tonne(implied.sum()),
    slices: charged,
  }
}
