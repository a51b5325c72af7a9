// Deals a day's losses out to the tightest limits of its slices, in whole tonnes.
import ./charges { Charge }
import ./rounding { Loss, Parts, parts_per_tonne, rounded }
import ./shrinking { total_in }
import ./slices { Limit, Rate, Slice }
import ./turns { Turns }

// `lost` is the slice's loss before it was rounded to the whole tonnes that are charged.
pub data ChargedSlice { slice: Slice, lost: Parts, charges: List<Charge> }

pub spec fn charged_to_stops(charged: [ChargedSlice]) -> Int {
  charged.sum(each => if each.slice.is_stop() {
    each.charges.sum(charge => charge.tonnes)
  } else {
    0
  })
}

// A slice's charges add up to within a tonne of what it lost.
pub spec fn is_rounded_well(charged: ChargedSlice) -> Bool {
  tonnes = charged.charges.sum(charge => charge.tonnes)
  -parts_per_tonne < tonnes * parts_per_tonne - charged.lost < parts_per_tonne
}

// How many more tonnes item `a` was charged than item `b`.
pub spec fn item_lead(charged: [ChargedSlice], a: Int, b: Int) -> Int {
  charged.sum(each => charges.item_tonnes(each.charges, a) - charges.item_tonnes(each.charges, b))
}

// How many more tonnes limit `a` was charged than limit `b`.
pub spec fn limit_lead(charged: [ChargedSlice], a: Limit, b: Limit) -> Int {
  charged.sum(
    each => charges.limit_tonnes(each.charges, a.id) - charges.limit_tonnes(each.charges, b.id)
  )
}

// `lost` has each slice's exact loss. A tie's turns run on from one slice to the next.
pub fn charge_slices(capacity: Rate, cuts: [Slice], lost: [Parts]) -> List<ChargedSlice> {
  require lost.size == cuts.size
  proved require every i, slice in cuts { lost[i] <= charges.cost_of_limits(capacity, slice) }
  claim result.size == cuts.size
    and every i in 0..cuts.size { result[i].slice == cuts[i] and result[i].lost == lost[i] }
  claim every each in result { charges.is_fair(each.charges, capacity, each.slice.limits) }
  claim every each in result { charges.is_in_logged_order(each.charges) }
  claim every each in result { is_rounded_well(each) }
  claim result.sum(each => each.charges.sum(charge => charge.tonnes)) == rounded(lost.sum())
  claim charged_to_stops(result) >= rounded(total_in(cuts, lost, stops: true))
  claim every a: Int {
    every b: Int {
      if every slice in cuts { charges.are_level_items(a, b, capacity, slice.limits) } {
        0 <= item_lead(result, a, b) <= 1
      }
    }
  }

  claim every a: Limit {
    every b: Limit {
      if every slice in cuts { charges.are_level_limits(a, b, slice.limits) } {
        0 <= limit_lead(result, a, b) <= 1
      }
    }
  }

  losses = List.filled_by(cuts.size, i => {
    Loss.of(cuts[i], lost[i], charges.tightest(capacity, cuts[i].limits))
  })

  prove losses.map(loss => loss.parts) == lost
  prove rounding.stop_parts(losses) == total_in(cuts, lost, true)
  tonnes = rounding.round_all(losses)
  var charged = List<ChargedSlice>(), item_turns = Turns(), limit_turns = Turns()
  for at, slice in cuts {
    invariant charged.sum(each => each.charges.sum(charge => charge.tonnes)) == tonnes[..at].sum()
    invariant every i in 0..at { charged[i].charges.sum(charge => charge.tonnes) == tonnes[i] }
    invariant every a: Int {
      every b: Int {
        if every each in cuts { charges.are_level_items(a, b, capacity, each.limits) } {
          item_lead(charged, a, b) == item_turns.lead(a, b)
        }
      }
    }

    invariant every a: Limit {
      every b: Limit {
        if every each in cuts { charges.are_level_limits(a, b, each.limits) } {
          limit_lead(charged, a, b) == limit_turns.lead(a.id, b.id)
        }
      }
    }

    shares =
      charges.charge_tightest(capacity, slice.limits, tonnes[at], edit item_turns, edit limit_turns)
    charged.push(ChargedSlice { slice, lost: lost[at], charges: shares })
  }

  prove charged_to_stops(charged) == rounding.stop_tonnes(losses, tonnes)
  charged
}
