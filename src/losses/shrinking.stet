// Shrinks the losses that a day's limits imply, so that they fit its real shortfall.
import ./rounding { Parts }
import ./slices { Slice }

// `share` is within one part of `part / whole` of `total`.
pub spec fn is_in_proportion(share: Int, total: Int, part: Int, whole: Int) -> Bool {
  if whole == 0 { return share == 0 }
  -whole < share * whole - part * total < whole
}

// What the full stops have of some amounts, or else what the other slices have.
pub spec fn total_in(cuts: [Slice], amounts: [Parts], stops: Bool) -> Int {
  range_list(0, min(cuts.size, amounts.size))
    .sum(i => if cuts[i].is_stop() == stops { Int(amounts[i]) } else { 0 })
}

pub spec fn fits(cuts: [Slice], implied: [Parts], lost: [Parts], stops: Bool, most: Int) -> Bool {
  whole = total_in(cuts, implied, stops)
  cuts.size == implied.size == lost.size
    and total_in(cuts, lost, stops) == min(whole, most)
    and every i, slice in cuts {
      slice.is_stop() != stops or is_in_proportion(lost[i], min(whole, most), implied[i], whole)
    }
}

// Fits the slices' losses into `most`. A slowdown's rate may be overstated, but a line that was
// stopped made nothing, so the stops have first call on it.
pub fn shrink_stops_last(cuts: [Slice], implied: [Parts], most: Parts) -> List<Parts> {
  require implied.size == cuts.size
  claim result.size == cuts.size and every i in 0..cuts.size { result[i] <= implied[i] }
  claim result.sum() == min(implied.sum(), most)
  claim fits(cuts, implied, result, stops: true, most: most)
  claim fits(
    cuts,
    implied,
    result,
    stops: false,
    most: max(most - total_in(cuts, implied, stops: true), 0),
  )
  claim (every i, slice in cuts { not slice.is_stop() or result[i] == implied[i] })
    or every i, slice in cuts { slice.is_stop() or result[i] == 0 }

  stops = List.filled_by(cuts.size, i => if cuts[i].is_stop() { implied[i] } else { Parts(0) })
  others = List.filled_by(cuts.size, i => if cuts[i].is_stop() { Parts(0) } else { implied[i] })
  stopped = shrink(stops, most)
  slowed = shrink(others, most - stopped.sum())
  lost = List.filled_by(cuts.size, i => if cuts[i].is_stop() { stopped[i] } else { slowed[i] })
  prove stops.sum() == total_in(cuts, implied, true)
  prove others.sum() == total_in(cuts, implied, false)
  prove stopped.sum() == total_in(cuts, lost, true)
  prove slowed.sum() == total_in(cuts, lost, false)
  prove lost.sum() == stopped.sum() + slowed.sum()
  lost
}

// Shrinks the losses in proportion, if they add up to more than `most`.
fn shrink(losses: [Parts], most: Parts) -> List<Parts> {
  claim result.size == losses.size and every i in 0..losses.size { result[i] <= losses[i] }
  claim result.sum() == min(losses.sum(), most)
  claim if losses.sum() <= most { result == losses }
  claim every i in 0..losses.size {
    is_in_proportion(result[i], min(losses.sum(), most), losses[i], losses.sum())
  }

  total: Int = losses.sum()
  if total <= most { return copy losses }

  var shrunk = List<Parts>(), before = 0, after = 0
  for at, loss in losses {
    invariant shrunk.size == at and every i in 0..at { shrunk[i] <= losses[i] }
    invariant before == losses[..at].sum() and after == shrunk.sum()
    invariant after * total <= before * most < (after + 1) * total
    invariant every i in 0..at { is_in_proportion(shrunk[i], most, losses[i], total) }

    before += loss
    next = before.mul_div(most, total, :floor) else never
    shrunk.push(next - after)
    after = next
  }

  shrunk
}
