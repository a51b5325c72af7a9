// Rounds a day's losses to whole tonnes.
part proofs/rounding

import ./slices { Limit, Slice }

// Losses are worked out in parts of a tonne, and only rounded at the end. A part is what a rate of
// one tonne a day makes in a microsecond, so a rate times a duration is exact.
pub const parts_per_tonne = 86_400_000_000

pub type Parts = Int where it >= 0

pub fn nearest_tonne(parts: Parts) -> Size {
  claim -parts_per_tonne < 2 * (result * parts_per_tonne - parts) <= parts_per_tonne
  claim result == rounded(parts)

  (parts + parts_per_tonne / 2) / parts_per_tonne
}

// The same for claims, whose sums have no limit. A half rounds up.
pub spec fn rounded(parts: Int) -> Int { (2 * parts + parts_per_tonne) / (2 * parts_per_tonne) }

pub spec fn is_within_a_tonne(tonnes: Int, parts: Int) -> Bool {
  -parts_per_tonne < tonnes * parts_per_tonne - parts < parts_per_tonne
}

// A slice's exact loss, and the ids of whatever is to blame for it.
pub data Loss {
  parts: Parts,
  is_stop: Bool,
  items: List<Int>,
  causes: List<Int>,
  limits: List<Int>,
}

// A slice is rounded with those that are charged to the same equipment, and within that to the same
// causes and limits. In order of time, one item could collect another's fractions.
pub fn Loss.of(slice: Slice, parts: Parts, take tightest: List<Limit>) -> Loss {
  claim result.parts == parts and result.is_stop == slice.is_stop()

  var items = tightest.map(limit => limit.equipment_id).sorted()
  items.dedup()

  // A tie between items stays in order of time, so that how they were logged can't move a tonne.
  if items.size > 1 { tightest.clear() }
  Loss {
    parts,
    is_stop: slice.is_stop(),
    items,
    causes: tightest.map(limit => limit.cause_id),
    limits: tightest.map(limit => limit.id),
  }
}

// Losses are grouped by their items, within that by their causes, and then by whether they're
// stops.
type Level = items | causes | stops

fn Level.joins(self, a: Loss, b: Loss) -> Bool {
  match self {
    :items => a.items == b.items
    :causes => a.causes == b.causes
    :stops => a.is_stop == b.is_stop
  }
}

pub spec fn stop_parts(losses: [Loss]) -> Int {
  losses.sum(loss => if loss.is_stop { Int(loss.parts) } else { 0 })
}

pub spec fn stop_tonnes(losses: [Loss], tonnes: [Size]) -> Int {
  range_list(0, min(losses.size, tonnes.size))
    .sum(i => if losses[i].is_stop { Int(tonnes[i]) } else { 0 })
}

// Returns each loss in whole tonnes. Every group's total stays within a tonne too, so that none
// collects another's fractions.
pub fn round_all(losses: [Loss]) -> List<Size> {
  claim result.size == losses.size and result.sum() == rounded(losses.sum(loss => loss.parts))
  claim every i, loss in losses { is_within_a_tonne(result[i], loss.parts) }

  // The stops get at least what they would with no slowdowns beside them.
  claim stop_tonnes(losses, result) >= rounded(stop_parts(losses))

  order = List.filled_by(losses.size, at => Int(at)).sorted_by(at => {
    loss = losses[at]
    (loss.items[..], loss.causes[..], loss.is_stop, loss.limits[..])
  })

  prove is_permutation(order, range_list(0, losses.size))
  sorted = order.map(at => losses[at])
  prove sorted.sum(loss => loss.parts) == losses.sum(loss => loss.parts)
  prove stop_parts(sorted) == stop_parts(losses)
  exact = Total.of(sorted)
  in_order = round_group(
    sorted,
    nearest_tonne(exact.parts()),
    nearest_tonne(exact.stopped),
    parts_per_tonne / 2,
    :items,
  )

  var tonnes = List.filled(losses.size, Size(0))
  for done, at in order {
    invariant tonnes.size == losses.size and tonnes.sum() == in_order[..done].sum()
    invariant every k in 0..order.size {
      tonnes[order[k]] == if k < done { in_order[k] } else { 0 }
    }

    tonnes[at] = in_order[done]
  }

  prove order.sum(i => if losses[i].is_stop { Int(tonnes[i]) } else { 0 })
    == stop_tonnes(sorted, in_order)
  prove every i in order { is_within_a_tonne(tonnes[i], losses[i].parts) }
  tonnes
}

data Total { stopped: Parts, slowed: Parts }

fn Total.of(losses: [Loss]) -> Total {
  claim result.stopped == stop_parts(losses)
  claim result.stopped + result.slowed == losses.sum(loss => loss.parts)

  Total {
    stopped: losses.sum(loss => if loss.is_stop { Int(loss.parts) } else { 0 }),
    slowed: losses.sum(loss => if loss.is_stop { 0 } else { Int(loss.parts) }),
  }
}

fn Total.parts(self) -> Parts { @stopped + @slowed }

// If a group is rounded to `tonnes`, its stops can always be given this many of them.
fn Total.most_for_stops(self, tonnes: Int) -> Int {
  min(@stopped.ceil_div(parts_per_tonne), tonnes - @slowed / parts_per_tonne)
}

// Shares `tonnes` among the groups at one level of `losses`, so that the stops get at least `due`.
// `carried` is what a running total has left over from the losses before these.
fn round_group(losses: [Loss], tonnes: Int, due: Int, carried: Int, level: Level) -> List<Size> {
  proved require is_within_a_tonne(tonnes, losses.sum(loss => loss.parts))
  proved require can_give(stop_parts(losses), losses.sum(loss => loss.parts), tonnes, due)
  claim result.size == losses.size and result.sum() == tonnes
  claim every i, loss in losses { is_within_a_tonne(result[i], loss.parts) }
  claim stop_tonnes(losses, result) >= due

  if losses.all(loss => loss.is_stop == losses[0].is_stop) {
    return round_in_order(losses, tonnes, carried)
  }

  var done = List<Size>(), rest = Total.of(losses), left = tonnes, owed = due, carry = carried
  while done.size < losses.size {
    invariant done.size <= losses.size and done.sum() + left == tonnes
    invariant every i in 0..done.size { is_within_a_tonne(done[i], losses[i].parts) }
    invariant stop_tonnes(losses[..done.size], done) + owed >= due
    invariant rest.stopped == stop_parts(losses[done.size..])
      and rest.stopped + rest.slowed == losses[done.size..].sum(loss => loss.parts)

    // The groups that remain can always take what's left, and give the stops what they're owed.
    invariant is_within_a_tonne(left, rest.stopped + rest.slowed)
      and can_give(rest.stopped, rest.stopped + rest.slowed, left, owed)

    next = losses[done.size..]
    group = next[..next.find_where(loss => not level.joins(loss, next[0])) else next.size]
    own = Total.of(group)
    rest = Total { stopped: rest.stopped - own.stopped, slowed: rest.slowed - own.slowed }
    share = choose_share(own, rest, left, owed, carry)
    own_due = min(owed, own.most_for_stops(share))
    inner: Level = if level == :items { :causes } else { :stops }

    // allow(may-not-terminate): the last level's groups are of one kind, so they go no deeper.
    shares = round_group(group, share, own_due, carry, inner)
    proof stop_tonnes_join(losses[..done.size], done, group, shares)
    done.append(shares)
    left -= share
    owed -= own_due
    carry += own.parts() - share * parts_per_tonne
  }

  done
}

// `due` is no more than `most_for_stops`.
spec fn can_give(stopped: Int, parts: Int, tonnes: Int, due: Int) -> Bool {
  (due - 1) * parts_per_tonne < stopped and due + (parts - stopped) / parts_per_tonne <= tonnes
}

// How many of `tonnes` go to `own`, and not to the `rest`. It's what a running total would give,
// unless that would leave either a tonne out, or the stops short of `due`.
fn choose_share(own: Total, rest: Total, tonnes: Int, due: Int, carried: Int) -> Int {
  proved require is_within_a_tonne(tonnes, own.stopped + own.slowed + rest.stopped + rest.slowed)
  proved require can_give(
    own.stopped + rest.stopped,
    own.stopped + own.slowed + rest.stopped + rest.slowed,
    tonnes,
    due,
  )
  claim is_within_a_tonne(result, own.parts()) and is_within_a_tonne(tonnes - result, rest.parts())
  claim own.most_for_stops(result) + rest.most_for_stops(tonnes - result) >= due

  // These are at most a tonne apart.
  fewest = max(own.parts() / parts_per_tonne, tonnes - rest.parts().ceil_div(parts_per_tonne))
  most = min(own.parts().ceil_div(parts_per_tonne), tonnes - rest.parts() / parts_per_tonne)
  usual = (carried + own.parts()).floor_div(parts_per_tonne).clamp(fewest, most)
  if own.most_for_stops(usual) + rest.most_for_stops(tonnes - usual) >= due { return usual }
  if usual == fewest { most } else { fewest }
}

// It's a running total that's rounded, so errors don't add up over any run of `losses`. That starts
// as near to `carried` as it can and still end at `tonnes`.
fn round_in_order(losses: [Loss], tonnes: Int, carried: Int) -> List<Size> {
  proved require is_within_a_tonne(tonnes, losses.sum(loss => loss.parts))
  claim result.size == losses.size and result.sum() == tonnes
  claim every i, loss in losses { is_within_a_tonne(result[i], loss.parts) }

  gap = tonnes * parts_per_tonne - losses.sum(loss => Int(loss.parts))
  start = carried.clamp(max(gap, 0), min(gap, 0) + parts_per_tonne - 1)
  var done = List<Size>(), so_far = start
  for at, loss in losses {
    invariant done.size == at and done.sum() == so_far / parts_per_tonne

    done.push((so_far + loss.parts) / parts_per_tonne - so_far / parts_per_tonne)
    so_far += loss.parts
  }

  done
}
