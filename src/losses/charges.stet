// Finds the tightest limits in a slice, and shares its loss among them.
part proofs/charges

import ./rounding { Parts }
import ./slices { Limit, Rate, Slice }
import ./turns { Turns }

pub data Charge { limit: Limit, tonnes: Size }

// The most that a line can make under these limits, in tonnes a day.
pub fn allowed_rate(capacity: Rate, limits: [Limit]) -> Rate {
  claim result <= capacity and every limit in limits { result <= limit.tonnes_per_day }
  claim result == capacity or any limit in limits { result == limit.tonnes_per_day }

  var rate = capacity
  for limit in limits { rate = min(rate, limit.tonnes_per_day) }
  rate
}

// What `limits` would cost a line if they were in force for the whole of a slice.
pub fn implied_parts(capacity: Rate, limits: [Limit], slice: Slice) -> Parts {
  (capacity - allowed_rate(capacity, limits)) * slice.micros()
}

// For claims, what a slice's own limits imply, in parts of a tonne.
pub spec fn cost_of_limits(capacity: Rate, slice: Slice) -> Int {
  (capacity - allowed_rate(capacity, slice.limits)) * slice.length()
}

// A limit at or above capacity holds nothing back, even if it's the only one.
pub spec fn is_tightest(limit: Limit, capacity: Rate, limits: [Limit]) -> Bool {
  limit.tonnes_per_day < capacity
    and every other in limits { limit.tonnes_per_day <= other.tonnes_per_day }
}

// The limits that hold the line back, in the order given.
pub fn tightest(capacity: Rate, limits: [Limit]) -> List<Limit> {
  rate = allowed_rate(capacity, limits)
  if rate == capacity { return [] }
  limits.filter(limit => limit.tonnes_per_day == rate)
}

// The tightest limits are charged and no others, and they share the loss equally.
pub spec fn is_fair(charges: [Charge], capacity: Rate, limits: [Limit]) -> Bool {
  (every charge in charges {
    limits.has(charge.limit) and is_tightest(charge.limit, capacity, limits)
  })
    and (every limit in limits {
      if is_tightest(limit, capacity, limits) {
        any charge in charges { charge.limit == limit }
      }
    })
    and is_shared_equally(charges)
}

// Any two items' parts are within a tonne of each other, however many limits each has. So are the
// charges of one item's limits.
pub spec fn is_shared_equally(charges: [Charge]) -> Bool {
  every a in charges {
    every b in charges {
      if a.limit.equipment_id == b.limit.equipment_id {
        a.tonnes <= b.tonnes + 1
      } else {
        item_tonnes(charges, a.limit.equipment_id) <= item_tonnes(charges, b.limit.equipment_id) + 1
      }
    }
  }
}

// Limits get their ids in the order that they're logged.
pub spec fn is_in_logged_order(charges: [Charge]) -> Bool {
  every j in 0..charges.size {
    every i in 0..j { charges[i].limit.id <= charges[j].limit.id }
  }
}

pub spec fn item_tonnes(charges: [Charge], item: Int) -> Int {
  charges.sum(charge => if charge.limit.equipment_id == item { Int(charge.tonnes) } else { 0 })
}

pub spec fn limit_tonnes(charges: [Charge], id: Int) -> Int {
  charges.sum(charge => if charge.limit.id == id { Int(charge.tonnes) } else { 0 })
}

// Item `a` has the lower id, and both or neither has a tightest limit.
pub spec fn are_level_items(a: Int, b: Int, capacity: Rate, limits: [Limit]) -> Bool {
  a < b
    and (any limit in limits {
      limit.equipment_id == a and is_tightest(limit, capacity, limits)
    })
      == any limit in limits {
        limit.equipment_id == b and is_tightest(limit, capacity, limits)
      }
}

// `a` was logged before `b` on the same item and at the same rate, and `limits` has both of them or
// neither.
pub spec fn are_level_limits(a: Limit, b: Limit, limits: [Limit]) -> Bool {
  a.id < b.id
    and a.equipment_id == b.equipment_id
    and a.tonnes_per_day == b.tonnes_per_day
    and limits.all_distinct(limit => limit.id)
    and ((limits.has(a) and limits.has(b))
      or every limit in limits { limit.id != a.id and limit.id != b.id })
}

// The queue has moved so that it remembers which of the two items these charges favored.
pub spec fn keeps_item_turns(
  charges: [Charge],
  a: Int,
  b: Int,
  before: Turns,
  after: Turns,
) -> Bool {
  item_tonnes(charges, a) - item_tonnes(charges, b) == after.lead(a, b) - before.lead(a, b)
}

pub spec fn keeps_limit_turns(
  charges: [Charge],
  a: Limit,
  b: Limit,
  before: Turns,
  after: Turns,
) -> Bool {
  limit_tonnes(charges, a.id) - limit_tonnes(charges, b.id)
    == after.lead(a.id, b.id) - before.lead(a.id, b.id)
}

// Charges `tonnes` to the tightest of `limits`.
pub fn charge_tightest(
  capacity: Rate,
  limits: [Limit],
  tonnes: Size,
  edit item_turns: Turns,
  edit limit_turns: Turns,
) -> List<Charge> {
  proved require tonnes == 0 or allowed_rate(capacity, limits) < capacity
  claim is_fair(result, capacity, limits)
  claim is_in_logged_order(result)
  claim result.size == limits.count(limit => is_tightest(limit, capacity, limits))
  claim result.sum(charge => charge.tonnes) == tonnes
  claim every a: Int {
    every b: Int {
      if are_level_items(a, b, capacity, limits) {
        keeps_item_turns(result, a, b, old item_turns, item_turns)
      }
    }
  }

  claim every a: Limit {
    every b: Limit {
      if are_level_limits(a, b, limits) {
        keeps_limit_turns(result, a, b, old limit_turns, limit_turns)
      }
    }
  }

  tied = tightest(capacity, limits)
  if tied.is_empty() { return [] }
  prove every a: Limit {
    every b: Limit {
      if are_level_limits(a, b, limits) { are_level_limits(a, b, tied) }
    }
  }

  prove every limit in limits { tied.has(limit) == is_tightest(limit, capacity, limits) }
  var charges = share_among_items(tied, tonnes, edit item_turns, edit limit_turns)
  spec dealt = charges
  charges.sort_by(charge => charge.limit.id)
  prove every item: Int { item_tonnes(charges, item) == item_tonnes(dealt, item) }
  charges
}

// Each of the limits has one charge, and nothing else has any.
spec fn charges_just(charges: [Charge], limits: [Limit]) -> Bool {
  charges.size == limits.size
    and (every charge in charges { limits.has(charge.limit) })
    and every limit in limits {
      any charge in charges { charge.limit == limit }
    }
}

spec fn has_item(limits: [Limit], item: Int) -> Bool {
  any limit in limits { limit.equipment_id == item }
}

fn share_among_items(
  tied: [Limit],
  tonnes: Size,
  edit item_turns: Turns,
  edit limit_turns: Turns,
) -> List<Charge> {
  require not tied.is_empty()
  claim charges_just(result, tied) and is_shared_equally(result)
  claim result.sum(charge => charge.tonnes) == tonnes
  claim every a: Int {
    every b: Int {
      if a < b and has_item(tied, a) == has_item(tied, b) {
        keeps_item_turns(result, a, b, old item_turns, item_turns)
      }
    }
  }

  claim every a: Limit {
    every b: Limit {
      if are_level_limits(a, b, tied) {
        keeps_limit_turns(result, a, b, old limit_turns, limit_turns)
      }
    }
  }

  by_item = tied.group_by(limit => limit.equipment_id)
  items = by_item.keys()
  parts = item_turns.deal(items, tonnes)
  prove every item: Int { items.has(item) == has_item(tied, item) }
  var charges = List<Charge>()
  for at, item in items {
    invariant charges.sum(charge => charge.tonnes) == parts[..at].sum()
    invariant charges.size == by_item.entry_list()[..at].sum(entry => entry.value.sum(_ => 1))
    invariant every charge in charges {
      tied.has(charge.limit) and items[..at].has(charge.limit.equipment_id)
    }

    invariant every limit in tied {
      if items[..at].has(limit.equipment_id) {
        any charge in charges { charge.limit == limit }
      }
    }

    invariant every i in 0..at { item_tonnes(charges, items[i]) == parts[i] }
    invariant every other: Int { items[..at].has(other) or item_tonnes(charges, other) == 0 }
    invariant every a in charges {
      every b in charges {
        a.limit.equipment_id != b.limit.equipment_id or a.tonnes <= b.tonnes + 1
      }
    }

    invariant every a: Limit {
      every b: Limit {
        if are_level_limits(a, b, tied) {
          keeps_limit_turns(charges, a, b, old limit_turns, limit_turns)
        }
      }
    }

    own = by_item[item]
    proof stay_level(tied, item, own)
    shares = share_among_limits(own, parts[at], edit limit_turns)
    proof all_go_to(item, shares)
    charges.append(shares)
  }

  proof sum_by_groups(tied, limit => limit.equipment_id, by_item, _ => 1)
  charges
}

fn share_among_limits(own: [Limit], tonnes: Size, edit turns: Turns) -> List<Charge> {
  require not own.is_empty()
  claim charges_just(result, own)
  claim every charge in result { 0 <= charge.tonnes - tonnes / own.size <= 1 }
  claim result.sum(charge => charge.tonnes) == tonnes
  claim every a: Limit {
    every b: Limit {
      if are_level_limits(a, b, own) { keeps_limit_turns(result, a, b, old turns, turns) }
    }
  }

  shares = turns.deal(own.map(limit => limit.id), tonnes)
  charges = List.filled_by(own.size, i => Charge { limit: own[i], tonnes: shares[i] })
  prove charges.map(charge => charge.tonnes) == shares
  prove if own.all_distinct(limit => limit.id) {
    every i, limit in own { limit_tonnes(charges, limit.id) == shares[i] }
  }

  charges
}
