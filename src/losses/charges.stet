// Finds the tightest limits in a slice, and shares its loss among them.
import ./slices { Limit, Rate }

pub data Charge { limit: Limit, tonnes: Size }

// The most that a line can make under these limits, in tonnes a day.
pub fn allowed_rate(capacity: Rate, limits: [Limit]) -> Rate {
  claim result <= capacity and every limit in limits { result <= limit.tonnes_per_day }
  claim result == capacity or any limit in limits { result == limit.tonnes_per_day }

  var rate = capacity
  for limit in limits { rate = min(rate, limit.tonnes_per_day) }
  rate
}

// A limit at or above capacity holds nothing back, even if it's the only one.
pub spec fn is_tightest(limit: Limit, capacity: Rate, limits: [Limit]) -> Bool {
  limit.tonnes_per_day < capacity
    and every other in limits { limit.tonnes_per_day <= other.tonnes_per_day }
}

// The tightest limits are charged and no others, and their charges are within a tonne of each
// other.
pub spec fn is_fair(charges: [Charge], capacity: Rate, limits: [Limit]) -> Bool {
  (every charge in charges {
    limits.has(charge.limit) and is_tightest(charge.limit, capacity, limits)
  })
    and (every limit in limits {
      if is_tightest(limit, capacity, limits) {
        any charge in charges { charge.limit == limit }
      }
    })
    and every a in charges {
      every b in charges { a.tonnes <= b.tonnes + 1 }
    }
}

// Charges `tonnes` to the tightest of `limits`. `earlier` is how many the day has charged so far.
pub fn charge_tightest(
  capacity: Rate,
  limits: [Limit],
  tonnes: Size,
  earlier: Size,
) -> List<Charge> {
  require tonnes == 0 or allowed_rate(capacity, limits) < capacity
  claim is_fair(result, capacity, limits)
  claim result.sum(charge => charge.tonnes) == tonnes

  rate = allowed_rate(capacity, limits)
  if rate == capacity { return [] }
  deal(limits.filter(limit => limit.tonnes_per_day == rate), tonnes, earlier)
}

// Deals tonnes out like cards, going on from where the day's earlier tonnes left off. If each slice
// began with the first limit, that one would collect every odd tonne, and a looser limit could
// change the shares just by cutting a slice in two.
fn deal(tied: [Limit], tonnes: Size, earlier: Size) -> List<Charge> {
  require not tied.is_empty()
  claim result.size == tied.size and every i in 0..tied.size { result[i].limit == tied[i] }
  claim every charge in result { 0 <= charge.tonnes - tonnes / tied.size <= 1 }
  claim result.sum(charge => charge.tonnes) == tonnes

  (even_share, odd_tonnes) = (tonnes / tied.size, tonnes % tied.size)
  first = earlier % tied.size
  var charges = List<Charge>()
  for at, limit in tied {
    // The odd tonnes go to a run of limits that begins at `first`, and wraps around to the start.
    invariant charges.sum(charge => charge.tonnes)
      == even_share * at
        + min(max(at - first, 0), odd_tonnes)
        + min(at, max(first + odd_tonnes - tied.size, 0))

    turn = if at >= first { at - first } else { at - first + tied.size }
    charges.push(Charge {
      limit,
      tonnes: if turn < odd_tonnes { even_share + 1 } else { even_share },
    })
  }

  charges
}
