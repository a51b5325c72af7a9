// Finds the tightest limits in a slice, and shares its loss among them.
import ./slices { Limit, Rate }

pub data Charge { limit: Limit, tonnes: Size }

// The most that a line can make under these limits, in tonnes a day.
pub fn allowed_rate(capacity: Rate, limits: [Limit]) -> Rate {
  claim result <= capacity and every limit in limits { result <= limit.tonnes_per_day }
  claim result == capacity or any limit in limits { result == limit.tonnes_per_day }

  var rate = capacity
  for limit in limits { rate = min(rate, limit.tonnes_per_day) }
  rate
}

// A limit at or above capacity holds nothing back, even if it's the only one.
pub spec fn is_tightest(limit: Limit, capacity: Rate, limits: [Limit]) -> Bool {
  limit.tonnes_per_day < capacity
    and every other in limits { limit.tonnes_per_day <= other.tonnes_per_day }
}

// The tightest limits are charged and no others, and their charges are within a tonne of each
// other.
pub spec fn is_fair(charges: [Charge], capacity: Rate, limits: [Limit]) -> Bool {
  (every charge in charges {
    limits.has(charge.limit) and is_tightest(charge.limit, capacity, limits)
  })
    and (every limit in limits {
      if is_tightest(limit, capacity, limits) {
        any charge in charges { charge.limit == limit }
      }
    })
    and every a in charges {
      every b in charges { a.tonnes <= b.tonnes + 1 }
    }
}

// The queue in which a day's limits wait for a tie's odd tonnes. The lowest place is at the front,
// and a limit that has yet to be dealt a tonne has place 0.
pub type Turns { places: Map<Int, Int>, back: Int }

pub fn Turns.new() -> Turns { Turns { places: Map(), back: 1 } }

fn Turns.place(self, id: Int) -> Int { @places.get(id) else 0 }

// Charges `tonnes` to the tightest of `limits`.
pub fn charge_tightest(
  capacity: Rate,
  limits: [Limit],
  tonnes: Size,
  edit turns: Turns,
) -> List<Charge> {
  proved require tonnes == 0 or allowed_rate(capacity, limits) < capacity
  claim is_fair(result, capacity, limits)
  claim result.sum(charge => charge.tonnes) == tonnes

  rate = allowed_rate(capacity, limits)
  if rate == capacity { return [] }
  deal(limits.filter(limit => limit.tonnes_per_day == rate), tonnes, edit turns)
}

// Deals tonnes out like cards, each to the limit that has waited longest for one. If each slice
// began with the first limit, that one would collect every odd tonne, and a looser limit could
// change the shares just by cutting a slice in two.
fn deal(take tied: List<Limit>, tonnes: Size, edit turns: Turns) -> List<Charge> {
  require not tied.is_empty()
  claim result.size == (old tied).size
  claim every charge in result { (old tied).has(charge.limit) }
  claim every limit in old tied {
    any charge in result { charge.limit == limit }
  }

  claim every charge in result { 0 <= charge.tonnes - tonnes / (old tied).size <= 1 }
  claim result.sum(charge => charge.tonnes) == tonnes

  // A limit that's alone doesn't use up its turn.
  if tied.size == 1 { return [Charge { limit: tied[0], tonnes }] }

  tied.sort_by(limit => (turns.place(limit.id), limit.id))
  (even_share, odd_tonnes) = (tonnes / tied.size, tonnes % tied.size)
  var charges = List<Charge>()
  for at, limit in tied {
    invariant charges.sum(charge => charge.tonnes) == even_share * at + min(at, odd_tonnes)

    // Whoever is dealt a tonne goes to the back, and the odd tonnes are dealt last.
    if at < odd_tonnes {
      charges.push(Charge { limit, tonnes: even_share + 1 })
      turns.places[limit.id] = turns.back + tied.size + at
    } else {
      charges.push(Charge { limit, tonnes: even_share })
      if even_share > 0 { turns.places[limit.id] = turns.back + at }
    }
  }

  turns.back += 2 * tied.size
  charges.sort_by(charge => charge.limit.id)
  charges
}
