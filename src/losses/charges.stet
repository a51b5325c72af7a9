// Finds the tightest limits in a slice, and shares its loss among them.
import ./slices { Limit, Rate }

pub data Charge { limit: Limit, tonnes: Size }

// The most that a line can make under these limits, in tonnes a day.
pub fn allowed_rate(capacity: Rate, limits: [Limit]) -> Rate {
  claim result <= capacity and every limit in limits { result <= limit.tonnes_per_day }
  claim result == capacity or any limit in limits { result == limit.tonnes_per_day }

  var rate = capacity
  for limit in limits { rate = min(rate, limit.tonnes_per_day) }
  rate
}

// A limit at or above capacity holds nothing back, even if it's the only one.
pub spec fn is_tightest(limit: Limit, capacity: Rate, limits: [Limit]) -> Bool {
  limit.tonnes_per_day < capacity
    and every other in limits { limit.tonnes_per_day <= other.tonnes_per_day }
}

// The tightest limits are charged and no others, and their charges are within a tonne of each
// other.
pub spec fn is_fair(charges: [Charge], capacity: Rate, limits: [Limit]) -> Bool {
  (every charge in charges {
    limits.has(charge.limit) and is_tightest(charge.limit, capacity, limits)
  })
    and (every limit in limits {
      if is_tightest(limit, capacity, limits) {
        any charge in charges { charge.limit == limit }
      }
    })
    and every a in charges {
      every b in charges { a.tonnes <= b.tonnes + 1 }
    }
}

// The queue in which a day's limits wait for a tie's odd tonnes. The lowest place is at the front,
// and a limit that has yet to be dealt a tonne has place 0.
pub type Turns { places: Map<Int, Int>, back: Int }
  claim @back > 0 and every _, place in @places { place < @back }

pub fn Turns.new() -> Turns {
  claim every a: Int {
    every b: Int { result.lead(a, b) == 0 }
  }

  Turns { places: Map(), back: 1 }
}

fn Turns.place(self, id: Int) -> Int { @places.get(id) else 0 }

// How many tonnes the limit with id `first` is ahead of a twin that was logged after it.
pub spec fn Turns.lead(self, first: Int, twin: Int) -> Int {
  if @place(first) > @place(twin) { 1 } else { 0 }
}

pub spec fn tonnes_of(charges: [Charge], id: Int) -> Int {
  charges.sum(charge => if charge.limit.id == id { Int(charge.tonnes) } else { 0 })
}

// The queue has moved so that it remembers which of the two these charges favored.
pub spec fn keeps_turns(
  charges: [Charge],
  a: Limit,
  b: Limit,
  before: Turns,
  after: Turns,
) -> Bool {
  tonnes_of(charges, a.id) - tonnes_of(charges, b.id)
    == after.lead(a.id, b.id) - before.lead(a.id, b.id)
}

// `a` was logged before `b` at the same rate, and `limits` has both of them or neither.
pub spec fn are_level(a: Limit, b: Limit, limits: [Limit]) -> Bool {
  a.id < b.id
    and a.tonnes_per_day == b.tonnes_per_day
    and limits.all_distinct(limit => limit.id)
    and ((limits.has(a) and limits.has(b))
      or every limit in limits { limit.id != a.id and limit.id != b.id })
}

// Charges `tonnes` to the tightest of `limits`.
pub fn charge_tightest(
  capacity: Rate,
  limits: [Limit],
  tonnes: Size,
  edit turns: Turns,
) -> List<Charge> {
  proved require tonnes == 0 or allowed_rate(capacity, limits) < capacity
  claim is_fair(result, capacity, limits)
  claim result.sum(charge => charge.tonnes) == tonnes
  claim every a: Limit {
    every b: Limit {
      if are_level(a, b, limits) { keeps_turns(result, a, b, old turns, turns) }
    }
  }

  rate = allowed_rate(capacity, limits)
  if rate == capacity { return [] }
  tied = limits.filter(limit => limit.tonnes_per_day == rate)
  prove every a: Limit {
    every b: Limit {
      if are_level(a, b, limits) { are_level(a, b, tied) }
    }
  }

  deal(tied, tonnes, edit turns)
}

// Deals tonnes out like cards, each to the limit that has waited longest for one. If each slice
// began with the first limit, that one would collect every odd tonne, and a looser limit could
// change the shares just by cutting a slice in two.
fn deal(take tied: List<Limit>, tonnes: Size, edit turns: Turns) -> List<Charge> {
  require not tied.is_empty()
  claim result.size == (old tied).size
  claim every charge in result { (old tied).has(charge.limit) }
  claim every limit in old tied {
    any charge in result { charge.limit == limit }
  }

  claim every charge in result { 0 <= charge.tonnes - tonnes / (old tied).size <= 1 }
  claim result.sum(charge => charge.tonnes) == tonnes
  claim every a: Limit {
    every b: Limit {
      if are_level(a, b, old tied) { keeps_turns(result, a, b, old turns, turns) }
    }
  }

  // A limit that's alone doesn't use up its turn.
  if tied.size == 1 { return [Charge { limit: tied[0], tonnes }] }

  tied.sort_by(limit => (turns.place(limit.id), limit.id))
  (even_share, odd_tonnes) = (tonnes / tied.size, tonnes % tied.size)
  var charges = List<Charge>()
  back = turns.back
  turns.back += 2 * tied.size
  spec is_distinct = tied.all_distinct(limit => limit.id)
  for at, limit in tied {
    invariant every id: Int {
      if every i in 0..at { tied[i].id != id } {
        tonnes_of(charges, id) == 0 and turns.place(id) == (old turns).place(id)
      }
    }

    invariant if is_distinct {
      every i in 0..at {
        tonnes_of(charges, tied[i].id) == even_share + Int(i < odd_tonnes)
          and turns.place(tied[i].id)
            == if i < odd_tonnes {
              back + tied.size + i
            } else if even_share > 0 {
              back + i
            } else {
              (old turns).place(tied[i].id)
            }
      }
    }

    invariant charges.sum(charge => charge.tonnes) == even_share * at + min(at, odd_tonnes)

    // Whoever is dealt a tonne goes to the back, and the odd tonnes are dealt last.
    if at < odd_tonnes {
      charges.push(Charge { limit, tonnes: even_share + 1 })
      turns.places[limit.id] = back + tied.size + at
    } else {
      charges.push(Charge { limit, tonnes: even_share })
      if even_share > 0 { turns.places[limit.id] = back + at }
    }
  }

  prove if is_distinct {
    every j in 0..tied.size {
      every i in 0..tied.size {
        tied[i].id >= tied[j].id or keeps_turns(charges, tied[i], tied[j], old turns, turns)
      }
    }
  }

  spec dealt = charges
  charges.sort_by(charge => charge.limit.id)
  prove every id: Int { tonnes_of(charges, id) == tonnes_of(dealt, id) }
  charges
}
