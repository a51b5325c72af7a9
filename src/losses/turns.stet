// Shares whole tonnes equally among those who tie, whether they're items of equipment or limits.

// The queue in which ids wait for a tie's odd tonnes. The lowest place is at the front, and an id
// that has yet to be dealt a tonne has place 0.
pub type Turns { places: Map<Int, Int>, back: Int }
  claim @back > 0 and every _, place in @places { place < @back }

pub fn Turns.new() -> Turns {
  claim every a: Int {
    every b: Int { result.lead(a, b) == 0 }
  }

  Turns { places: Map(), back: 1 }
}

fn Turns.place(self, id: Int) -> Int { @places.get(id) else 0 }

// How many tonnes `first` is ahead of a higher id that has been in just the same ties.
pub spec fn Turns.lead(self, first: Int, twin: Int) -> Int {
  if @place(first) > @place(twin) { 1 } else { 0 }
}

// Returns each id's share. Tonnes are dealt like cards, each to the id that has waited longest for
// one. If each slice began with the lowest id, that one would collect every odd tonne, and a looser
// limit could change the shares just by cutting a slice in two.
pub fn Turns.deal(edit self, ids: [Int], tonnes: Size) -> List<Size> {
  require not ids.is_empty()
  claim result.size == ids.size and result.sum() == tonnes
  claim every share in result { 0 <= share - tonnes / ids.size <= 1 }

  // The queue remembers which of two ids the shares favored, and nothing moves between two others.
  claim if ids.all_distinct(id => id) {
    every i, a in ids {
      every j, b in ids {
        if a < b { result[i] - result[j] == @lead(a, b) - (old self).lead(a, b) }
      }
    }
  }

  claim every a: Int {
    every b: Int {
      ids.has(a) or ids.has(b) or @lead(a, b) == (old self).lead(a, b)
    }
  }

  // One that's alone doesn't use up its turn.
  if ids.size == 1 { return [tonnes] }

  waiting = ids.map(id => (@place(id), id))
  queue = List.filled_by(ids.size, i => Int(i)).sorted_by(i => waiting[i])
  (even_share, odd_tonnes) = (tonnes / ids.size, tonnes % ids.size)
  var shares = List.filled(ids.size, Size(even_share))
  back = @back
  @back += 2 * ids.size
  spec is_distinct = ids.all_distinct(id => id)
  prove is_permutation(queue, range_list(0, ids.size))
  for at, i in queue {
    invariant shares.size == ids.size
      and shares.sum() == even_share * ids.size + min(at, odd_tonnes)
    invariant every k in 0..ids.size {
      shares[queue[k]] == even_share + Int(k < min(at, odd_tonnes))
    }

    invariant every id: Int {
      if every k in 0..at { ids[queue[k]] != id } { @place(id) == (old self).place(id) }
    }

    invariant if is_distinct {
      every k in 0..at {
        @place(ids[queue[k]])
          == if k < odd_tonnes {
            back + ids.size + k
          } else if even_share > 0 {
            back + k
          } else {
            (old self).place(ids[queue[k]])
          }
      }
    }

    // Whoever is dealt a tonne goes to the back, and the odd tonnes are dealt last.
    if at < odd_tonnes {
      shares[i] += 1
      @places[ids[i]] = back + ids.size + at
    } else if even_share > 0 {
      @places[ids[i]] = back + at
    }
  }

  prove if is_distinct {
    every i in queue {
      every j in queue {
        if ids[i] < ids[j] {
          shares[i] - shares[j] == @lead(ids[i], ids[j]) - (old self).lead(ids[i], ids[j])
        }
      }
    }
  }

  shares
}
