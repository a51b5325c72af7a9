// Cuts a day into slices, wherever the limits change.
import sql { Row }

// In tonnes a day. The largest plants make about a fifth of this, on all of their lines together.
pub type Rate = Int where 0 <= it <= 1_000_000

// A period in which a line could make no more than `tonnes_per_day`. It includes its start and not
// its end, and it has no end while it's still going on.
pub data Limit is Row {
  id: Int,
  equipment_id: Int,
  cause_id: Int,
  tonnes_per_day: Rate,
  starts_at: Moment,
  ends_at: Moment?,
}

pub fn Limit.is_in_force(self, at: Moment) -> Bool {
  @starts_at <= at and not (@ends_at is some(end) and end <= at)
}

// A period in which no limit starts or ends, with the limits that are in force.
pub data Slice { starts_at: Moment, ends_at: Moment, limits: List<Limit> } where starts_at < ends_at

// A rate times this is an exact number of parts of a tonne.
pub fn Slice.micros(self) -> Int {
  claim result == @length()

  @ends_at.micros() - @starts_at.micros()
}

// The same for claims.
pub spec fn Slice.length(self) -> Int { @ends_at.micros() - @starts_at.micros() }

// In a full stop the tightest limit is 0. Any other slice is at worst a slowdown.
pub fn Slice.is_stop(self) -> Bool {
  claim result == any limit in @limits { limit.tonnes_per_day == 0 }

  @limits.any(limit => limit.tonnes_per_day == 0)
}

// At every moment of the slice, the limits in force are exactly those that it lists.
pub spec fn Slice.is_true_to(self, logged: [Limit]) -> Bool {
  @limits == logged.filter(limit => limit.is_in_force(@starts_at))
    and every limit in logged { not changes_between(limit, @starts_at, @ends_at) }
}

// The same, by the limits' own times, so that a slip in `is_in_force` can't hide one.
pub proof fn lists_what_overlaps(slice: Slice, logged: [Limit]) {
  require slice.is_true_to(logged)
  claim every limit in slice.limits { logged.has(limit) }
  claim every limit in logged {
    slice.limits.has(limit)
      == (max(limit.starts_at, slice.starts_at)
        < min(limit.ends_at else slice.ends_at, slice.ends_at))
  }
}

pub spec fn changes_between(limit: Limit, from: Moment, to: Moment) -> Bool {
  from < limit.starts_at < to or (limit.ends_at is some(end) and from < end < to)
}

// The slices follow one another from `from` to `to`, with no gap and no overlap.
pub spec fn covers(slices: [Slice], from: Moment, to: Moment) -> Bool {
  if slices.size == 0 { return from == to }
  slices[0].starts_at == from
    and slices[slices.size - 1].ends_at == to
    and every i in 1..slices.size { slices[i - 1].ends_at == slices[i].starts_at }
}

// The limits may be in any order, and may reach outside the day.
pub fn cut(logged: [Limit], from: Moment, to: Moment) -> List<Slice> {
  require from <= to
  claim covers(result, from, to)
  claim every slice in result { slice.is_true_to(logged) }

  var slices = List<Slice>(), starts_at = from
  while starts_at < to {
    ends_at = next_change(logged, starts_at, to)
    limits = logged.filter(limit => limit.is_in_force(starts_at))
    slices.push(Slice { starts_at, ends_at, limits })
    starts_at = ends_at
  }

  slices
}

fn next_change(logged: [Limit], after: Moment, latest: Moment) -> Moment {
  require after < latest
  claim after < result <= latest
  claim every limit in logged { not changes_between(limit, after, result) }
  claim result == latest
    or any limit in logged { limit.starts_at == result or limit.ends_at == result }

  var next = latest
  for limit in logged {
    if after < limit.starts_at < next { next = limit.starts_at }
    if limit.ends_at is some(end) and after < end < next { next = end }
  }

  next
}
