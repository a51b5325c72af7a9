// Short ways for tests to write a day's limits. The day runs from hour 0 to hour 24.
import ./days { Day }
import ./slices { Limit, Rate }

pub fn hour(n: Int) -> Moment { Moment.epoch() + 1h * n }

// A limit whose equipment and cause have the same id as it does.
pub fn limit(id: Int, tonnes_per_day: Rate, from: Int, to: Int?) -> Limit {
  Limit {
    id,
    equipment_id: id,
    cause_id: id,
    tonnes_per_day,
    starts_at: hour(from),
    ends_at: to.map(n => hour(n)),
  }
}

// A day on a line that can make 1,200 tonnes a day, or 50 an hour.
pub fn day(output: Size, limits: [Limit]) -> Day {
  Day { starts_at: hour(0), ends_at: hour(24), capacity_per_day: 1200, output, limits: copy limits }
}
