// Reads what has been logged for a line, as the days that losses/ explains. Nothing that's worked
// out is ever stored, so a correction shows in the next report.
import sql { Row }
import time { Date }
import server/db { Tx }
import ./access
import ./calendar { Calendar }
import ./lines { Capacity }
import ./losses/days { Day }
import ./losses/slices { Limit, Rate }

data Output is Row { day: Date, tonnes: Rate }

pub type Logbook {
  pub readonly line_id: Int,
  pub readonly limits: List<Limit>,
  capacities: List<Capacity>,  // Oldest first.
  outputs: List<Output>,
}

// Reads the days from `first` to `last`, including both.
pub fn read(edit tx: Tx, plant: Calendar, line_id: Int, first: Date, last: Date) -> Logbook {
  // The order decides who gets a tie's odd tonne, so it has to be the same every time.
  limits = tx.all<Limit>("""
    select id, equipment_id, cause_id, tonnes_per_day, starts_at, ends_at from {access.limits()}
    where line_id = {line_id}
      and tstzrange(starts_at, ends_at) && tstzrange({plant.start_of(first)}, {plant.end_of(last)})
    order by id
    """)
  capacities = tx.all<Capacity>("""
    select first_day, tonnes_per_day from {access.capacities()}
    where line_id = {line_id} and first_day <= {last} order by first_day
    """)
  outputs = tx.all<Output>("""
    select day, tonnes from {access.outputs()}
    where line_id = {line_id} and day between {first} and {last}
    """)
  Logbook { line_id, limits, capacities, outputs }
}

fn Logbook.capacity_on(self, date: Date) -> Rate? {
  @capacities.last_where(each => each.first_day <= date)?.tonnes_per_day
}

pub fn Logbook.is_in_service(self, date: Date) -> Bool {
  @capacity_on(date) is some(rate) and rate > 0
}

// Returns none if the day has no output.
pub fn Logbook.day(self, plant: Calendar, date: Date) -> Day? {
  output = try @outputs.first_where(each => each.day == date)
  starts_at = plant.start_of(date)
  ends_at = plant.end_of(date) else panic("only a day that has ended has an output")
  Day {
    starts_at,
    ends_at,
    capacity_per_day: @capacity_on(date)
      else panic("the database keeps a capacity for each output"),
    output: output.tonnes,
    limits: @limits.filter(
      limit => limit.starts_at < ends_at and starts_at < (limit.ends_at else ends_at)
    ),
  }
}
