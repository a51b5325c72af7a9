// Reads what has been logged for a line, as the days that losses/ explains. Nothing that's worked
// out is ever stored, so a correction shows in the next report.
import sql { Row }
import time { Date }
import server/db { Tx }
import ./access
import ./calendar { Calendar }
import ./lines { Capacity }
import ./losses/days { Day, Explanation }
import ./losses/slices { Limit, Rate }

data Output is Row { day: Date, tonnes: Rate, capacity_per_day: Rate? }

pub type Logbook {
  pub readonly line_id: Int,
  pub readonly limits: List<Limit>,
  capacities: List<Capacity>,
  outputs: List<Output>,
}
  // The limits are in the order that they were logged.
  claim is_in_logged_order(@limits)

  // The oldest capacity comes first.
  claim every j in 0..@capacities.size {
    every i in 0..j { @capacities[i].first_day <= @capacities[j].first_day }
  }

spec fn is_in_logged_order(limits: [Limit]) -> Bool {
  every j in 0..limits.size {
    every i in 0..j { limits[i].id <= limits[j].id }
  }
}

// The rows may be in any order. They're sorted here and not in SQL, where no proof could see it.
fn Logbook.of(
  line_id: Int,
  take limits: List<Limit>,
  take capacities: List<Capacity>,
  take outputs: List<Output>,
) -> Logbook {
  claim result.line_id == line_id and result.outputs == old outputs
  claim is_permutation(result.limits, old limits)
  claim is_permutation(result.capacities, old capacities)

  limits.sort_by(limit => limit.id)
  capacities.sort_by(each => each.first_day)
  Logbook { line_id, limits, capacities, outputs }
}

// Reads the days from `first` to `last`, including both.
fn read(edit tx: Tx, plant: Calendar, line_id: Int, first: Date, last: Date) -> Logbook {
  limits = tx.all<Limit>("""
    select id, equipment_id, cause_id, tonnes_per_day, starts_at, ends_at from {access.limits()}
    where line_id = {line_id}
      and tstzrange(starts_at, ends_at) && tstzrange({plant.start_of(first)}, {plant.end_of(last)})
    """)
  capacities = tx.all<Capacity>("""
    select first_day, tonnes_per_day from {access.capacities()}
    where line_id = {line_id} and first_day <= {last}
    """)
  outputs = tx.all<Output>("""
    select day, tonnes, capacity_per_day from {access.outputs()}
    where line_id = {line_id} and day between {first} and {last}
    """)
  Logbook.of(line_id, limits, capacities, outputs)
}

// The same for one line, or else for all of them in order of id. Fails with 404 if there's no such
// line.
pub fn read_lines(
  edit tx: Tx,
  plant: Calendar,
  line_id: Int?,
  first: Date,
  last: Date,
) -> List<Logbook> {
  var books = List<Logbook>()
  for id in line_ids(edit tx, line_id) { books.push(read(edit tx, plant, id, first, last)) }
  books
}

fn line_ids(edit tx: Tx, line_id: Int?) -> List<Int> {
  id = line_id else return tx.all<Int>("select id from {access.lines()} order by id")
  [lines.find(edit tx, id).id.value]
}

// Of the capacities that had begun by `date`, the one that began last has this rate.
spec fn Logbook.is_rated(self, date: Date, rate: Int) -> Bool {
  any capacity in @capacities {
    capacity.tonnes_per_day == rate
      and capacity.first_day <= date
      and every other in @capacities { not (capacity.first_day < other.first_day <= date) }
  }
}

fn Logbook.capacity_on(self, date: Date) -> Rate? {
  claim (result is none) == every capacity in @capacities { capacity.first_day > date }
  claim if result is some(rate) { @is_rated(date, rate) }

  @capacities.last_where(each => each.first_day <= date)?.tonnes_per_day
}

pub fn Logbook.is_in_service(self, date: Date) -> Bool {
  @capacity_on(date) is some(rate) and rate > 0
}

// Returns none if the day has no output.
pub fn Logbook.day(self, plant: Calendar, date: Date) -> Day? {
  claim (result is none) == every output in @outputs { output.day != date }

  // A day is measured against the capacity that came with its output, or else the usual one.
  claim if result is some(day) {
    any output in @outputs {
      output.day == date
        and output.tonnes == day.output
        and if output.capacity_per_day is some(own) {
          day.capacity_per_day == own
        } else {
          @is_rated(date, day.capacity_per_day)
        }
    }
  }

  // It lasts until the next day starts.
  claim if result is some(day) {
    day.starts_at == plant.start_of(date)
      and date.plus_days(1) is some(next)
      and day.ends_at == plant.start_of(next)
  }

  // It has every limit that was in force at some moment of it.
  claim if result is some(day) {
    every limit in @limits {
      every at: Moment {
        if day.starts_at <= at < day.ends_at and limit.is_in_force(at) { day.limits.has(limit) }
      }
    }
  }

  // None is made up, repeated or moved, since that would change the shares of a tie.
  claim if result is some(day) {
    is_in_logged_order(day.limits)
      and every limit in day.limits { day.limits.count_of(limit) <= @limits.count_of(limit) }
  }

  output = try @outputs.first_where(each => each.day == date)
  starts_at = plant.start_of(date)
  ends_at = plant.end_of(date) else panic("only a day that has ended has an output")
  usual = @capacity_on(date) else panic("the database keeps a capacity for each output")
  Day {
    starts_at,
    ends_at,
    capacity_per_day: output.capacity_per_day else usual,
    output: output.tonnes,
    limits: @limits.filter(
      limit => limit.starts_at < ends_at and starts_at < (limit.ends_at else ends_at)
    ),
  }
}

// Returns none if the day has no output.
pub fn Logbook.explain(self, plant: Calendar, date: Date) -> Explanation? {
  claim if @day(plant, date) is some(day) { result == days.explain(day) } else { result is none }

  days.explain(try @day(plant, date))
}

// ## The rules for a day's own capacity
// Every report takes its figures from `Logbook.day`, so days that are equal there report the same.

// The books differ at most in their entry for `changed`.
pub proof fn own_capacity_changes_no_other_day(
  before: Logbook,
  after: Logbook,
  changed: Date,
  plant: Calendar,
  date: Date,
) {
  require after.limits == before.limits and after.capacities == before.capacities
  require after.outputs.size == before.outputs.size and every i, output in before.outputs {
    after.outputs[i] == output or after.outputs[i].day == output.day == changed
  }

  claim if date != changed { after.day(plant, date) == before.day(plant, date) }
}

// The output for `date` is `tonnes`, and came with this capacity.
spec fn Logbook.has_entry(self, date: Date, tonnes: Rate, capacity: Rate?) -> Bool {
  (any output in @outputs { output.day == date }) and every output in @outputs {
    output.day != date or (output.tonnes == tonnes and output.capacity_per_day == capacity)
  }
}

// In one book `rate` is the day's own capacity, and in the other it's the line's usual one.
pub proof fn own_capacity_acts_as_the_usual_one(
  own: Logbook,
  usual: Logbook,
  plant: Calendar,
  date: Date,
  tonnes: Rate,
  rate: Rate,
) {
  require own.limits == usual.limits and own.has_entry(date, tonnes, rate)
  require usual.has_entry(date, tonnes, none) and usual.capacity_on(date) == rate

  // Only a day that ends, and that has a usual capacity, can have an output.
  require plant.end_of(date) is not none and own.capacity_on(date) is not none
  claim own.day(plant, date) == usual.day(plant, date)
}
