// When the plant's production days begin and end.
import settings
import sql { Row }
import time { Date, TimeOfDay }
import tzdata
import zone { LocalTime, Zone }
import server/db
import server/row
import ./access

pub type Calendar { zone: Zone, day_starts_at: TimeOfDay }

// A setting that was left out is none.
pub type Settings { time_zone: Text?, day_starts_at: TimeOfDay? }

pub fn read_settings() -> Settings {
  Settings {
    time_zone: settings.parsed(
      "PLANT_TIME_ZONE",
      name => tzdata.load(name).map(_ => "{name}"),
      "a zone such as Asia/Qatar",
    ),
    day_starts_at: settings.parsed(
      "DAY_STARTS_AT",
      text => TimeOfDay.parse(text),
      "a time such as 06:00",
    ),
  }
}

data StoredClock is Row { time_zone: Text, day_starts_at: TimeOfDay }

// The first start stores the plant's clock, and every start goes by what's stored. Fails if a
// setting differs from that.
pub fn load(given: Settings) -> Calendar {
  stored = db.transaction(tx => {
    midnight = TimeOfDay { hour: 0, minute: 0, second: 0, ms: 0 }
    access.store_first_clock(edit tx, given.time_zone else "UTC", given.day_starts_at else midnight)
    row.required(tx.one<StoredClock>("select * from {access.plant_clock()}"))
  })

  if given.time_zone is some(name) and name != stored.time_zone {
    fail would_move_days("PLANT_TIME_ZONE", stored.time_zone)
  }

  if given.day_starts_at is some(start) and start != stored.day_starts_at {
    fail would_move_days("DAY_STARTS_AT", "{stored.day_starts_at}")
  }

  Calendar {
    zone: tzdata.load(stored.time_zone) else fail settings.invalid(
      "PLANT_TIME_ZONE",
      "it's stored as {stored.time_zone}, which isn't a zone",
    ),
    day_starts_at: stored.day_starts_at,
  }
}

fn would_move_days(name: Literal, stored: Str) -> settings.Invalid {
  settings.invalid(
    name,
    "it's stored as {stored}, and a change would move past days (see README.md)",
  )
}

// The calendar that main gave to the server.
pub fn of_plant() -> Frozen<Calendar> { settings.Given<Calendar>.get() }

// A production day is named for the date on which it starts.
pub fn Calendar.start_of(self, day: Date) -> Moment {
  match @zone.to_moment(LocalTime { date: day, time: @day_starts_at }) {
    :unique(at) => at
    :ambiguous(first, _) => first
    :skipped(_, later) => later
  }
}

// Each day ends as the next starts, so every moment belongs to one day. The last date that there is
// has no end.
pub fn Calendar.end_of(self, day: Date) -> Moment? { @start_of(try day.plus_days(1)) }

pub fn Calendar.has_ended(self, day: Date, now: Moment) -> Bool {
  @end_of(day) is some(end) and end <= now
}
