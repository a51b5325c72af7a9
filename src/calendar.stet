// When the plant's production days begin and end.
import settings
import time { Date, TimeOfDay }
import tzdata
import zone { LocalTime, Zone }

pub type Calendar { zone: Zone, day_starts_at: TimeOfDay }

pub fn from_settings() -> Calendar {
  found = settings.parsed("PLANT_TIME_ZONE", name => tzdata.load(name), "a zone such as Asia/Qatar")
  start = settings.parsed("DAY_STARTS_AT", text => TimeOfDay.parse(text), "a time such as 06:00")
  Calendar {
    zone: found else Zone.new_utc(),
    day_starts_at: start else TimeOfDay { hour: 0, minute: 0, second: 0, ms: 0 },
  }
}

// The calendar that main gave to the server.
pub fn of_plant() -> Frozen<Calendar> { settings.Given<Calendar>.get() }

// A production day is named for the date on which it starts.
pub fn Calendar.start_of(self, day: Date) -> Moment {
  match @zone.to_moment(LocalTime { date: day, time: @day_starts_at }) {
    :unique(at) => at
    :ambiguous(first, _) => first
    :skipped(_, later) => later
  }
}

// Each day ends as the next starts, so every moment belongs to one day. The last date that there is
// has no end.
pub fn Calendar.end_of(self, day: Date) -> Moment? { @start_of(try day.plus_days(1)) }

pub fn Calendar.has_ended(self, day: Date, now: Moment) -> Bool {
  @end_of(day) is some(end) and end <= now
}
