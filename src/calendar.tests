fn date(text: Str) -> Date { Date.parse(text) else panic("that's a date") }

fn plant(zone_name: Str, day_starts_at: Str) -> Calendar {
  Calendar {
    zone: tzdata.load(zone_name) else panic("that's a zone"),
    day_starts_at: TimeOfDay.parse(day_starts_at) else panic("that's a time"),
  }
}

fn Calendar.length(self, day: Str) -> Duration? { (try @end_of(date(day))) - @start_of(date(day)) }

test "a day starts by the plant's own clock" {
  expect plant("Australia/Perth", "06:00").start_of(date("2027-02-10"))
    == time.parse("2027-02-09T22:00:00Z")
}

test "a day is shorter or longer when the clocks change" {
  oslo = plant("Europe/Oslo", "06:00")
  expect oslo.length("2026-03-28") == 23h and oslo.length("2026-03-29") == 24h
  expect oslo.length("2026-10-24") == 25h
}

test "a day has one start, even if the clocks skip or repeat that time" {
  oslo = plant("Europe/Oslo", "02:30")
  expect oslo.length("2026-03-28") == 24h and oslo.length("2026-03-29") == 23h
  expect oslo.length("2026-10-24") == 24h and oslo.length("2026-10-25") == 25h
  expect plant("Pacific/Apia", "06:00").length("2011-12-30") == 0s  // Samoa skipped this date.
}

test "a day has ended once the next has started" {
  utc = plant("UTC", "00:00")
  midnight = date("2027-02-11").start_of_day()
  expect utc.has_ended(date("2027-02-10"), midnight)
  expect not utc.has_ended(date("2027-02-10"), midnight - 1us)
  expect not utc.has_ended(date("9999-12-31"), midnight)
}

// These have crossed the date line, or changed their clocks at midnight or by an unusual amount.
test "no day ends before it starts, or lasts more than two" {
  odd = plant(
    each(
      "Pacific/Apia",
      "Pacific/Kwajalein",
      "America/Juneau",
      "America/Havana",
      "Australia/Lord_Howe",
    ),
    each("00:00", "02:15", "23:30"),
  )
  for day in date("1860-01-01").through(date("2060-01-01")) {
    expect odd.end_of(day) is some(end) and 0s <= end - odd.start_of(day) <= 48h
  }
}
