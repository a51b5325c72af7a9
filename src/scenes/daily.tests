// A day's report.
import ../main
import ./helpers/plant {
  Period, log_bad_day, log_limit, log_output, set_capacity, train_1, train_2, with_plant,
}
import ./helpers/reports { balance_of }

with main

test "a day's report charges each slice to its tightest limit" {
  with_plant((_, olga) => {
    log_bad_day(olga, train_1, "02-10", 5500)
    report = olga.get("/lines/1/days/2026-02-10")
    expect balance_of(report) == [12_000, 5500, 6000, 500, 0] and report.int_at("slices.size") == 5
    expect report.json_at("slices.0.charges") == "[]"

    expect report.text_at("slices.2.starts_at") == "2026-02-10T08:00:00.000Z"
    expect report.text_at("slices.2.ends_at") == "2026-02-10T12:00:00.000Z"
    expect report.json_at("slices.2.limits_in_force") == "[1,2]"
    expect report.int_at("slices.2.charges.size") == 1
    expect report.text_at("slices.2.charges.0.equipment.name") == "Compressor"
    expect report.int_at("slices.2.charges.0.tonnes") == 2000

    expect report.int_at("slices.3.allowed_tonnes_per_day") == 6000
    expect report.int_at("slices.3.charges.0.limit_id") == 2
    expect report.text_at("slices.3.charges.0.cause.name") == "Low pressure"
    expect report.int_at("slices.3.charges.0.tonnes") == 2000
  })
}

test "a day with no output has no report" {
  with_plant((_, olga) => {
    log_bad_day(olga, train_1, "02-10", 5500)
    for path in ["1/days/2026-02-11", "2/days/2026-02-10", "1/days/9999-12-31"] {
      expect olga.get("/lines/{path}").text_at("code") == "no_output"
    }

    expect olga.get("/lines/9/days/2026-02-10").status() == 404
  })
}

test "a limit counts on each day that it touches, on its own line alone" {
  with_plant((_, olga) => {
    _ = log_limit(olga, Period { from: "02-09T22", to: "02-11T03" })
    _ = log_limit(olga, Period { line: train_2, from: "01-05T00" })
    for (day, explained) in [
      ("02-08", 0),
      ("02-09", 1000),
      ("02-10", 12_000),
      ("02-11", 1500),
      ("02-12", 0),
    ] {
      for line in [train_1, train_2] { _ = log_output(olga, line, day, 0) }
      expect olga.get("/lines/1/days/2026-{day}").int_at("balance.explained") == explained
      expect olga.get("/lines/2/days/2026-{day}").int_at("balance.explained") == 12_000
    }
  })
}

test "a report follows corrections, and a new capacity leaves earlier days alone" {
  with_plant((eve, olga) => {
    log_bad_day(olga, train_1, "02-10", 9000)
    path = "/lines/1/days/2026-02-10"
    expect balance_of(olga.get(path)) == [12_000, 9000, 3000, 0, 0]
    expect olga.get(path).int_at("implied_loss") == 6000

    _ = olga.delete("/limits/2")
    _ = set_capacity(eve, train_1, "2026-02-11", 8000)
    expect olga.get(path).int_at("implied_loss") == 4000

    _ = set_capacity(eve, train_1, "2026-02-10", 8500)
    expect balance_of(olga.get(path)) == [8500, 9000, 0, 0, 500]
  })
}

test "days follow the plant's time zone and starting time" {
  with_plant(["PLANT_TIME_ZONE=America/Chicago", "DAY_STARTS_AT=04:00"], (_, olga) => {
    log_bad_day(olga, train_1, "02-10", 0)
    report = olga.get("/lines/1/days/2026-02-10")
    expect report.text_at("starts_at") == "2026-02-10T10:00:00.000Z"
    expect balance_of(report) == [12_000, 0, 3000, 9000, 0]

    unfinished = olga.put("/lines/1/outputs/2027-02-28", `{"tonnes":0}`)
    expect unfinished.text_at("code") == "day_not_over"
  })
}

test "a report follows the length of a day on which the clocks change" {
  with_plant(["PLANT_TIME_ZONE=Europe/Oslo", "DAY_STARTS_AT=06:00"], (_, olga) => {
    for (day, next_day, ends_at, stop, capacity) in [
      ("03-28", "03-29", "04", Period { from: "03-29T03", to: "03-29T06" }, 11_500),
      ("10-24", "10-25", "05", Period { from: "10-25T04", to: "10-25T07" }, 12_500),
    ] {
      // The stop takes the day's last hour, and the next day's first two.
      expect log_limit(olga, stop).status() == 201
      for each in [day, next_day] { _ = log_output(olga, train_1, each, 10_000) }

      report = olga.get("/lines/1/days/2026-{day}")
      expect report.text_at("ends_at") == "2026-{next_day}T{ends_at}:00:00.000Z"
      expect balance_of(report) == [capacity, 10_000, 500, capacity - 10_500, 0]

      next = olga.get("/lines/1/days/2026-{next_day}")
      expect next.text_at("starts_at") == report.text_at("ends_at")
      expect balance_of(next) == [12_000, 10_000, 1000, 1000, 0]
      expect balance_of(olga.get("/months/2026-{day[..2]}"))
        == [capacity + 12_000, 20_000, 1500, capacity - 9500, 0]
    }
  })
}
