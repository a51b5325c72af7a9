// A month's report.
import json
import tasks
import ../main
import ./helpers/plant {
  Period, compressor, fans, log_bad_day, log_limit, log_output, low_pressure, pipeline,
  set_capacity, train_1, train_2, with_plant,
}
import ./helpers/reports { balance_of, month_ranking, ranking_of }

with main

test "a month ranks equipment and causes, with what fixing each would have recovered" {
  with_plant((eve, olga) => {
    log_bad_day(olga, train_1, "02-01", 5500)

    // On the other train, the compressor and the gas supply tie at half rate for a day.
    for equipment in [compressor, pipeline] {
      _ = log_limit(olga, Period {
        line: train_2,
        equipment,
        cause: low_pressure,
        rate: 6000,
        from: "02-28T00",
      })
    }

    _ = log_output(olga, train_2, "02-28", 6000)
    _ = log_output(olga, train_2, "02-27", 12_100)
    log_bad_day(olga, train_1, "01-31", 0)

    report = eve.get("/months/2026-02")
    expect balance_of(report) == [36_000, 23_600, 12_000, 500, 100]
    expect ranking_of(report, "by_equipment", "equipment")
      == "Compressor 7000/3000, Pipeline 5000/2000"
    expect ranking_of(report, "by_cause", "cause") == "Low pressure 8000/8000, Trip 4000/3000"
    expect ranking_of(report, "by_equipment_and_cause", "equipment")
      == "Pipeline 5000/2000, Compressor 4000/3000, Compressor 3000/0"
    expect ranking_of(report, "by_equipment_and_cause", "cause")
      == "Low pressure 5000/2000, Trip 4000/3000, Low pressure 3000/0"
    expect report.int_at("days.size") == 3
    expect report.json_at("days.0.balance")
      == eve.get("/lines/1/days/2026-02-01").json_at("balance")

    one_line = eve.get("/months/2026-02?line_id=1")
    expect balance_of(one_line) == [12_000, 5500, 6000, 500, 0]
    expect ranking_of(one_line, "by_cause", "cause") == "Trip 4000/3000, Low pressure 2000/2000"
    expect eve.get("/months/2026-02?line_id=9").status() == 404
  })
}

test "equal entries are ranked as they were first charged, and days are listed by line" {
  with_plant((eve, olga) => {
    for period in [
      Period { line: train_2, from: "02-09T00", to: "02-09T01" },
      Period { equipment: pipeline, from: "02-10T01", to: "02-10T02" },
      Period { equipment: fans, from: "02-10T00", to: "02-10T01" },
    ] {
      expect log_limit(olga, period).status() == 201
    }

    _ = log_output(olga, train_2, "02-09", 11_500)
    _ = log_output(olga, train_1, "02-10", 11_000)
    _ = log_output(olga, train_1, "02-11", 12_000)

    expect month_ranking() == "Fans 500/500, Pipeline 500/500, Compressor 500/500"
    report = eve.get("/months/2026-02")
    days = List.filled_by(report.int_at("days.size"), at => {
      "{report.int_at("days.{at}.line_id")} on {report.text_at("days.{at}.day")}"
    })

    expect days.join(", ") == "1 on 2026-02-10, 1 on 2026-02-11, 2 on 2026-02-09"
  })
}

test "each day of a month has its own capacity, in whatever order those were entered" {
  with_plant((eve, olga) => {
    for (first_day, rate) in [("2026-02-20", 6000), ("2026-02-10", 24_000), ("2025-01-01", 3000)] {
      expect set_capacity(eve, train_1, first_day, rate).status() == 204
    }

    // This holds the line back only while it's rated above 9000.
    _ = log_limit(olga, Period { rate: 9000, from: "02-01T00" })
    days = [
      ("02-09", [12_000, 5500, 3000, 3500, 0]),
      ("02-10", [24_000, 5500, 15_000, 3500, 0]),
      ("02-19", [24_000, 5500, 15_000, 3500, 0]),
      ("02-20", [6000, 5500, 0, 500, 0]),
    ]
    for (day, _) in days { _ = log_output(olga, train_1, day, 5500) }

    month = eve.get("/months/2026-02")
    expect balance_of(month) == [66_000, 22_000, 33_000, 11_000, 0]
    expect ranking_of(month, "by_cause", "cause") == "Trip 33000/33000"
    for at, (day, expected) in days {
      report = eve.get("/lines/1/days/2026-{day}")
      expect balance_of(report) == expected
      expect month.json_at("days.{at}.balance") == report.json_at("balance")
    }
  })
}

test "a month has the limits of its first and last hours, on either side of UTC" {
  // February runs from 16:00 UTC on 01-31 in Perth, and until 06:00 UTC on 03-01 in Chicago.
  (zone, day, explained) =
    each(("Australia/Perth", "02-01", 500), ("America/Chicago", "02-28", 1000))
  with_plant(["PLANT_TIME_ZONE={zone}"], (eve, olga) => {
    _ = log_limit(olga, Period { from: "01-31T15", to: "01-31T17" })
    _ = log_limit(olga, Period { from: "03-01T04", to: "03-01T07" })
    for date in ["02-01", "02-28"] { _ = log_output(olga, train_1, date, 0) }

    expect eve.get("/months/2026-02").int_at("balance.explained") == explained
    expect eve.get("/lines/1/days/2026-{day}").int_at("balance.explained") == explained
  })
}

test "a day with no output is listed as missing, and isn't counted as lost" {
  with_plant((eve, olga) => {
    _ = log_limit(olga, Period { from: "02-01T00" })
    _ = log_output(olga, train_1, "02-01", 0)
    _ = set_capacity(eve, train_2, "2026-02-03", 0)  // It's taken out of service.

    report = eve.get("/months/2026-02")
    expect balance_of(report) == [12_000, 0, 12_000, 0, 0]
    expect report.int_at("missing_days.size") == 27 + 2
    expect report.json_at("missing_days.0") == `{"line_id":1,"day":"2026-02-02"}`

    // These are before the lines had a capacity, or haven't happened yet.
    for month in ["0001-01", "2025-12", "2027-03", "9999-12"] {
      empty = eve.get("/months/{month}")
      expect balance_of(empty) == [0, 0, 0, 0, 0] and empty.int_at("missing_days.size") == 0
    }
  })
}

test "a month sees the logs at one moment, even while a limit moves between lines" {
  with_plant((eve, olga) => {
    _ = log_limit(olga, Period { from: "02-10T04", to: "02-10T12" })
    for line in [train_1, train_2] { _ = log_output(olga, line, "02-10", 0) }

    // A report that read one line before a move and one after would count it twice, or not at all.
    _ = simulate(only: [], () => tasks.map_index(3, task => {
      for line in [train_2, train_1, train_2, train_1] {
        if task == 0 {
          expect olga.patch("/limits/1", json.object().int("line_id", line).finish()).status()
            == 200
        } else {
          expect balance_of(eve.get("/months/2026-02")) == [24_000, 0, 4000, 20_000, 0]
        }
      }
    }))
  })
}
