// A plan's report.
import server/scenarios { Reply }
import ../main
import ./helpers/people { admin }
import ./helpers/plant {
  Period, fans, fix_compressor, fix_fans, fix_pipeline, fouling, log_bad_day, log_day, log_limit,
  log_output, low_pressure, pipeline, plan_body, save_plan, set_capacity, train_1, train_2,
  with_plant,
}
import ./helpers/refusals { expect_bad_field, expect_unknown_name }
import ./helpers/reports { balance_of, doubt, try_jobs }

with main

// The lost and recoverable tonnes, and then each job's alone/so_far/without.
fn figures_of(report: Reply) -> Text {
  jobs = List.filled_by(report.int_at("jobs.size"), at => {
    ["alone", "so_far", "without"].map(name => "{report.int_at("jobs.{at}.{name}")}").join("/")
  })

  "{report.int_at("lost")}/{report.int_at("recoverable")}: {jobs.join(", ")}"
}

fn worth_adding(report: Reply) -> Text {
  List
    .filled_by(report.int_at("worth_adding.size"), at => {
      name = report.text_at("worth_adding.{at}.equipment.name")
      "{name} {report.int_at("worth_adding.{at}.recoverable")}"
    })
    .join(", ")
}

test "a plan recovers what two items that stopped together can't recover apart" {
  periods = [
    Period { from: "02-10T00", to: "02-10T12" },
    Period { equipment: pipeline, from: "02-10T00", to: "02-10T12" },
    Period { equipment: fans, rate: 9000, from: "02-10T00", to: "02-11T00" },
  ]
  with_plant((_, olga) => {
    log_day(olga, periods, 4500)
    both = try_jobs([fix_compressor, fix_pipeline])
    expect figures_of(both) == "6000/4500: 0/0/0, 0/4500/0"
    expect worth_adding(both) == "Fans 7500"

    one = try_jobs([fix_compressor])
    expect figures_of(one) == "3000/0: 0/0/0"
    expect worth_adding(one) == "Pipeline 4500, Fans 1500"
  })
}

test "jobs that overlap count a limit once, and recover no unexplained loss" {
  with_plant((_, olga) => {
    log_bad_day(olga, train_1, "02-10", 5500)
    report = try_jobs([fix_compressor, `{"cause_id":1}`, fix_pipeline])
    expect balance_of(report) == [12_000, 5500, 6000, 500, 0]
    expect figures_of(report) == "6000/6000: 3000/3000/6000, 3000/3000/6000, 2000/6000/3000"
    expect report.json_at("worth_adding") == "[]"
  })
}

test "partial repairs raise only the limits that are below their rates" {
  periods = [
    Period { equipment: fans, cause: fouling, rate: 6000, from: "02-10T00", to: "02-10T12" },
    Period { equipment: fans, cause: fouling, rate: 11_000, from: "02-10T12", to: "02-11T00" },
    Period { equipment: pipeline, rate: 9000, from: "02-10T00", to: "02-10T06" },
  ]
  with_plant((_, olga) => {
    log_day(olga, periods, 8500)
    report = try_jobs([
      `{"equipment_id":3,"tonnes_per_day":10000}`,
      `{"cause_id":3,"tonnes_per_day":8000}`,
    ])
    expect figures_of(report) == "3000/1750: 1750/1750/1000, 1000/1750/1750"
    expect worth_adding(report) == "Fans 2750, Pipeline 2000"
    expect figures_of(try_jobs([`{"equipment_id":3,"tonnes_per_day":6000}`])) == "0/0: 0/0/0"
  })
}

test "if the line beat its limits, a plan's gain is counted from what it really lost" {
  periods = [
    Period { from: "02-10T00", to: "02-10T06" },
    Period { equipment: fans, rate: 6000, from: "02-10T06", to: "02-10T12" },
    Period { equipment: pipeline, rate: 9000, from: "02-10T00", to: "02-11T00" },
  ]
  with_plant((_, olga) => {
    log_day(olga, periods, 8000)
    report = try_jobs([fix_compressor, fix_fans])
    expect figures_of(report) == "3500/2250: 2250/2250/0, 0/2250/2250"
    expect worth_adding(report) == "Pipeline 4000"
  })
}

test "a plan's report adds up lines and days, and a job may be for one line" {
  with_plant((eve, olga) => {
    for line in [train_1, train_2] {
      _ = log_limit(olga, Period { line, from: "01-31T12", to: "02-02T12" })
      _ = log_output(olga, line, "01-31", 6000)
      _ = log_output(olga, line, "02-01", 0)
    }

    _ = log_output(olga, train_2, "02-02", 6000)
    _ = save_plan(eve, "Plan", [`{"equipment_id":1,"line_id":1}`])

    plant = admin().get("/plans/1/report?from=2026-01-31&to=2026-02-02")
    expect balance_of(plant) == [60_000, 18_000, 42_000, 0, 0]
    expect figures_of(plant) == "18000/18000: 18000/18000/0"
    expect worth_adding(plant) == "Compressor 42000"
    expect plant.json_at("missing_days") == `[{"line_id":1,"day":"2026-02-02"}]`

    other = admin().get("/plans/1/report?from=2026-01-31&to=2026-02-02&line_id=2")
    expect figures_of(other) == "0/0: 0/0/0" and other.json_at("missing_days") == "[]"
    expect worth_adding(other) == "Compressor 24000"
  })
}

test "a plan's report lists the missing and doubtful days of every line, whatever its jobs" {
  with_plant((eve, olga) => {
    _ = set_capacity(eve, train_1, "2026-02-11", 0)
    _ = log_limit(olga, Period { from: "02-10T00" })
    _ = log_output(eve, train_1, "02-12", 1000, capacity: "6000")
    _ = save_plan(eve, "Plan", [`{"equipment_id":1,"line_id":2}`])

    report = olga.get("/plans/1/report?from=2026-02-10&to=2026-02-12")
    expect balance_of(report) == [6000, 1000, 5000, 0, 0] and figures_of(report) == "0/0: 0/0/0"
    expect worth_adding(report) == "Compressor 5000"
    expect report.json_at("missing_days")
      == `[{"line_id":1,"day":"2026-02-10"},{"line_id":2,"day":"2026-02-10"},`
        + `{"line_id":2,"day":"2026-02-11"},{"line_id":2,"day":"2026-02-12"}]`
    expect report.json_at("doubtful_days") == "[{doubt(train_1, "02-12", 1000)}]"
  })
}

test "a plan's day is rounded once, and not for each job" {
  periods = [
    Period { rate: 11_990, from: "02-10T00", to: "02-10T01" },
    Period { equipment: fans, rate: 11_990, from: "02-10T01", to: "02-10T02" },
  ]
  with_plant((_, olga) => {
    log_day(olga, periods, 11_999)
    expect figures_of(try_jobs([fix_compressor, fix_fans])) == "1/1: 0/0/0, 0/1/0"
  })
}

test "items that add the same are listed by id, and one that adds nothing isn't listed" {
  periods = [
    Period { equipment: fans, cause: fouling, from: "02-10T00", to: "02-10T01" },
    Period { equipment: pipeline, cause: low_pressure, from: "02-10T01", to: "02-10T02" },
    Period { rate: 12_000, from: "02-10T00", to: "02-11T00" },
  ]
  with_plant((_, olga) => {
    log_day(olga, periods, 0)
    expect worth_adding(try_jobs([`{"cause_id":1}`])) == "Pipeline 500, Fans 500"
  })
}

test "a report names each job's equipment and cause, even if no limit has them" {
  with_plant((_, olga) => {
    log_day(olga, [], 12_000)
    report = try_jobs([
      `{"equipment_id":2,"cause_id":3,"line_id":1,"tonnes_per_day":500}`,
      `{"cause_id":1}`,
    ])
    expect report.json_at("jobs.0")
      == `{"equipment":{"id":2,"name":"Pipeline","kind":"gas_supply"},"cause":{"id":3,"name":"Fouling"},`
        + `"line_id":1,"tonnes_per_day":500,"alone":0,"so_far":0,"without":0}`
    expect report.json_at("jobs.1")
      == `{"cause":{"id":1,"name":"Trip"},"alone":0,"so_far":0,"without":0}`
  })
}

test "an operator reads a plan's report, which follows the logs and changes no other report" {
  with_plant((eve, olga) => {
    log_bad_day(olga, train_1, "02-10", 5500)
    others = ["/months/2026-02", "/lines/1/days/2026-02-10", "/limits"]
    before = others.map(path => olga.get(path).body)

    _ = save_plan(eve, "May shutdown", [fix_compressor])
    path = "/plans/1/report?from=2026-02-01&to=2026-02-28"
    expect figures_of(olga.get(path)) == "4000/3000: 3000/3000/0"
    expect others.map(other => olga.get(other).body) == before

    _ = olga.delete("/limits/2")
    expect figures_of(olga.get(path)) == "4000/4000: 4000/4000/0"

    _ = eve.patch("/plans/1", plan_body("May shutdown", [fix_pipeline]))
    expect figures_of(olga.get(path)) == "0/0: 0/0/0"

    _ = eve.delete("/plans/1")
    expect olga.get(path).status() == 404
  })
}

test "a plan's report covers 1 to 366 days, and refuses any other query" {
  zone = each("UTC", "Australia/Perth", "Europe/Oslo")
  with_plant(["PLANT_TIME_ZONE={zone}"], (eve, _) => {
    _ = save_plan(eve, "Plan", [fix_compressor])
    for query in [
      "from=2024-01-01&to=2024-12-31",
      "from=2025-07-01&to=2026-07-01",
      "from=0001-01-01&to=0001-01-01",
      "from=9999-01-01&to=9999-12-31",
    ] {
      expect admin().get("/plans/1/report?{query}").status() == 200
    }

    for (query, field) in [
      ("from=2024-01-01&to=2025-01-01", "to"),
      ("from=0001-01-01&to=9999-12-31", "to"),
      ("from=2026-02-11&to=2026-02-10", "to"),
      ("from=2026-02-10", "to"),
      ("from=2026-02-10&to=", "to"),
      ("from=2026-02-10&to=2026-02-30", "to"),
      ("to=2026-02-10", "from"),
      ("from=2026-02&to=2026-02-10", "from"),
      ("from=0000-12-31&to=0001-01-01", "from"),
      ("", "from"),
    ] {
      expect_bad_field(admin().get("/plans/1/report?{query}"), field)
    }

    good = "from=2026-02-10&to=2026-02-10"
    expect admin().get("/plans/1/report?{good}&line_id=99").status() == 404
    expect admin().get("/plans/99/report?{good}").status() == 404
    for name in ["line", "limit"] {
      expect_unknown_name(admin().get("/plans/1/report?{good}&{name}=1"), name)
    }
  })
}
