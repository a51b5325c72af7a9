// The days whose stops exceed their shortfall, in a month's and a plan's report.
import ../main
import ./helpers/people { admin }
import ./helpers/plant {
  Period, compressor, fans, fix_compressor, fix_pipeline, log_day, log_limit, log_output, pipeline,
  save_plan, train_1, train_2, with_plant,
}
import ./helpers/reports { doubt, month_ranking }

with main

// Returns the list for February 2026, which the month and plan 1 have to agree on.
fn doubtful_days(line: Int? = none) -> Text {
  scope = line.map(id => "line_id={id}") else ""
  listed = admin().get("/months/2026-02?{scope}").json_at("doubtful_days")
  plan = admin().get("/plans/1/report?from=2026-02-01&to=2026-02-28&{scope}")
  expect plan.json_at("doubtful_days") == listed
  listed
}

test "a stop that nobody ended is still charged, but its day is listed as doubtful" {
  periods = [
    Period { from: "02-01T00" },
    Period { equipment: fans, rate: 9000, from: "02-10T00", to: "02-11T00" },
  ]
  with_plant((eve, olga) => {
    log_day(olga, periods, 9000)
    _ = save_plan(eve, "Plan", [fix_pipeline])
    expect month_ranking() == "Compressor 3000/0"
    expect doubtful_days() == `[{"line_id":1,"day":"2026-02-10","tonnes":9000}]`

    expect admin().patch("/limits/1", `{"ends_at":"2026-02-01T06:00:00Z"}`).status() == 200
    expect month_ranking() == "Fans 3000/3000" and doubtful_days() == "[]"
  })
}

test "a day is doubtful by what its stops cost beyond its shortfall, at its own capacity" {
  with_plant((eve, olga) => {
    log_day(olga, [Period { from: "02-10T00", to: "02-10T12" }], 6000)
    _ = save_plan(eve, "Plan", [fix_compressor])
    expect doubtful_days() == "[]"
    for (output, capacity, listed) in [
      (6001, "null", doubt(train_1, "02-10", 1)),
      (60_000, "null", doubt(train_1, "02-10", 6000)),
      (6000, "11400", doubt(train_1, "02-10", 300)),
      (6000, "0", ""),
    ] {
      expect log_output(admin(), train_1, "02-10", output, capacity: capacity).status() == 204
      expect doubtful_days() == "[{listed}]"
    }
  })
}

test "neither part of a tonne nor a slowdown that the line beat makes a day doubtful" {
  periods = [
    Period { from: "02-10T00" },
    Period { equipment: pipeline, rate: 9000, from: "02-11T00", to: "02-12T00" },
  ]
  with_plant((eve, olga) => {
    log_day(olga, periods, 11_959)
    _ = save_plan(eve, "Plan", [fix_compressor])

    // Five minutes cost 41 2/3 tonnes.
    _ = admin().patch("/limits/1", `{"ends_at":"2026-02-10T00:05:00Z"}`)
    _ = log_limit(admin(), Period { from: "02-11T00", to: "02-11T06" })
    _ = log_output(admin(), train_1, "02-11", 8000)
    expect admin().get("/lines/1/days/2026-02-11").int_at("implied_loss") == 5250
    expect doubtful_days() == "[]"

    _ = log_output(admin(), train_1, "02-10", 11_960)
    expect doubtful_days() == "[{doubt(train_1, "02-10", 1)}]"
  })
}

test "doubtful days are listed by line and then day, and stops that overlap count once" {
  with_plant((eve, olga) => {
    _ = save_plan(eve, "Plan", [fix_compressor])
    for (line, day, output) in [
      (train_2, "02-11", 6500),
      (train_2, "02-10", 8000),
      (train_1, "02-11", 7000),
      (train_1, "02-10", 6000),
    ] {
      for (equipment, from, to) in [(compressor, "00", "08"), (pipeline, "04", "12")] {
        stop = Period { line, equipment, from: "{day}T{from}", to: "{day}T{to}" }
        expect log_limit(olga, stop).status() == 201
      }

      _ = log_output(olga, line, day, output)
    }

    all = [
      doubt(train_1, "02-11", 1000),
      doubt(train_2, "02-10", 2000),
      doubt(train_2, "02-11", 500),
    ]
    expect doubtful_days() == "[{all.join(",")}]" and doubtful_days(train_1) == "[{all[0]}]"
    expect admin().get("/plans/1/report?from=2026-02-10&to=2026-02-10").json_at("doubtful_days")
      == "[{all[1]}]"
  })
}
