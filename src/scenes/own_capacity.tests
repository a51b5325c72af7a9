// A capacity that's sent with an output, for that day alone.
import json
import sql
import tasks
import ../main { migrations_before, with_server }
import ./helpers/people { admin }
import ./helpers/plant {
  Period, fans, fix_compressor, log_bad_day, log_day, log_output, save_plan, set_capacity, train_1,
  train_2, with_plant,
}
import ./helpers/refusals { expect_bad_field }
import ./helpers/reports { balance_of, day_report, month_ranking, try_jobs }

with main

// Each of Train 1's outputs, as its tonnes and any capacity of its own.
fn listed_outputs() -> Text {
  list = json.parse(admin().get("/lines/1/outputs").body)
  var entries = List<Text>()
  for item in list.at("items").items() {
    own = item.at("capacity_per_day").opt_int().map(rate => " of {rate}") else ""
    entries.push("{item.at("tonnes").int()}{own}")
  }

  entries.join(", ")
}

test "a day's own capacity is listed with its output, and isn't one of the line's" {
  with_plant((eve, olga) => {
    _ = log_output(eve, train_1, "02-09", 11_400)
    expect log_output(eve, train_1, "02-10", 11_400, capacity: "11400").status() == 204
    expect log_output(eve, train_1, "02-11", 11_400, capacity: "null").status() == 204
    expect olga.get("/lines/1/outputs").json_at("items")
      == `[{"day":"2026-02-09","tonnes":11400,"logged_by":2},`
        + `{"day":"2026-02-10","tonnes":11400,"capacity_per_day":11400,"logged_by":2},`
        + `{"day":"2026-02-11","tonnes":11400,"logged_by":2}]`
    expect olga.get("/lines/1/capacities").json_at("items")
      == `[{"first_day":"2026-01-01","tonnes_per_day":12000}]`
  })
}

test "a bad capacity is refused, and a good one still needs an ended day with a usual capacity" {
  with_plant((eve, _) => {
    _ = log_output(eve, train_1, "02-10", 11_400, capacity: "11400")
    for bad in ["-1", "1000001", "11400.5", `"hot"`, `"11400"`, `""`, "true", "[]"] {
      expect_bad_field(log_output(eve, train_1, "02-10", 9000, capacity: bad), "capacity_per_day")
    }

    good = `{"tonnes":9000,"capacity_per_day":11400}`
    too_early = eve.put("/lines/1/outputs/2025-12-31", good)
    expect too_early.status() == 409
    expect too_early.body == eve.put("/lines/1/outputs/2025-12-31", `{"tonnes":9000}`).body

    unfinished = eve.put("/lines/1/outputs/2027-03-01", good)
    expect unfinished.status() == 409 and unfinished.text_at("code") == "day_not_over"
    expect eve.delete("/lines/1/capacities/2026-01-01").status() == 409
    expect listed_outputs() == "11400 of 11400"
  })
}

test "an operator can't add, change or remove a day's own capacity, but can correct its tonnes" {
  with_plant((eve, olga) => {
    expect log_output(olga, train_1, "02-09", 100, capacity: "null").status() == 204
    expect log_output(eve, train_1, "02-10", 200, capacity: "11400").status() == 204
    expect log_output(admin(), train_1, "02-11", 300, capacity: "0").status() == 204
    before = olga.get("/lines/1/outputs").body

    for refused in [
      log_output(olga, train_1, "02-08", 1, capacity: "11400"),
      log_output(olga, train_1, "02-09", 1, capacity: "12000"),
      log_output(olga, train_1, "02-10", 1, capacity: "11401"),
      log_output(olga, train_1, "02-10", 1, capacity: "null"),
      log_output(olga, train_1, "02-11", 1),
      olga.delete("/lines/1/outputs/2026-02-10"),
      olga.delete("/lines/1/outputs/2026-02-11"),
    ] {
      expect refused.status() == 403 and refused.text_at("field") == "capacity_per_day"
    }

    expect olga.get("/lines/1/outputs").body == before

    expect log_output(olga, train_1, "02-10", 250, capacity: "11400").status() == 204
    expect olga.delete("/lines/1/outputs/2026-02-09").status() == 204
    expect eve.delete("/lines/1/outputs/2026-02-11").status() == 204
    expect listed_outputs() == "250 of 11400"
  })
}

test "an operator's 403 comes after a date that can't be stored, and before a missing capacity" {
  with_plant((_, olga) => {
    body = `{"tonnes":9000,"capacity_per_day":11400}`
    expect olga.put("/lines/1/outputs/0000-01-01", body).status() == 400
    expect olga.put("/lines/1/outputs/2025-12-31", body).status() == 403
  })
}

test "an operator who writes at the same time as an engineer never undoes their capacity" {
  with_plant((eve, olga) => {
    _ = log_output(eve, train_1, "02-09", 100, capacity: "11000")
    _ = simulate(only: [], () => tasks.map_index(5, task => match task {
      0 => expect log_output(eve, train_1, "02-09", 200, capacity: "11400").status() == 204
      1 => expect log_output(olga, train_1, "02-09", 1, capacity: "11000").status() is 204 | 403
      2 => expect log_output(eve, train_1, "02-10", 300, capacity: "11500").status() == 204
      3 => expect log_output(olga, train_1, "02-10", 1).status() is 204 | 403
      else => expect olga.delete("/lines/1/outputs/2026-02-10").status() is 204 | 403 | 404
    }))

    // Each of the operator's writes came before the engineer's, or else was refused.
    expect listed_outputs() == "200 of 11400, 300 of 11500"
  })
}

test "a day's own capacity is for that line and day alone, and outlasts a new usual one" {
  with_plant((eve, _) => {
    days = ["02-09", "02-10", "02-11"]
    for day in days {
      for line in [train_1, train_2] { _ = log_output(eve, line, day, 11_400) }
    }

    other_line = eve.get("/months/2026-02?line_id=2").body
    expect log_output(eve, train_1, "02-10", 11_400, capacity: "11400").status() == 204
    expect days.map(day => balance_of(eve.get("/lines/1/days/2026-{day}")))
      == [[12_000, 11_400, 0, 600, 0], [11_400, 11_400, 0, 0, 0], [12_000, 11_400, 0, 600, 0]]
    expect balance_of(eve.get("/months/2026-02?line_id=1")) == [35_400, 34_200, 0, 1200, 0]
    expect eve.get("/months/2026-02?line_id=2").body == other_line

    expect set_capacity(eve, train_1, "2026-02-10", 13_000).status() == 204
    expect days.map(day => eve.get("/lines/1/days/2026-{day}").int_at("balance.capacity"))
      == [12_000, 11_400, 13_000]
  })
}

const ease_pipeline: Str = `{"equipment_id":2,"tonnes_per_day":9000}`

test "a day's own capacity is used in its report, its month and a plan's report" {
  with_plant((eve, _) => {
    log_bad_day(eve, train_1, "02-10", 5500)
    expect log_output(eve, train_1, "02-10", 5500, capacity: "10800").status() == 204
    expect balance_of(day_report()) == [10_800, 5500, 5200, 100, 0]
    expect month_ranking() == "Compressor 3600/2800, Pipeline 1600/1600"

    plan = try_jobs([fix_compressor, ease_pipeline])
    expect plan.int_at("lost") == 5200 and plan.int_at("recoverable") == 4300
  })
}

test "every report reads just as it would if the day's own capacity were the usual one" {
  with_plant((eve, _) => {
    log_bad_day(eve, train_1, "02-10", 5500)
    _ = save_plan(eve, "Plan", [fix_compressor, ease_pipeline])
    paths = [
      "/lines/1/days/2026-02-10", "/months/2026-02",
      "/plans/1/report?from=2026-02-09&to=2026-02-11",
    ]
    _ = set_capacity(eve, train_1, "2026-02-11", 12_000)

    // These are around the output, a limit's rate and a job's, and at the ends of the range.
    for (own, usual) in [
      (0, 12_000),
      (5499, 12_000),
      (6000, 12_000),
      (6001, 12_000),
      (8999, 12_000),
      (9001, 0),
      (1_000_000, 0),
    ] {
      _ = set_capacity(eve, train_1, "2026-02-10", own)
      expect log_output(eve, train_1, "02-10", 5500).status() == 204
      expected = paths.map(path => eve.get(path).body)

      _ = set_capacity(eve, train_1, "2026-02-10", usual)
      expect log_output(eve, train_1, "02-10", 5500, capacity: "{own}").status() == 204
      expect paths.map(path => eve.get(path).body) == expected
    }
  })
}

test "a limit keeps its rate, so it's only charged if the day's own capacity is above that" {
  with_plant((eve, _) => {
    log_day(
      eve,
      [Period { equipment: fans, rate: 12_000, from: "02-10T00", to: "02-11T00" }],
      11_500,
    )
    _ = log_output(eve, train_1, "02-10", 11_500, capacity: "12600")
    expect balance_of(day_report()) == [12_600, 11_500, 600, 500, 0]
    expect month_ranking() == "Fans 600/600"

    _ = log_output(eve, train_1, "02-10", 11_500, capacity: "11800")
    expect balance_of(day_report()) == [11_800, 11_500, 0, 300, 0]
    expect month_ranking() == ""
  })
}

test "an output that's sent again without a capacity returns its day to the usual one" {
  (is_deleted_first, body) = each(
    (false, `{"tonnes":300}`),
    (false, `{"tonnes":300,"capacity_per_day":null}`),
    (true, `{"tonnes":300}`),
  )
  with_plant((eve, _) => {
    _ = log_output(eve, train_1, "02-10", 300, capacity: "0")
    expect balance_of(day_report()) == [0, 300, 0, 0, 300] and listed_outputs() == "300 of 0"

    path = "/lines/1/outputs/2026-02-10"
    if is_deleted_first { expect eve.delete(path).status() == 204 }
    expect eve.put(path, body).status() == 204
    expect balance_of(day_report()) == [12_000, 300, 0, 11_700, 0] and listed_outputs() == "300"
  })
}

test "a day's own capacity follows the day's length" {
  with_plant(["PLANT_TIME_ZONE=America/Chicago"], (eve, _) => {
    _ = log_output(eve, train_1, "03-08", 11_000, capacity: "11520")
    expect balance_of(eve.get("/lines/1/days/2026-03-08")) == [11_040, 11_000, 0, 40, 0]
  })
}

test "an output from before days had their own capacities keeps the usual one" {
  earlier = migrations_before("add column capacity_per_day")
  logged: Sql = """
    insert into line (name, name_key) values ('Train 1', 'train 1');
    insert into capacity values (1, '2026-01-01', 12000);
    insert into output values (1, '2026-02-10', 11000, 1)
    """
  with_server(migrations: earlier, inserts: [logged], () => {
    expect balance_of(day_report()) == [12_000, 11_000, 0, 1000, 0] and listed_outputs() == "11000"
  })
}
