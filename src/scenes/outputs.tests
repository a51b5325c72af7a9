// Logging, correcting and removing outputs.
import tasks
import ../main
import ./helpers/plant { Period, log_limit, log_output, set_capacity, train_1, train_2, with_plant }
import ./helpers/refusals { expect_bad_field }

with main

test "an operator logs, corrects and removes a day's output" {
  with_plant((eve, olga) => {
    for day in ["02-09", "02-10"] { expect log_output(olga, train_1, day, 60).status() == 204 }
    expect log_output(eve, train_1, "02-10", 600).status() == 204
    expect olga.get("/lines/1/outputs?from=2026-02-10").json_at("items")
      == `[{"day":"2026-02-10","tonnes":600,"logged_by":2}]`

    expect log_output(olga, train_1, "02-10", -1).status() == 400
    expect olga.put("/lines/1/outputs/2026-02-10", `{"tonnes":1.5}`).status() == 400
    expect log_output(olga, 9, "02-10", 600).status() == 404
    expect olga.delete("/lines/2/outputs/2026-02-10").status() == 404
    expect olga.delete("/lines/1/outputs/2026-02-10").status() == 204
    expect olga.get("/lines/1/outputs").int_at("items.size") == 1
  })
}

test "an output is at most 1,000,000 tonnes" {
  with_plant((_, olga) => {
    expect log_output(olga, train_1, "02-10", 1_000_000).status() == 204
    expect_bad_field(log_output(olga, train_1, "02-10", 1_000_001), "tonnes")
  })
}

test "a day's output can't be logged until the day has ended" {
  with_plant((_, olga) => {
    expect olga.put("/lines/1/outputs/2027-02-28", `{"tonnes":600}`).status() == 204
    today = olga.put("/lines/1/outputs/2027-03-01", `{"tonnes":600}`)
    expect today.text_at("code") == "day_not_over"
  })
}

test "no output is ever left without a capacity" {
  with_plant((eve, olga) => {
    expect olga.put("/lines/1/outputs/2025-12-31", `{"tonnes":600}`).status() == 409
    expect olga.put("/lines/1/outputs/2026-01-01", `{"tonnes":600}`).status() == 204
    expect eve.delete("/lines/1/capacities/2026-01-01").status() == 409

    statuses = tasks.map_index(2, i => {
      if i == 0 { return log_output(olga, train_2, "02-10", 600).status() }
      eve.delete("/lines/2/capacities/2026-01-01").status()
    })

    expect statuses.has(204) and statuses.has(409)
  })
}

test "removing a capacity, an output or a limit leaves its neighbors alone" {
  with_plant((eve, olga) => {
    for line in [train_1, train_2] {
      for day in ["02-09", "02-10", "02-11"] {
        _ = set_capacity(eve, line, "2026-{day}", 1200)
        _ = log_output(olga, line, day, 600)
        _ = log_limit(olga, Period { line, from: "{day}T04", to: "{day}T12" })
      }
    }

    for path in ["/lines/1/capacities/2026-02-10", "/lines/1/outputs/2026-02-10", "/limits/2"] {
      expect eve.delete(path).status() == 204
    }

    for (line, left) in [(train_1, 2), (train_2, 3)] {
      expect olga.get("/lines/{line}/capacities").int_at("items.size") == 1 + left
      expect olga.get("/lines/{line}/outputs").int_at("items.size") == left
      expect olga.get("/limits?line_id={line}").int_at("items.size") == left
    }
  })
}
