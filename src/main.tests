// What holds on every route: who may do what, and that nothing gets a 500. The server's other tests
// are in scenes/, in a file for each subject.
import json
import server/access_test { Customer }
import server/request_search
import server/scenarios { anonymous }
import server/test_db
import ./scenes/helpers/people { add_person, admin, with_token }
import ./scenes/helpers/plant {
  Period, log_bad_day, log_limit, log_output, named, plan_body, save_plan, set_capacity, train_1,
  with_plant,
}

with main

test "a stranger can't read the plant's records or write to them" {
  with_plant((_, olga) => {
    log_bad_day(olga, train_1, "02-10", 5500)
    paths = [
      "/lines", "/lines/1/capacities", "/lines/1/outputs", "/lines/1/days/2026-02-10", "/equipment",
      "/causes", "/limits", "/limits/1", "/months/2026-02", "/accounts", "/plans", "/plans/1",
      "/plans/1/report?from=2026-02-10&to=2026-02-10",
    ]
    for stranger in [anonymous(), with_token("mal", "a token that was never issued")] {
      for path in paths { expect stranger.get(path).status() == 401 }
      expect log_limit(stranger, Period { from: "02-11T00" }).status() == 401
      expect log_output(stranger, train_1, "02-11", 0).status() == 401
    }
  })
}

fn set_up_crew(name: Str) -> Customer {
  (engineer, operator) =
    (add_person("{name} engineer", "engineer"), add_person("{name} operator", "operator"))
  line = engineer.post("/lines", named(name)).int_at("id")
  equipment = engineer.post("/equipment", named(name)).int_at("id")
  cause = engineer.post("/causes", named(name)).int_at("id")
  for day in ["2025-01-01", "2026-01-01", "2026-02-01"] {
    _ = set_capacity(engineer, line, day, 1200)
  }

  _ = engineer.delete("/lines/{line}/capacities/2026-02-01")
  _ = log_limit(operator, Period { line, equipment, cause, from: "02-10T04" })
  for day in ["02-10", "02-11"] { _ = log_output(operator, line, day, 0) }
  for client in [engineer, operator] { _ = log_output(client, line, "02-12", 0, capacity: "1100") }

  _ = operator.get("/lines/{line}/days/2026-02-10")
  _ = operator.get("/months/2026-02")
  _ = engineer.post("/causes", named("{name} again"))
  job = json.object()
    .int("equipment_id", equipment)
    .int("cause_id", cause)
    .int("line_id", line)
    .int("tonnes_per_day", 600)
    .finish()
  plan = save_plan(engineer, name, [job])
  _ = engineer.patch("/plans/{plan}", plan_body("{name} again", [job, job]))
  _ = save_plan(engineer, "{name} too", [job])
  _ = operator.get("/plans/{plan}/report?from=2026-02-01&to=2026-02-28&line_id={line}")
  for path in ["/causes", "/lines/{line}/capacities", "/lines/{line}/outputs", "/plans"] {
    after = operator.get("{path}?limit=1").text_at("next")
    expect operator.get("{path}?after={after}").status() == 200
  }

  Customer {
    people: [engineer, operator],
    staff: [admin()],
    staff_only: ["/accounts/*"],
    never_changes: [
      ([operator], "select * from line"),
      ([operator], "select * from capacity"),
      ([operator], "select line_id, day, capacity_per_day from output where capacity_per_day >= 0"),
      ([operator], "select * from equipment"),
      ([operator], "select * from cause"),
      ([operator], "select * from plan"),
      ([operator], "select * from plan_job"),
      ([engineer, operator], "select id, name, role, token_hash::text from account"),
    ],
  }
}

// This finds each route by itself, including any that's added later. Everyone works at the one
// plant, so all of its records are shared.
test "no route lets a role change what it may not" {
  set_time_limit(5m)
  access_test.run(
    scene => with_server(scene),
    set_up_crew,
    [:shared("/*")],
    read_rows: test_db.rows,
  )
}

test "no sequence of requests panics or gets a 500" (seed: request_search.Seed) {
  set_time_limit(5m)
  request_search.run(scene => with_server(scene), seed, set_up_crew, requests: 150)
}
