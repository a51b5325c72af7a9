// These tests run the real server beside an empty database, on a simulated network and clock.
import json
import server/access_test { Customer }
import server/request_search
import server/scenarios { anonymous }
import server/test_db
import ./scenes/helpers/people { add_person, admin, with_token }
import ./scenes/helpers/plant {
  Period, fix_compressor, log_bad_day, log_limit, log_output, named, plan_body, save_plan,
  set_capacity, train_1, with_plant,
}
import ./scenes/helpers/refusals { expect_bad_field, expect_unknown_name }

with main

// ## Who may do what

test "a stranger can't read the plant's records or write to them" {
  with_plant((_, olga) => {
    log_bad_day(olga, train_1, "02-10", 5500)
    paths = [
      "/lines", "/lines/1/capacities", "/lines/1/outputs", "/lines/1/days/2026-02-10", "/equipment",
      "/causes", "/limits", "/limits/1", "/months/2026-02", "/accounts", "/plans", "/plans/1",
      "/plans/1/report?from=2026-02-10&to=2026-02-10",
    ]
    for stranger in [anonymous(), with_token("mal", "a token that was never issued")] {
      for path in paths { expect stranger.get(path).status() == 401 }
      expect log_limit(stranger, Period { from: "02-11T00" }).status() == 401
      expect log_output(stranger, train_1, "02-11", 0).status() == 401
    }
  })
}

fn set_up_crew(name: Str) -> Customer {
  (engineer, operator) =
    (add_person("{name} engineer", "engineer"), add_person("{name} operator", "operator"))
  line = engineer.post("/lines", named(name)).int_at("id")
  equipment = engineer.post("/equipment", named(name)).int_at("id")
  cause = engineer.post("/causes", named(name)).int_at("id")
  for day in ["2025-01-01", "2026-01-01", "2026-02-01"] {
    _ = set_capacity(engineer, line, day, 1200)
  }

  _ = engineer.delete("/lines/{line}/capacities/2026-02-01")
  _ = log_limit(operator, Period { line, equipment, cause, from: "02-10T04" })
  for day in ["02-10", "02-11"] { _ = log_output(operator, line, day, 0) }
  for client in [engineer, operator] { _ = log_output(client, line, "02-12", 0, capacity: "1100") }

  _ = operator.get("/lines/{line}/days/2026-02-10")
  _ = operator.get("/months/2026-02")
  _ = engineer.post("/causes", named("{name} again"))
  job = json.object()
    .int("equipment_id", equipment)
    .int("cause_id", cause)
    .int("line_id", line)
    .int("tonnes_per_day", 600)
    .finish()
  plan = save_plan(engineer, name, [job])
  _ = engineer.patch("/plans/{plan}", plan_body("{name} again", [job, job]))
  _ = save_plan(engineer, "{name} too", [job])
  _ = operator.get("/plans/{plan}/report?from=2026-02-01&to=2026-02-28&line_id={line}")
  for path in ["/causes", "/lines/{line}/capacities", "/lines/{line}/outputs", "/plans"] {
    after = operator.get("{path}?limit=1").text_at("next")
    expect operator.get("{path}?after={after}").status() == 200
  }

  Customer {
    people: [engineer, operator],
    staff: [admin()],
    staff_only: ["/accounts/*"],
    never_changes: [
      ([operator], "select * from line"),
      ([operator], "select * from capacity"),
      ([operator], "select line_id, day, capacity_per_day from output where capacity_per_day >= 0"),
      ([operator], "select * from equipment"),
      ([operator], "select * from cause"),
      ([operator], "select * from plan"),
      ([operator], "select * from plan_job"),
      ([engineer, operator], "select id, name, role, token_hash::text from account"),
    ],
  }
}

// This finds each route by itself, including any that's added later. Everyone works at the one
// plant, so all of its records are shared.
test "no route lets a role change what it may not" {
  set_time_limit(5m)
  access_test.run(
    scene => with_server(scene),
    set_up_crew,
    [:shared("/*")],
    read_rows: test_db.rows,
  )
}

// ## Odd requests

test "a mistyped query is refused, and isn't answered for the whole plant" {
  with_plant((_, olga) => {
    for path in ["/months/2026-02?line=1", "/limits?line=1"] {
      expect_unknown_name(olga.get(path), "line")
    }

    for path in ["/months/2026-02?line_id=1", "/limits?line_id=1&limit=5"] {
      expect olga.get(path).status() == 200
    }
  })
}

test "an empty filter is refused, and isn't answered for the whole plant" {
  with_plant((eve, olga) => {
    _ = save_plan(eve, "May", [fix_compressor])
    for (path, field) in [
      ("/months/2026-02?line_id=", "line_id"),
      ("/months/2026-02?line_id", "line_id"),
      ("/limits?line_id=", "line_id"),
      ("/plans/1/report?from=2026-02-01&to=2026-02-28&line_id=", "line_id"),
      ("/limits?has_end=", "has_end"),
      ("/lines/1/outputs?from=", "from"),
    ] {
      expect_bad_field(olga.get(path), field)
    }

    for query in ["line=", "line_id=&line=1", "line=1&line_id="] {
      expect_unknown_name(olga.get("/months/2026-02?{query}"), "line")
    }

    expect olga.get("/lines?after=").int_at("items.size") == 2
  })
}

// The query names that README.md gives each route, apart from a list's `limit` and `after`.
table filters_of(route: Str) -> [Str] {
  "/limits"                 => ["line_id", "from", "to", "has_end"]
  "/lines/:line_id/outputs" => ["from"]
  "/months/:month"          => ["line_id"]
  "/plans/:id/report"       => ["line_id", "from", "to"]
  else                      => []
}

table good_value(route: Str, name: Str) -> Str {
  "/limits" | "from" or "to" => "2026-02-10T06:00:00Z"
  _         | "from" or "to" => "2026-02-10"
  _         | "has_end"      => "true"
  _         | "limit"        => "1000"
  _         | _              => "1"
}

// This finds each list by itself, including any that's added later.
test "the reports and every list take their own query names with a value, and refuse all else" {
  with_plant((eve, olga) => {
    log_bad_day(olga, train_1, "02-10", 5500)
    _ = save_plan(eve, "May", [fix_compressor])
    names = [
      "line_id", "from", "to", "has_end", "limit", "after", "line", "LINE_ID", "line_id[]", "é",
    ]
    var tried = List<Text>()
    for (method, route) in scenarios.served_routes() {
      if method != "GET" { continue }
      path = route
        .replace(":line_id", "1")
        .replace(":id", "1")
        .replace(":day", "2026-02-10")
        .replace(":month", "2026-02")
      dates: List<Text> = if route == "/plans/:id/report" {
        ["from=2026-02-10", "to=2026-02-10"]
      } else {
        []
      }

      plain = admin().get("{path}?{dates.join("&")}")
      expect plain.status() == 200
      is_list = plain.body.starts_with(`{"items":`)
      if not is_list and filters_of(route).is_empty() { continue }

      tried.push(route)
      for name in names {
        // A client may escape any letter of a name.
        escaped = name.bytes.map(byte => "%{Int(byte).hex(2)}").join("")
        others = dates.filter(date => not date.starts_with("{name}=")).join("&")
        for start in ["{path}?{name.percent_encode()}", "{path}?&{escaped}"] {
          given = admin().get("{start}={good_value(route, name)}&{others}")
          empty = ["", "="].map(rest => admin().get("{start}{rest}&{others}"))
          if is_list and name == "after" {
            for reply in empty { expect reply.body == plain.body }
          } else if filters_of(route).has(name) or (is_list and name == "limit") {
            expect if name == "limit" { given.body == plain.body } else { given.status() == 200 }
            for reply in empty {
              expect_bad_field(reply, name)
              expect not reply.contains("unknown_name")
            }
          } else {
            for reply in empty[..] + [given] { expect_unknown_name(reply, name) }
          }
        }
      }

      if is_list {
        expect_unknown_name(admin().get("{path}?limit=1&line=1"), "line")
      }
    }

    expect tried.size >= 10
  })
}

test "no sequence of requests panics or gets a 500" (seed: request_search.Seed) {
  set_time_limit(5m)
  request_search.run(scene => with_server(scene), seed, set_up_crew, requests: 150)
}
