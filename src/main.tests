// These tests run the real server beside an empty database, on a simulated network and clock.
import json
import time
import server/access_test { Customer }
import server/request_search
import server/scenarios { Reply, TestClient, anonymous }
import server/test_db
import ./scenes/helpers/people { add_person, admin, with_token }
import ./scenes/helpers/plant {
  Period, fix_compressor, log_bad_day, log_limit, log_output, named, plan_body, save_plan,
  set_capacity, train_1, train_2, with_plant,
}
import ./scenes/helpers/refusals { expect_bad_field, expect_unknown_name }
import ./scenes/helpers/reports { balance_of, doubt }

with main

// ## The reports against a plain model
// No proof sees what SQL reads and writes, so this makes entries and corrections in any order, and
// works each day out again hour by hour.

// These are in Oslo, where the day starts at 06:00. Hours count from the start of the first day.
table PlantDay   | date: Str    | first_hour: Int | hours: Int {
  clocks_change  | "2026-03-28" | 0               | 23
  day_after      | "2026-03-29" | 23              | 24
  last_of_march  | "2026-03-31" | 71              | 24
  first_of_april | "2026-04-01" | 95              | 24
}

type Line = Int where 1 <= it <= 2
type Item = Int where 1 <= it <= 2
type Hourly = Int where 0 <= it <= 60  // Tonnes an hour.
type Offset = Int where -3 <= it <= 26
type Hours = Int where 1 <= it <= 60
type Made = Int where 0 <= it <= 1500

data DrawnLimit {
  line: Line,
  item: Item,
  hourly: Hourly,
  day: PlantDay,
  offset: Offset,
  hours: Hours?,
}

type Entry =
  | rerate(Line, PlantDay, Hourly?)
  | output(Line, PlantDay, Made?)
  | output_with_capacity(Line, PlantDay, Made, Hourly)
  | limit(DrawnLimit)
  | correct_oldest_limit(DrawnLimit?)

type Entries = List<Entry> where it.size <= 12

fn moment_of(hour: Int) -> Text {
  first = time.parse("2026-03-28T05:00:00Z") else panic("that's a time")
  time.format(first + 1h * hour)
}

fn DrawnLimit.from(self) -> Int { @day.first_hour + @offset }
fn DrawnLimit.to(self) -> Int { @from() + (@hours else 999) }

fn DrawnLimit.body(self) -> Text {
  json.object()
    .int("line_id", @line)
    .int("equipment_id", @item)
    .int("cause_id", 3 - @item)
    .int("tonnes_per_day", @hourly * 24)
    .text("starts_at", moment_of(@from()))
    .put("ends_at", @hours.map(_ => moment_of(@to())))
    .finish()
}

fn DrawnLimit.repeats(self, other: DrawnLimit) -> Bool {
  (@line, @item, @hourly) == (other.line, other.item, other.hourly)
    and max(@from(), other.from()) < min(@to(), other.to())
}

data Logs {
  capacities: Map<(Int, PlantDay), Int> = Map(),
  outputs: Map<(Int, PlantDay), (Int, Int?)> = Map(),  // The tonnes, and the day's own capacity.
  limits: List<(Int, DrawnLimit)> = [],
}

// Makes an entry both here and on the server. A none removes what was there.
fn Logs.enter(edit self, client: TestClient, entry: Entry) {
  match entry {
    :rerate(line, day, some(hourly)) => {
      expect set_capacity(client, line, day.date, hourly * 24).status() == 204
      @capacities[(line, day)] = hourly
    }
    :rerate(line, day, none) => {
      status = client.delete("/lines/{line}/capacities/{day.date}").status()
      expect status == if @capacities.swap_remove((line, day)) is none { 404 } else { 204 }
    }
    :output(line, day, some(tonnes)) => {
      expect log_output(client, line, day.date[5..], tonnes).status() == 204
      @outputs[(line, day)] = (tonnes, none)
    }
    :output_with_capacity(line, day, tonnes, hourly) => {
      expect log_output(client, line, day.date[5..], tonnes, "{hourly * 24}").status() == 204
      @outputs[(line, day)] = (tonnes, hourly)
    }
    :output(line, day, none) => {
      status = client.delete("/lines/{line}/outputs/{day.date}").status()
      expect status == if @outputs.swap_remove((line, day)) is none { 404 } else { 204 }
    }
    :limit(limit) => {
      reply = client.post("/limits", limit.body())
      is_repeat = @limits.any(((_, other)) => limit.repeats(other))
      expect reply.status() == if is_repeat { 409 } else { 201 }
      if not is_repeat { @limits.push((reply.int_at("id"), limit)) }
    }
    :correct_oldest_limit(some(limit)) => if not @limits.is_empty() {
      is_repeat = @limits[1..].any(((_, other)) => limit.repeats(other))
      status = client.patch("/limits/{@limits[0].0}", limit.body()).status()
      expect status == if is_repeat { 409 } else { 200 }
      if not is_repeat { @limits[0].1 = limit }
    }
    :correct_oldest_limit(none) => if not @limits.is_empty() {
      expect client.delete("/limits/{@limits.remove(0).0}").status() == 204
    }
  }
}

// What the line could make in an hour of that day.
fn Logs.hourly(self, line: Int, day: PlantDay) -> Int {
  if @outputs.get((line, day)) is some((_, some(own))) { return own }
  var hourly = 50
  for since in PlantDay.all[..Int(day) + 1] { hourly = @capacities.get((line, since)) else hourly }
  hourly
}

// In the order of `balance_of`.
fn Logs.balance(self, line: Int, day: PlantDay) -> List<Int>? {
  (output, _) = try @outputs.get((line, day))
  hourly = @hourly(line, day)
  var implied = 0
  for hour in day.first_hour..day.first_hour + day.hours {
    var worst = 0
    for (_, limit) in @limits {
      if limit.line == line and limit.from() <= hour < limit.to() {
        worst = max(worst, hourly - limit.hourly)
      }
    }

    implied += worst
  }

  capacity = hourly * day.hours
  shortfall = max(capacity - output, 0)
  [
    capacity,
    output,
    min(implied, shortfall),
    max(shortfall - implied, 0),
    max(output - capacity, 0),
  ]
}

// Checks a month's days against the model, and the month against those days' reports.
fn Logs.check_month(self, client: TestClient, month: Str) {
  var total = List.filled(5, 0), charged = Map<Int, Int>()
  for line in [train_1, train_2] {
    for day in PlantDay.all.filter(each => each.date.starts_with(month)) {
      report = client.get("/lines/{line}/days/{day.date}")
      expected = @balance(line, day) else {
        expect report.text_at("code") == "no_output"
        continue
      }

      expect balance_of(report) == expected
      for at, tonnes in expected { total[at] += tonnes }
      for slice in 0..report.int_at("slices.size") {
        for at in 0..report.int_at("slices.{slice}.charges.size") {
          charge = "slices.{slice}.charges.{at}"
          charged.get_or_insert(report.int_at("{charge}.equipment.id"), 0) += report.int_at(
            "{charge}.tonnes"
          )
        }
      }
    }
  }

  report = client.get("/months/{month}")
  expect balance_of(report) == total
  ranked = List.filled_by(report.int_at("by_equipment.size"), at => {
    (report.int_at("by_equipment.{at}.equipment.id"), report.int_at("by_equipment.{at}.lost"))
  })

  charged.retain((_, tonnes) => tonnes > 0)
  expect Map.of_pairs(ranked) == charged
}

// Runs a scene in Oslo, where each train can make 50 tonnes an hour, and has made `output` on each
// of the model's days.
fn with_logs(output: Made, scene: fn(TestClient, edit Logs)) {
  with_plant(["PLANT_TIME_ZONE=Europe/Oslo", "DAY_STARTS_AT=06:00"], (eve, _) => {
    var logs = Logs {}
    for line in [train_1, train_2] {
      expect set_capacity(eve, line, "2026-01-01", 1200).status() == 204
      for day in PlantDay.all { logs.enter(eve, :output(line, day, output)) }
    }

    scene(eve, edit logs)
  })
}

test "the reports agree with a plain model of the logs" (entries: Entries) {
  set_time_limit(120s)
  with_logs(100, (eve, logs) => {
    for entry in entries { logs.enter(eve, entry) }
    for month in ["2026-03", "2026-04"] { logs.check_month(eve, month) }
  })
}

// How much of the day's output, up to its capacity, couldn't have been made in the hours when the
// line was logged as running.
fn Logs.made_while_stopped(self, line: Int, day: PlantDay) -> Int {
  (output, _) = @outputs.get((line, day)) else return 0
  hourly = @hourly(line, day)
  var left = min(output, hourly * day.hours)
  for hour in day.first_hour..day.first_hour + day.hours {
    is_stopped = @limits.any(
      ((_, limit)) => limit.line == line and limit.hourly == 0 and limit.from() <= hour < limit.to()
    )
    if not is_stopped { left = max(left - hourly, 0) }
  }

  left
}

// Checks the list in a report whose dates start with `prefix`.
fn Logs.check_doubtful_days(self, report: Reply, prefix: Str) {
  var expected = List<Text>()
  for line in [train_1, train_2] {
    for day in PlantDay.all.filter(each => each.date.starts_with(prefix)) {
      tonnes = @made_while_stopped(line, day)
      if tonnes > 0 { expected.push(doubt(line, day.date[5..], tonnes)) }
    }
  }

  expect report.json_at("doubtful_days") == "[{expected.join(",")}]"
}

test "reports list just the days on which a line made something while it was logged as stopped" (
  entries: Entries,
  forgotten: DrawnLimit,
) {
  set_time_limit(120s)
  with_logs(1000, (eve, logs) => {
    logs.enter(eve, :limit(DrawnLimit { ..forgotten, hourly: 0 }))
    for entry in entries { logs.enter(eve, entry) }
    for month in ["2026-03", "2026-04"] {
      logs.check_doubtful_days(eve.get("/months/{month}"), month)
    }

    _ = save_plan(eve, "Plan", [fix_compressor])
    logs.check_doubtful_days(eve.get("/plans/1/report?from=2026-03-28&to=2026-04-01"), "2026")
  })
}

// ## Who may do what

test "a stranger can't read the plant's records or write to them" {
  with_plant((_, olga) => {
    log_bad_day(olga, train_1, "02-10", 5500)
    paths = [
      "/lines", "/lines/1/capacities", "/lines/1/outputs", "/lines/1/days/2026-02-10", "/equipment",
      "/causes", "/limits", "/limits/1", "/months/2026-02", "/accounts", "/plans", "/plans/1",
      "/plans/1/report?from=2026-02-10&to=2026-02-10",
    ]
    for stranger in [anonymous(), with_token("mal", "a token that was never issued")] {
      for path in paths { expect stranger.get(path).status() == 401 }
      expect log_limit(stranger, Period { from: "02-11T00" }).status() == 401
      expect log_output(stranger, train_1, "02-11", 0).status() == 401
    }
  })
}

fn set_up_crew(name: Str) -> Customer {
  (engineer, operator) =
    (add_person("{name} engineer", "engineer"), add_person("{name} operator", "operator"))
  line = engineer.post("/lines", named(name)).int_at("id")
  equipment = engineer.post("/equipment", named(name)).int_at("id")
  cause = engineer.post("/causes", named(name)).int_at("id")
  for day in ["2025-01-01", "2026-01-01", "2026-02-01"] {
    _ = set_capacity(engineer, line, day, 1200)
  }

  _ = engineer.delete("/lines/{line}/capacities/2026-02-01")
  _ = log_limit(operator, Period { line, equipment, cause, from: "02-10T04" })
  for day in ["02-10", "02-11"] { _ = log_output(operator, line, day, 0) }
  for client in [engineer, operator] { _ = log_output(client, line, "02-12", 0, capacity: "1100") }

  _ = operator.get("/lines/{line}/days/2026-02-10")
  _ = operator.get("/months/2026-02")
  _ = engineer.post("/causes", named("{name} again"))
  job = json.object()
    .int("equipment_id", equipment)
    .int("cause_id", cause)
    .int("line_id", line)
    .int("tonnes_per_day", 600)
    .finish()
  plan = save_plan(engineer, name, [job])
  _ = engineer.patch("/plans/{plan}", plan_body("{name} again", [job, job]))
  _ = save_plan(engineer, "{name} too", [job])
  _ = operator.get("/plans/{plan}/report?from=2026-02-01&to=2026-02-28&line_id={line}")
  for path in ["/causes", "/lines/{line}/capacities", "/lines/{line}/outputs", "/plans"] {
    after = operator.get("{path}?limit=1").text_at("next")
    expect operator.get("{path}?after={after}").status() == 200
  }

  Customer {
    people: [engineer, operator],
    staff: [admin()],
    staff_only: ["/accounts/*"],
    never_changes: [
      ([operator], "select * from line"),
      ([operator], "select * from capacity"),
      ([operator], "select line_id, day, capacity_per_day from output where capacity_per_day >= 0"),
      ([operator], "select * from equipment"),
      ([operator], "select * from cause"),
      ([operator], "select * from plan"),
      ([operator], "select * from plan_job"),
      ([engineer, operator], "select id, name, role, token_hash::text from account"),
    ],
  }
}

// This finds each route by itself, including any that's added later. Everyone works at the one
// plant, so all of its records are shared.
test "no route lets a role change what it may not" {
  set_time_limit(5m)
  access_test.run(
    scene => with_server(scene),
    set_up_crew,
    [:shared("/*")],
    read_rows: test_db.rows,
  )
}

// ## Odd requests

test "a mistyped query is refused, and isn't answered for the whole plant" {
  with_plant((_, olga) => {
    for path in ["/months/2026-02?line=1", "/limits?line=1"] {
      expect_unknown_name(olga.get(path), "line")
    }

    for path in ["/months/2026-02?line_id=1", "/limits?line_id=1&limit=5"] {
      expect olga.get(path).status() == 200
    }
  })
}

test "an empty filter is refused, and isn't answered for the whole plant" {
  with_plant((eve, olga) => {
    _ = save_plan(eve, "May", [fix_compressor])
    for (path, field) in [
      ("/months/2026-02?line_id=", "line_id"),
      ("/months/2026-02?line_id", "line_id"),
      ("/limits?line_id=", "line_id"),
      ("/plans/1/report?from=2026-02-01&to=2026-02-28&line_id=", "line_id"),
      ("/limits?has_end=", "has_end"),
      ("/lines/1/outputs?from=", "from"),
    ] {
      expect_bad_field(olga.get(path), field)
    }

    for query in ["line=", "line_id=&line=1", "line=1&line_id="] {
      expect_unknown_name(olga.get("/months/2026-02?{query}"), "line")
    }

    expect olga.get("/lines?after=").int_at("items.size") == 2
  })
}

// The query names that README.md gives each route, apart from a list's `limit` and `after`.
table filters_of(route: Str) -> [Str] {
  "/limits"                 => ["line_id", "from", "to", "has_end"]
  "/lines/:line_id/outputs" => ["from"]
  "/months/:month"          => ["line_id"]
  "/plans/:id/report"       => ["line_id", "from", "to"]
  else                      => []
}

table good_value(route: Str, name: Str) -> Str {
  "/limits" | "from" or "to" => "2026-02-10T06:00:00Z"
  _         | "from" or "to" => "2026-02-10"
  _         | "has_end"      => "true"
  _         | "limit"        => "1000"
  _         | _              => "1"
}

// This finds each list by itself, including any that's added later.
test "the reports and every list take their own query names with a value, and refuse all else" {
  with_plant((eve, olga) => {
    log_bad_day(olga, train_1, "02-10", 5500)
    _ = save_plan(eve, "May", [fix_compressor])
    names = [
      "line_id", "from", "to", "has_end", "limit", "after", "line", "LINE_ID", "line_id[]", "é",
    ]
    var tried = List<Text>()
    for (method, route) in scenarios.served_routes() {
      if method != "GET" { continue }
      path = route
        .replace(":line_id", "1")
        .replace(":id", "1")
        .replace(":day", "2026-02-10")
        .replace(":month", "2026-02")
      dates: List<Text> = if route == "/plans/:id/report" {
        ["from=2026-02-10", "to=2026-02-10"]
      } else {
        []
      }

      plain = admin().get("{path}?{dates.join("&")}")
      expect plain.status() == 200
      is_list = plain.body.starts_with(`{"items":`)
      if not is_list and filters_of(route).is_empty() { continue }

      tried.push(route)
      for name in names {
        // A client may escape any letter of a name.
        escaped = name.bytes.map(byte => "%{Int(byte).hex(2)}").join("")
        others = dates.filter(date => not date.starts_with("{name}=")).join("&")
        for start in ["{path}?{name.percent_encode()}", "{path}?&{escaped}"] {
          given = admin().get("{start}={good_value(route, name)}&{others}")
          empty = ["", "="].map(rest => admin().get("{start}{rest}&{others}"))
          if is_list and name == "after" {
            for reply in empty { expect reply.body == plain.body }
          } else if filters_of(route).has(name) or (is_list and name == "limit") {
            expect if name == "limit" { given.body == plain.body } else { given.status() == 200 }
            for reply in empty {
              expect_bad_field(reply, name)
              expect not reply.contains("unknown_name")
            }
          } else {
            for reply in empty[..] + [given] { expect_unknown_name(reply, name) }
          }
        }
      }

      if is_list {
        expect_unknown_name(admin().get("{path}?limit=1&line=1"), "line")
      }
    }

    expect tried.size >= 10
  })
}

test "no sequence of requests panics or gets a 500" (seed: request_search.Seed) {
  set_time_limit(5m)
  request_search.run(scene => with_server(scene), seed, set_up_crew, requests: 150)
}
