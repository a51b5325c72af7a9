// Checks the reports against a plain model.
// No proof sees what SQL reads and writes, so this makes entries and corrections in any order, and
// works each day out again hour by hour.
import json
import time
import server/scenarios { Reply, TestClient }
import ../main
import ./helpers/plant {
  fix_compressor, log_output, save_plan, set_capacity, train_1, train_2, with_plant,
}
import ./helpers/reports { balance_of, doubt }

with main

// These are in Oslo, where the day starts at 06:00. Hours count from the start of the first day.
table PlantDay   | date: Str    | first_hour: Int | hours: Int {
  clocks_change  | "2026-03-28" | 0               | 23
  day_after      | "2026-03-29" | 23              | 24
  last_of_march  | "2026-03-31" | 71              | 24
  first_of_april | "2026-04-01" | 95              | 24
}

type Line = Int where 1 <= it <= 2
type Item = Int where 1 <= it <= 2
type Hourly = Int where 0 <= it <= 60  // Tonnes an hour.
type Offset = Int where -3 <= it <= 26
type Hours = Int where 1 <= it <= 60
type Made = Int where 0 <= it <= 1500

data DrawnLimit {
  line: Line,
  item: Item,
  hourly: Hourly,
  day: PlantDay,
  offset: Offset,
  hours: Hours?,
}

type Entry =
  | rerate(Line, PlantDay, Hourly?)
  | output(Line, PlantDay, Made?)
  | output_with_capacity(Line, PlantDay, Made, Hourly)
  | limit(DrawnLimit)
  | correct_oldest_limit(DrawnLimit?)

type Entries = List<Entry> where it.size <= 12

fn moment_of(hour: Int) -> Text {
  first = time.parse("2026-03-28T05:00:00Z") else panic("that's a time")
  time.format(first + 1h * hour)
}

fn DrawnLimit.from(self) -> Int { @day.first_hour + @offset }
fn DrawnLimit.to(self) -> Int { @from() + (@hours else 999) }

fn DrawnLimit.body(self) -> Text {
  json.object()
    .int("line_id", @line)
    .int("equipment_id", @item)
    .int("cause_id", 3 - @item)
    .int("tonnes_per_day", @hourly * 24)
    .text("starts_at", moment_of(@from()))
    .put("ends_at", @hours.map(_ => moment_of(@to())))
    .finish()
}

fn DrawnLimit.repeats(self, other: DrawnLimit) -> Bool {
  (@line, @item, @hourly) == (other.line, other.item, other.hourly)
    and max(@from(), other.from()) < min(@to(), other.to())
}

data Logs {
  capacities: Map<(Int, PlantDay), Int> = Map(),
  outputs: Map<(Int, PlantDay), (Int, Int?)> = Map(),  // The tonnes, and the day's own capacity.
  limits: List<(Int, DrawnLimit)> = [],
}

// Makes an entry both here and on the server. A none removes what was there.
fn Logs.enter(edit self, client: TestClient, entry: Entry) {
  match entry {
    :rerate(line, day, some(hourly)) => {
      expect set_capacity(client, line, day.date, hourly * 24).status() == 204
      @capacities[(line, day)] = hourly
    }
    :rerate(line, day, none) => {
      status = client.delete("/lines/{line}/capacities/{day.date}").status()
      expect status == if @capacities.swap_remove((line, day)) is none { 404 } else { 204 }
    }
    :output(line, day, some(tonnes)) => {
      expect log_output(client, line, day.date[5..], tonnes).status() == 204
      @outputs[(line, day)] = (tonnes, none)
    }
    :output_with_capacity(line, day, tonnes, hourly) => {
      expect log_output(client, line, day.date[5..], tonnes, "{hourly * 24}").status() == 204
      @outputs[(line, day)] = (tonnes, hourly)
    }
    :output(line, day, none) => {
      status = client.delete("/lines/{line}/outputs/{day.date}").status()
      expect status == if @outputs.swap_remove((line, day)) is none { 404 } else { 204 }
    }
    :limit(limit) => {
      reply = client.post("/limits", limit.body())
      is_repeat = @limits.any(((_, other)) => limit.repeats(other))
      expect reply.status() == if is_repeat { 409 } else { 201 }
      if not is_repeat { @limits.push((reply.int_at("id"), limit)) }
    }
    :correct_oldest_limit(some(limit)) => if not @limits.is_empty() {
      is_repeat = @limits[1..].any(((_, other)) => limit.repeats(other))
      status = client.patch("/limits/{@limits[0].0}", limit.body()).status()
      expect status == if is_repeat { 409 } else { 200 }
      if not is_repeat { @limits[0].1 = limit }
    }
    :correct_oldest_limit(none) => if not @limits.is_empty() {
      expect client.delete("/limits/{@limits.remove(0).0}").status() == 204
    }
  }
}

// What the line could make in an hour of that day.
fn Logs.hourly(self, line: Int, day: PlantDay) -> Int {
  if @outputs.get((line, day)) is some((_, some(own))) { return own }
  var hourly = 50
  for since in PlantDay.all[..Int(day) + 1] { hourly = @capacities.get((line, since)) else hourly }
  hourly
}

// In the order of `balance_of`.
fn Logs.balance(self, line: Int, day: PlantDay) -> List<Int>? {
  (output, _) = try @outputs.get((line, day))
  hourly = @hourly(line, day)
  var implied = 0
  for hour in day.first_hour..day.first_hour + day.hours {
    var worst = 0
    for (_, limit) in @limits {
      if limit.line == line and limit.from() <= hour < limit.to() {
        worst = max(worst, hourly - limit.hourly)
      }
    }

    implied += worst
  }

  capacity = hourly * day.hours
  shortfall = max(capacity - output, 0)
  [
    capacity,
    output,
    min(implied, shortfall),
    max(shortfall - implied, 0),
    max(output - capacity, 0),
  ]
}

// Checks a month's days against the model, and the month against those days' reports.
fn Logs.check_month(self, client: TestClient, month: Str) {
  var total = List.filled(5, 0), charged = Map<Int, Int>()
  for line in [train_1, train_2] {
    for day in PlantDay.all.filter(each => each.date.starts_with(month)) {
      report = client.get("/lines/{line}/days/{day.date}")
      expected = @balance(line, day) else {
        expect report.text_at("code") == "no_output"
        continue
      }

      expect balance_of(report) == expected
      for at, tonnes in expected { total[at] += tonnes }
      for slice in 0..report.int_at("slices.size") {
        for at in 0..report.int_at("slices.{slice}.charges.size") {
          charge = "slices.{slice}.charges.{at}"
          charged.get_or_insert(report.int_at("{charge}.equipment.id"), 0) += report.int_at(
            "{charge}.tonnes"
          )
        }
      }
    }
  }

  report = client.get("/months/{month}")
  expect balance_of(report) == total
  ranked = List.filled_by(report.int_at("by_equipment.size"), at => {
    (report.int_at("by_equipment.{at}.equipment.id"), report.int_at("by_equipment.{at}.lost"))
  })

  charged.retain((_, tonnes) => tonnes > 0)
  expect Map.of_pairs(ranked) == charged
}

// Runs a scene in Oslo, where each train can make 50 tonnes an hour, and has made `output` on each
// of the model's days.
fn with_logs(output: Made, scene: fn(TestClient, edit Logs)) {
  with_plant(["PLANT_TIME_ZONE=Europe/Oslo", "DAY_STARTS_AT=06:00"], (eve, _) => {
    var logs = Logs {}
    for line in [train_1, train_2] {
      expect set_capacity(eve, line, "2026-01-01", 1200).status() == 204
      for day in PlantDay.all { logs.enter(eve, :output(line, day, output)) }
    }

    scene(eve, edit logs)
  })
}

test "the reports agree with a plain model of the logs" (entries: Entries) {
  set_time_limit(120s)
  with_logs(100, (eve, logs) => {
    for entry in entries { logs.enter(eve, entry) }
    for month in ["2026-03", "2026-04"] { logs.check_month(eve, month) }
  })
}

// How much of the day's output, up to its capacity, couldn't have been made in the hours when the
// line was logged as running.
fn Logs.made_while_stopped(self, line: Int, day: PlantDay) -> Int {
  (output, _) = @outputs.get((line, day)) else return 0
  hourly = @hourly(line, day)
  var left = min(output, hourly * day.hours)
  for hour in day.first_hour..day.first_hour + day.hours {
    is_stopped = @limits.any(
      ((_, limit)) => limit.line == line and limit.hourly == 0 and limit.from() <= hour < limit.to()
    )
    if not is_stopped { left = max(left - hourly, 0) }
  }

  left
}

// Checks the list in a report whose dates start with `prefix`.
fn Logs.check_doubtful_days(self, report: Reply, prefix: Str) {
  var expected = List<Text>()
  for line in [train_1, train_2] {
    for day in PlantDay.all.filter(each => each.date.starts_with(prefix)) {
      tonnes = @made_while_stopped(line, day)
      if tonnes > 0 { expected.push(doubt(line, day.date[5..], tonnes)) }
    }
  }

  expect report.json_at("doubtful_days") == "[{expected.join(",")}]"
}

test "reports list just the days on which a line made something while it was logged as stopped" (
  entries: Entries,
  forgotten: DrawnLimit,
) {
  set_time_limit(120s)
  with_logs(1000, (eve, logs) => {
    logs.enter(eve, :limit(DrawnLimit { ..forgotten, hourly: 0 }))
    for entry in entries { logs.enter(eve, entry) }
    for month in ["2026-03", "2026-04"] {
      logs.check_doubtful_days(eve.get("/months/{month}"), month)
    }

    _ = save_plan(eve, "Plan", [fix_compressor])
    logs.check_doubtful_days(eve.get("/plans/1/report?from=2026-03-28&to=2026-04-01"), "2026")
  })
}
