// Logging, correcting and listing limits.
import json
import tasks
import time
import server/scenarios { Reply, TestClient }
import ../main
import ./helpers/plant {
  Period, compressor, log_limit, low_pressure, pipeline, train_1, train_2, trip, with_plant,
}
import ./helpers/refusals { expect_bad_field }

with main

test "an operator logs a limit, and someone else ends it, reopens it and removes it" {
  with_plant((eve, olga) => {
    logged = log_limit(olga, Period { from: "02-10T04" })
    expect logged.status() == 201 and logged.json_at("ends_at") == "null"
    expect logged.int_at("logged_by") == 3

    path = "/limits/{logged.int_at("id")}"
    ended = eve.patch(path, `{"ends_at":"2026-02-10T20:00:00+08:00"}`)
    expect ended.text_at("ends_at") == "2026-02-10T12:00:00.000Z" and ended.int_at("logged_by") == 2
    expect olga.get(path).body == ended.body
    expect olga.patch(path, `{"ends_at":null}`).body == logged.body

    expect olga.delete(path).status() == 204
    expect olga.get(path).status() == 404 and olga.delete(path).status() == 404
  })
}

test "a limit that makes no sense is refused, whether it's new or a correction" {
  with_plant((_, olga) => {
    good = Period { from: "02-10T04", to: "02-10T12" }
    expect log_limit(olga, Period { ..good, line: 9 }).text_at("field") == "line_id"
    expect log_limit(olga, Period { ..good, equipment: 9 }).text_at("field") == "equipment_id"
    expect log_limit(olga, Period { ..good, cause: 9 }).text_at("field") == "cause_id"
    expect log_limit(olga, Period { ..good, rate: -1 }).text_at("field") == "tonnes_per_day"
    expect log_limit(olga, Period { ..good, to: "02-10T04" }).text_at("field") == "ends_at"

    path = "/limits/{log_limit(olga, good).int_at("id")}"
    expect olga.patch(path, `{"starts_at":"2026-02-11T00:00:00Z"}`).text_at("field") == "ends_at"
    expect olga.patch(path, `{"logged_by":1}`).status() == 400
  })
}

test "a limit with several faults is refused for its line, equipment, cause and end in turn" {
  with_plant((_, olga) => {
    var period = Period { line: 9, equipment: 9, cause: 9, from: "02-10T12", to: "02-10T06" }
    expect_bad_field(log_limit(olga, period), "line_id")
    period.line = train_1
    expect_bad_field(log_limit(olga, period), "equipment_id")
    period.equipment = compressor
    expect_bad_field(log_limit(olga, period), "cause_id")
    period.cause = trip
    expect_bad_field(log_limit(olga, period), "ends_at")
    period.to = "02-10T18"
    expect log_limit(olga, period).status() == 201
  })
}

test "a note has up to 2,000 characters, however many bytes they take" {
  with_plant((_, olga) => {
    _ = log_limit(olga, Period { from: "02-10T04" })
    notes = [2000, 2001].map(size => json.object().text("note", "é".repeat(size)).finish())
    expect olga.patch("/limits/1", notes[0]).status() == 200
    expect_bad_field(olga.patch("/limits/1", notes[1]), "note")
  })
}

test "the same limit can't be logged twice for one time, even by two people at once" {
  with_plant((eve, olga) => {
    (people, stop) = ([eve, olga], Period { from: "02-10T04", to: "02-10T12" })
    statuses = tasks.map_index(2, i => log_limit(people[i], stop).status())
    expect statuses.has(201) and statuses.has(409)
    expect log_limit(olga, Period { from: "02-10T11" }).text_at("code") == "already_logged"

    next = log_limit(olga, Period { from: "02-10T12" }).int_at("id")
    moved = olga.patch("/limits/{next}", `{"starts_at":"2026-02-10T11:00:00Z"}`)
    expect moved.text_at("code") == "already_logged"

    expect log_limit(olga, Period { ..stop, line: train_2 }).status() == 201
    expect log_limit(olga, Period { ..stop, equipment: pipeline }).status() == 201
    expect log_limit(olga, Period { ..stop, cause: low_pressure }).status() == 201
    expect log_limit(olga, Period { ..stop, rate: 600 }).status() == 201
  })
}

test "two corrections at once are both kept" {
  with_plant((eve, olga) => {
    path = "/limits/{log_limit(olga, Period { from: "02-10T04" }).int_at("id")}"
    (people, patches) = ([eve, olga], [`{"tonnes_per_day":300}`, `{"note":"Surge"}`])
    expect tasks.map_index(2, i => people[i].patch(path, patches[i]).status()) == [200, 200]
    expect olga.get(path).int_at("tonnes_per_day") == 300
    expect olga.get(path).text_at("note") == "Surge"
  })
}

test "a retry doesn't log a limit twice, even if a reply is lost" {
  with_plant((_, olga) => {
    retrying = olga.with_header("idempotency-key", "k")
    _ = simulate(only: [:lost_reply], () => log_limit(retrying, Period { from: "02-10T04" }))
    expect log_limit(retrying, Period { from: "02-10T04" }).status() == 201
    expect olga.get("/limits").int_at("items.size") == 1
  })
}

test "limits are listed by line, by time and by whether they have an end" {
  with_plant((_, olga) => {
    _ = log_limit(olga, Period { from: "02-10T04", to: "02-10T12" })
    _ = log_limit(olga, Period { line: train_2, from: "02-10T12" })
    for (query, id) in [
      ("line_id=1", 1),
      ("to=2026-02-10T12:00:00Z", 1),
      ("from=2026-02-10T12:00:00Z", 2),
      ("has_end=false", 2),
      ("line_id=1&from=2026-02-10T11:00:00Z", 1),
    ] {
      found = olga.get("/limits?{query}")
      expect found.int_at("items.size") == 1 and found.int_at("items.0.id") == id
    }
  })
}

// The hours count from the start of 2026-02-10.
fn limits_between(client: TestClient, from: Int, to: Int) -> Reply {
  client.get(
    "/limits?from=2026-02-10T{from.zero_pad(2)}:00:00Z&to=2026-02-10T{to.zero_pad(2)}:00:00Z"
  )
}

fn ids_of(page: Reply) -> List<Int> {
  List.filled_by(page.int_at("items.size"), at => page.int_at("items.{at}.id"))
}

test "a backward range of limits is refused, and one with equal times isn't" {
  with_plant((_, olga) => {
    _ = log_limit(olga, Period { from: "02-10T00", to: "02-11T00" })
    _ = log_limit(olga, Period { equipment: pipeline, rate: 900, from: "02-10T07", to: "02-10T08" })
    expect_bad_field(limits_between(olga, 12, 6), "to")
    expect ids_of(limits_between(olga, 6, 12)) == [1, 2]
    expect ids_of(limits_between(olga, 6, 6)) == [1]
  })
}

type EarlyHour = Int where 0 <= it <= 6
type HoursAhead = Int where -9 <= it <= 9
data Spell { from: EarlyHour, to: EarlyHour? } where from < (to else 7)
type Spells = List<Spell> where it.size <= 4

// Writes an hour of 2026-02-10 UTC by a clock that's `ahead` of UTC, for a query.
fn written(hour: Int, ahead: Int) -> Text {
  local = (time.parse("2026-02-10T00:00:00Z") else panic("that's a time")) + 1h * (hour + ahead)
  sign = if ahead < 0 { "-" } else { "%2B" }
  "{time.format(local).trim_suffix("Z")}{sign}{ahead.abs().zero_pad(2)}:00"
}

test "any range lists every limit that was in force during it, or else runs backward" (
  spells: Spells,
  from_ahead: HoursAhead,
  to_ahead: HoursAhead,
) {
  set_time_limit(120s)
  with_plant((_, olga) => {
    for rate, spell in spells {
      (from, to) = ("02-10T0{spell.from}", spell.to.map(hour => "02-10T0{hour}"))
      expect log_limit(olga, Period { rate, from, to }).status() == 201
    }

    for from in 1..=5 {
      for to in 1..=5 {
        reply = olga.get("/limits?from={written(from, from_ahead)}&to={written(to, to_ahead)}")
        if to < from {
          expect_bad_field(reply, "to")
          continue
        }

        // With equal times, a limit has to be in force on both sides of that moment.
        listed = ids_of(reply)
        for at, spell in spells {
          hours = List.filled_by(7, hour => spell.from <= hour < (spell.to else 7))
          expect listed.has(at + 1)
            == if from == to { hours[from - 1] and hours[from] } else { hours[from..to].has(true) }
        }
      }
    }
  })
}
