// Query names that a route doesn't take, or that have no value.
import server/scenarios
import ../main
import ./helpers/people { admin }
import ./helpers/plant { fix_compressor, log_bad_day, save_plan, train_1, with_plant }
import ./helpers/refusals { expect_bad_field, expect_unknown_name }

with main

test "a mistyped query is refused, and isn't answered for the whole plant" {
  with_plant((_, olga) => {
    for path in ["/months/2026-02?line=1", "/limits?line=1"] {
      expect_unknown_name(olga.get(path), "line")
    }

    for path in ["/months/2026-02?line_id=1", "/limits?line_id=1&limit=5"] {
      expect olga.get(path).status() == 200
    }
  })
}

test "an empty filter is refused, and isn't answered for the whole plant" {
  with_plant((eve, olga) => {
    _ = save_plan(eve, "May", [fix_compressor])
    for (path, field) in [
      ("/months/2026-02?line_id=", "line_id"),
      ("/months/2026-02?line_id", "line_id"),
      ("/limits?line_id=", "line_id"),
      ("/plans/1/report?from=2026-02-01&to=2026-02-28&line_id=", "line_id"),
      ("/limits?has_end=", "has_end"),
      ("/lines/1/outputs?from=", "from"),
    ] {
      expect_bad_field(olga.get(path), field)
    }

    for query in ["line=", "line_id=&line=1", "line=1&line_id="] {
      expect_unknown_name(olga.get("/months/2026-02?{query}"), "line")
    }

    expect olga.get("/lines?after=").int_at("items.size") == 2
  })
}

// The query names that README.md gives each route, apart from a list's `limit` and `after`.
table filters_of(route: Str) -> [Str] {
  "/limits"                 => ["line_id", "from", "to", "has_end"]
  "/lines/:line_id/outputs" => ["from"]
  "/months/:month"          => ["line_id"]
  "/plans/:id/report"       => ["line_id", "from", "to"]
  else                      => []
}

table good_value(route: Str, name: Str) -> Str {
  "/limits" | "from" or "to" => "2026-02-10T06:00:00Z"
  _         | "from" or "to" => "2026-02-10"
  _         | "has_end"      => "true"
  _         | "limit"        => "1000"
  _         | _              => "1"
}

// This finds each list by itself, including any that's added later.
test "the reports and every list take their own query names with a value, and refuse all else" {
  with_plant((eve, olga) => {
    log_bad_day(olga, train_1, "02-10", 5500)
    _ = save_plan(eve, "May", [fix_compressor])
    names = [
      "line_id", "from", "to", "has_end", "limit", "after", "line", "LINE_ID", "line_id[]", "é",
    ]
    var tried = List<Text>()
    for (method, route) in scenarios.served_routes() {
      if method != "GET" { continue }
      path = route
        .replace(":line_id", "1")
        .replace(":id", "1")
        .replace(":day", "2026-02-10")
        .replace(":month", "2026-02")
      dates: List<Text> = if route == "/plans/:id/report" {
        ["from=2026-02-10", "to=2026-02-10"]
      } else {
        []
      }

      plain = admin().get("{path}?{dates.join("&")}")
      expect plain.status() == 200
      is_list = plain.body.starts_with(`{"items":`)
      if not is_list and filters_of(route).is_empty() { continue }

      tried.push(route)
      for name in names {
        // A client may escape any letter of a name.
        escaped = name.bytes.map(byte => "%{Int(byte).hex(2)}").join("")
        others = dates.filter(date => not date.starts_with("{name}=")).join("&")
        for start in ["{path}?{name.percent_encode()}", "{path}?&{escaped}"] {
          given = admin().get("{start}={good_value(route, name)}&{others}")
          empty = ["", "="].map(rest => admin().get("{start}{rest}&{others}"))
          if is_list and name == "after" {
            for reply in empty { expect reply.body == plain.body }
          } else if filters_of(route).has(name) or (is_list and name == "limit") {
            expect if name == "limit" { given.body == plain.body } else { given.status() == 200 }
            for reply in empty {
              expect_bad_field(reply, name)
              expect not reply.contains("unknown_name")
            }
          } else {
            for reply in empty[..] + [given] { expect_unknown_name(reply, name) }
          }
        }
      }

      if is_list {
        expect_unknown_name(admin().get("{path}?limit=1&line=1"), "line")
      }
    }

    expect tried.size >= 10
  })
}
