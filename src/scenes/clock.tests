// The plant's clock, which the first start stores.
import sql
import time
import server/scenarios { wait }
import ../main { migrations_before, with_server }
import ./helpers/people { admin }
import ./helpers/plant { Period, log_day, set_up_plant }
import ./helpers/reports { balance_of, day_report }

with main

const perth: Str = "PLANT_TIME_ZONE=Australia/Perth DAY_STARTS_AT=06:00"

// Runs a server with just these settings until `steps` ends. A scene's own `start` would keep the
// settings of the one before.
fn while_started_with(settings: Str, steps: fn()) {
  server = scenarios.start_command("PORT={scenarios.port} {settings}")
  wait(1s)
  steps()
  server.signal(:term)
  expect server.wait_for_exit(1m) == 0
}

fn expect_refusal(settings: Str, name: Str, stored: Str) {
  server = scenarios.start_command(settings)
  expect server.wait_for_exit(1m) == 2
  expect server.stderr().contains(name) and server.stderr().contains(stored)
}

test "a restart without the clock's settings keeps them, and one with others is refused" {
  with_server(autostart: false, () => {
    while_started_with(perth, () => {
      set_up_plant()
      log_day(admin(), [Period { from: "02-09T22", to: "02-10T00" }], 11_000)
      expect balance_of(day_report()) == [12_000, 11_000, 1000, 0, 0]
    })

    while_started_with("", () => expect balance_of(day_report()) == [12_000, 11_000, 1000, 0, 0])
    expect_refusal("DAY_STARTS_AT=07:00", "DAY_STARTS_AT", "06:00")
    while_started_with(perth, () => expect balance_of(day_report()) == [12_000, 11_000, 1000, 0, 0])
  })
}

test "a database from before the clock was stored gets it at its next start" {
  earlier = migrations_before("create table plant_clock")
  logged: Sql = """
    insert into line (name, name_key) values ('Train 1', 'train 1');
    insert into capacity values (1, '2026-01-01', 12000);
    insert into output values (1, '2026-02-10', 11000, 1)
    """
  with_server(migrations: earlier, inserts: [logged], autostart: false, () => {
    for settings in [perth, ""] {
      while_started_with(settings, () => {
        expect day_report().text_at("starts_at") == "2026-02-09T22:00:00.000Z"
      })
    }
  })
}

test "of two copies that first start together with different clocks, only one runs" {
  with_server(autostart: false, () => {
    copies = simulate(only: [], () => {
      started = [1, 2].map(n => scenarios.start_command("PORT=900{n} DAY_STARTS_AT=0{n}:00"))
      wait(1m)
      started
    })

    codes = copies.map(server => server.exit_code())
    expect codes.has(none) and codes.has(2)
  })
}

test "the clock can be changed on purpose, as README.md says" {
  stored: Sql = "insert into plant_clock (time_zone, day_starts_at) values ('UTC', '00:00')"
  change: Sql = "update plant_clock set time_zone = 'Asia/Qatar', day_starts_at = '07:00'"
  with_server(inserts: [stored, change], autostart: false, () => {
    expect_refusal("PLANT_TIME_ZONE=UTC", "PLANT_TIME_ZONE", "Asia/Qatar")
    while_started_with("DAY_STARTS_AT=07:00", () => {
      set_up_plant()
      log_day(admin(), [], 0)
      expect day_report().text_at("starts_at") == "2026-02-10T04:00:00.000Z"
    })
  })
}

test "a stored zone that doesn't exist stops the service, and isn't taken for UTC" {
  mistyped: Sql = "insert into plant_clock (time_zone, day_starts_at) values ('Qatar', '00:00')"
  with_server(
    inserts: [mistyped],
    autostart: false,
    () => expect_refusal("", "PLANT_TIME_ZONE", "Qatar"),
  )
}

// These are the offsets from UTC in February.
table PlantZone | text: Str         | offset: Duration {
  utc           | "UTC"             | 0h
  perth         | "Australia/Perth" | 8h
  oslo          | "Europe/Oslo"     | 1h
}

table DayStart   | text: Str  | after_midnight: Duration {
  midnight       | "00:00"    | 0h
  six            | "06:00"    | 6h
  six_in_full    | "06:00:00" | 6h
  just_after_six | "06:00:01" | 6h + 1s
}

data Startup { zone: PlantZone?, day_start: DayStart? }
type Restarts = List<Startup> where it.size <= 4

fn Startup.settings(self) -> Text {
  (@zone.map(zone => "PLANT_TIME_ZONE={zone.text} ") else "")
    + (@day_start.map(each => "DAY_STARTS_AT={each.text}") else "")
}

test "no restart moves a day, whatever its settings" (first: Startup, later: Restarts) {
  set_time_limit(120s)
  (zone, day_start) = (first.zone else :utc, first.day_start else :midnight)
  midnight = time.parse("2026-02-10T00:00:00Z") else panic("that's a time")
  starts_at = time.format(midnight + day_start.after_midnight - zone.offset)
  with_server(autostart: false, () => {
    while_started_with(first.settings(), () => {
      set_up_plant()
      log_day(admin(), [], 0)
      expect day_report().text_at("starts_at") == starts_at
    })

    for next in later {
      if (next.zone else zone) != zone {
        expect_refusal(next.settings(), "PLANT_TIME_ZONE", zone.text)
      } else if (next.day_start else day_start).after_midnight != day_start.after_midnight {
        expect_refusal(next.settings(), "DAY_STARTS_AT", day_start.text)
      } else {
        while_started_with(
          next.settings(),
          () => expect day_report().text_at("starts_at") == starts_at,
        )
      }
    }
  })
}
