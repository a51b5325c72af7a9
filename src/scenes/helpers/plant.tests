// The plant that the scenes run on, and the way to add each kind of record to it.
import json
import server/scenarios { Reply, TestClient }
import ../../main { with_server }
import ./people { add_person, admin }

// The ids that `set_up_plant` gives out.
pub const train_1 = 1
pub const train_2 = 2
pub const compressor = 1
pub const pipeline = 2
pub const fans = 3
pub const trip = 1
pub const low_pressure = 2
pub const fouling = 3

// Each train can make 12,000 tonnes a day, or 500 an hour, from the start of 2026.
pub fn set_up_plant() {
  for name in ["Train 1", "Train 2"] {
    line = admin().post("/lines", named(name)).int_at("id")
    expect set_capacity(admin(), line, "2026-01-01", 12_000).status() == 204
  }

  _ = admin().post("/equipment", named("Compressor"))
  _ = admin().post("/equipment", `{"name":"Pipeline","kind":"gas_supply"}`)
  _ = admin().post("/equipment", named("Fans"))
  for name in ["Trip", "Low pressure", "Fouling"] { _ = admin().post("/causes", named(name)) }
}

// Runs a scene on that plant with an engineer and an operator, whose accounts are 2 and 3. The
// clock starts on 2027-03-01, just after 09:00 UTC.
pub fn with_plant(settings: [Str] = [], scene: fn(TestClient, TestClient)) {
  with_server(settings, () => {
    set_up_plant()
    scene(add_person("eve", "engineer"), add_person("olga", "operator"))
  })
}

pub fn named(name: Str) -> Text { json.object().text("name", name).finish() }

pub fn set_capacity(client: TestClient, line: Int, first_day: Str, tonnes_per_day: Int) -> Reply {
  body = json.object().int("tonnes_per_day", tonnes_per_day).finish()
  client.put("/lines/{line}/capacities/{first_day}", body)
}

// ## Limits and outputs

// A limit to log. Its times are in 2026 UTC, as in "02-10T04".
pub data Period {
  line: Int = train_1,
  equipment: Int = compressor,
  cause: Int = trip,
  rate: Int = 0,
  from: Str,
  to: Str? = none,
}

pub fn Period.body(self) -> Text {
  var body = json.object()
    .int("line_id", @line)
    .int("equipment_id", @equipment)
    .int("cause_id", @cause)
    .int("tonnes_per_day", @rate)
    .text("starts_at", "2026-{@from}:00:00Z")
  if @to is some(to) { body = body.text("ends_at", "2026-{to}:00:00Z") }
  body.finish()
}

pub fn log_limit(client: TestClient, period: Period) -> Reply {
  client.post("/limits", period.body())
}

// The day is in 2026, as in "02-10". Its own `capacity` is JSON, so that it can be null or
// malformed.
pub fn log_output(
  client: TestClient,
  line: Int,
  day: Str,
  tonnes: Int,
  capacity: Str? = none,
) -> Reply {
  own = capacity.map(value => ",\"capacity_per_day\":{value}") else ""
  client.put("/lines/{line}/outputs/2026-{day}", "\{\"tonnes\":{tonnes}{own}}")
}

// Logs these limits, and Train 1's output for 2026-02-10.
pub fn log_day(client: TestClient, periods: [Period], output: Int) {
  for period in periods { expect log_limit(client, period).status() == 201 }
  expect log_output(client, train_1, "02-10", output).status() == 204
}

// The compressor trips from 04:00 to 12:00, and the gas supply halves the line from 08:00 to 20:00.
pub fn log_bad_day(client: TestClient, line: Int, day: Str, output: Int) {
  stop = Period { line, from: "{day}T04", to: "{day}T12" }
  supply = Period {
    line,
    equipment: pipeline,
    cause: low_pressure,
    rate: 6000,
    from: "{day}T08",
    to: "{day}T20",
  }

  for period in [stop, supply] { expect log_limit(client, period).status() == 201 }
  expect log_output(client, line, day, output).status() == 204
}

// ## Plans

pub const fix_compressor: Str = `{"equipment_id":1}`
pub const fix_pipeline: Str = `{"equipment_id":2}`
pub const fix_fans: Str = `{"equipment_id":3}`

pub fn plan_body(name: Str, jobs: [Str]) -> Text {
  "\{\"name\":{json.quote(name)},\"jobs\":[{jobs.join(",")}]}"
}

// Returns the plan's id.
pub fn save_plan(client: TestClient, name: Str, jobs: [Str]) -> Int {
  saved = client.post("/plans", plan_body(name, jobs))
  expect saved.status() == 201
  saved.int_at("id")
}
