// These tests run the real server beside an empty database, on a simulated network and clock.
import json
import keys { FakeKeys }
import tasks
import server/db { Schema }
import server/scenarios {
  Reply, TestClient, anonymous, as_user, becomes_true, day, kill, start, wait,
}
import server/test_db

with scenarios

const admin_token: Str = "the admin's token for tests"

// The test database accepts any client, so its password is empty.
with Keys, KeyChecks =
  FakeKeys.with_keys([("DATABASE_URL", "".bytes), ("ADMIN_TOKEN", admin_token.bytes)])

fn with_server(scene: fn()) { test_db.run(main, database.Migrations.steps, scene) }

fn with_token(name: Str, token: Str) -> TestClient {
  as_user(name).with_header("authorization", "Bearer {token}")
}

fn admin() -> TestClient { with_token("admin", admin_token) }

fn add_person(name: Str, role: Str) -> TestClient {
  body = json.object().text("name", name).text("role", role).finish()
  id = admin().post("/accounts", body).int_at("id")
  with_token(name, admin().post("/accounts/{id}/token", "").text_at("token"))
}

fn named(name: Str) -> Text { json.object().text("name", name).finish() }

// ## Accounts

test "only admins hand out tokens, and a new token ends the last one" {
  with_server(() => {
    eve = add_person("eve", "engineer")
    expect eve.post("/lines", named("Train 1")).status() == 201
    expect eve.post("/accounts", `{"name":"mal","role":"admin"}`).status() == 403
    expect eve.post("/accounts/2/token", "").status() == 403
    expect admin().post("/accounts/2/token", "").status() == 201
    expect eve.post("/lines", named("Train 2")).status() == 401
  })
}

// ## Lines

test "engineers add lines, each with a name of its own" {
  with_server(() => {
    (eve, olga) = (add_person("eve", "engineer"), add_person("olga", "operator"))
    expect olga.post("/lines", named("Train 1")).status() == 403
    expect eve.post("/lines", named("Train 1")).text_at("name") == "Train 1"
    expect eve.post("/lines", named(" TRAIN 1")).text_at("code") == "name_taken"
    expect eve.post("/lines", named("  ")).status() == 400
  })
}

fn set_capacity(client: TestClient, line: Int, first_day: Str, tonnes_per_day: Int) -> Reply {
  body = json.object().int("tonnes_per_day", tonnes_per_day).finish()
  client.put("/lines/{line}/capacities/{first_day}", body)
}

test "engineers set, correct and remove a line's capacities" {
  with_server(() => {
    (eve, olga) = (add_person("eve", "engineer"), add_person("olga", "operator"))
    line = eve.post("/lines", named("Train 1")).int_at("id")
    expect olga.get("/lines").text_at("items.0.name") == "Train 1"

    expect set_capacity(olga, line, "2027-01-01", 1).status() == 403
    expect set_capacity(eve, line + 1, "2027-01-01", 1).status() == 404
    expect set_capacity(eve, line, "2027-02-30", 1).status() == 404
    expect set_capacity(eve, line, "0000-01-01", 1).status() == 400
    for rate in [-1, 1_000_001] {
      expect set_capacity(eve, line, "2027-01-01", rate).status() == 400
    }

    for rate in [120, 1200] {
      expect set_capacity(eve, line, "2027-01-01", rate).status() == 204
    }

    expect set_capacity(eve, line, "2026-01-01", 900).status() == 204
    expect olga.delete("/lines/{line}/capacities/2026-01-01").status() == 403
    expect eve.delete("/lines/{line}/capacities/2026-01-01").status() == 204
    expect olga.get("/lines/{line}/capacities").json_at("items")
      == `[{"first_day":"2027-01-01","tonnes_per_day":1200}]`
  })
}

// ## Equipment and causes

test "engineers list equipment and causes, each under a name of its own" {
  with_server(() => {
    (eve, olga) = (add_person("eve", "engineer"), add_person("olga", "operator"))
    for path in ["/equipment", "/causes"] {
      expect olga.post(path, named("Cooler")).status() == 403
      expect eve.post(path, named("Cooler")).status() == 201
      expect eve.post(path, named("cooler ")).text_at("code") == "name_taken"
      expect olga.get(path).text_at("items.0.name") == "Cooler"
    }

    expect eve.post("/equipment", `{"name":"Pipeline","kind":"gas_supply"}`).status() == 201
    listed = olga.get("/equipment")
    expect listed.text_at("items.0.kind") == "equipment"
    expect listed.text_at("items.1.kind") == "gas_supply"
  })
}
