// The rules that every kind of name follows.
import json
import sql
import tasks
import server/scenarios { Reply }
import ../main { with_server }
import ./helpers/people { add_person, admin, with_token }
import ./helpers/plant {
  Period, compressor, fix_compressor, log_day, named, plan_body, save_plan, set_capacity, train_1,
  trip, with_plant,
}
import ./helpers/refusals { expect_bad_field }
import ./helpers/reports { month_ranking }

with main

// Sends a name by each route that takes one. Plan 1 has to exist.
fn send_name(name: Str) -> List<Reply> {
  [
    admin().post("/lines", named(name)),
    admin().post("/equipment", named(name)),
    admin().post("/causes", named(name)),
    admin().post("/plans", plan_body(name, [fix_compressor])),
    admin().patch("/plans/1", named("{name} again")),
    admin().post("/accounts", json.object().text("name", name).text("role", "operator").finish()),
  ]
}

const named_lists: List<Str> = ["/lines", "/equipment", "/causes", "/plans", "/accounts"]

test "a name with an invisible character is refused, and nothing is saved" {
  with_plant((eve, _) => {
    _ = save_plan(eve, "May", [fix_compressor])
    expect eve.post("/equipment", named("K-101")).status() == 201
    before = named_lists.map(path => admin().get(path).body)

    for name in [
      "K-101\u{200b}",
      "\u{200b}",
      "\u{feff}K-101",
      "K\u{ad}-101",
      "K\n101",
      "K-101\t",
      "K\u{0}101",
    ] {
      for reply in send_name(name) { expect_bad_field(reply, "name") }
    }

    expect named_lists.map(path => admin().get(path).body) == before

    taken = eve.post("/equipment", named("k-101 "))
    expect taken.status() == 409 and taken.text_at("code") == "name_taken"
    expect send_name("Échangeur 冷箱 2").map(reply => reply.status())
      == [201, 201, 201, 201, 200, 201]
  })
}

test "a name that was stored with an invisible character keeps working, but can't be sent again" {
  twin = "K-101\u{200b}"
  stored: Sql = """
    insert into equipment (name, name_key, kind) values ('K-101\u{200b}', 'k-101\u{200b}', 'equipment');
    insert into line (name, name_key) select name, name_key from equipment;
    insert into cause (name, name_key) select name, name_key from equipment;
    insert into plan (name, name_key) select name, name_key from equipment;
    insert into plan_job (plan_id, position, cause_id) values (1, 0, 1);
    insert into account (name, role, token_hash) select name, 'engineer', sha256('old') from equipment
    """
  with_server(inserts: [stored], () => {
    for path in named_lists { expect admin().get(path).contains(twin) }

    engineer = with_token("twin", "old")
    expect set_capacity(engineer, train_1, "2026-01-01", 12_000).status() == 204
    log_day(admin(), [Period { from: "02-10T00", to: "02-10T12" }], 6000)
    expect month_ranking() == "{twin} 6000/6000"

    patched = engineer.patch("/plans/1", `{"jobs":[{"equipment_id":1}]}`)
    expect patched.status() == 200 and patched.text_at("name") == twin
    report = engineer.get("/plans/1/report?from=2026-02-10&to=2026-02-10&line_id=1")
    expect report.text_at("jobs.0.equipment.name") == twin

    expect_bad_field(engineer.patch("/plans/1", plan_body(twin, [fix_compressor])), "name")
    expect engineer.patch("/plans/1", named("K-101")).text_at("name") == "K-101"
  })
}

test "a taken name gets one reply on every route, but a plan's bad job is refused first" {
  with_plant((eve, _) => {
    _ = save_plan(eve, "P", [fix_compressor])
    expect_bad_field(eve.post("/plans", plan_body("p", [`{"cause_id":9}`])), "jobs[0].cause_id")
    for reply in [
      eve.post("/plans", plan_body("p", [fix_compressor])),
      eve.post("/lines", named("train 1")),
      eve.post("/equipment", named("compressor")),
      eve.post("/causes", named("trip")),
    ] {
      expect reply.status() == 409
      expect reply.body == `{"error":"That name is taken.","code":"name_taken"}`
    }
  })
}

test "of three engineers who add a line, an item or a cause at once, only one gets its name" {
  path = each("/lines", "/equipment", "/causes")
  with_server(() => {
    eve = add_person("eve", "engineer")
    outcomes = simulate(only: [], () => tasks.map_index(3, _ => {
      reply = eve.post(path, named("K-101"))
      if reply.status() == 201 { "saved" } else { reply.text_at("code") }
    }))

    expect outcomes.sorted().join(" ") == "name_taken name_taken saved"
    expect eve.get(path).int_at("items.size") == 1
  })
}

test "two accounts may have one name" {
  with_server(() => {
    replies = [1, 2].map(_ => admin().post("/accounts", `{"name":"Ann","role":"operator"}`))
    expect replies.all(reply => reply.status() == 201)
    expect replies[0].int_at("id") != replies[1].int_at("id")
  })
}

test "a name has up to 100 characters, however many bytes they take" {
  with_plant((eve, _) => {
    expect eve.post("/equipment", named("冷".repeat(100))).status() == 201
    expect_bad_field(eve.post("/equipment", named("冷".repeat(101))), "name")
  })
}
