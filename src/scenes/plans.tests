// Saving, changing and deleting plans.
import tasks
import ../main
import ./helpers/plant { fix_compressor, fix_pipeline, named, plan_body, save_plan, with_plant }
import ./helpers/refusals { expect_bad_field }

with main

test "an engineer saves a plan under a name of its own, and anyone signed in reads it" {
  with_plant((eve, olga) => {
    jobs = [
      fix_pipeline,
      `{"cause_id":1,"line_id":2}`,
      `{"equipment_id":1,"cause_id":2,"tonnes_per_day":0}`,
      fix_pipeline,
    ]
    expect olga.post("/plans", plan_body("May shutdown", jobs)).status() == 403

    saved = eve.post("/plans", plan_body("May shutdown", jobs))
    expect saved.status() == 201 and saved.text_at("name") == "May shutdown"
    expect saved.int_at("id") == 1 and saved.json_at("jobs") == "[{jobs.join(",")}]"
    expect olga.get("/plans/1").body == saved.body and olga.get("/plans/2").status() == 404

    taken = eve.post("/plans", plan_body("may shutdown ", [fix_compressor]))
    expect taken.status() == 409 and taken.text_at("code") == "name_taken"
    expect olga.get("/plans").json_at("items") == "[{saved.body}]"
  })
}

test "plans are listed by id, each with its own jobs" {
  with_plant((eve, olga) => {
    saved = [("C", 20), ("B", 1), ("A", 2)].map(((name, size)) => {
      jobs = List.filled_by(size, at => "\{\"cause_id\":1,\"tonnes_per_day\":{size - at}}")
      reply = eve.post("/plans", plan_body(name, jobs.map(job => job[..])))
      expect reply.json_at("jobs") == "[{jobs.join(",")}]"
      reply.body
    })

    page = olga.get("/plans?limit=2")
    expect page.json_at("items") == "[{saved[0]},{saved[1]}]"
    expect olga.get("/plans?after={page.text_at("next")}").json_at("items") == "[{saved[2]}]"
  })
}

// Each of these bodies is refused, and the field that's named.
fn bad_plans() -> List<(Text, Text)> {
  [
    (plan_body("New", []), "jobs"),
    (plan_body("New", List.filled(21, fix_compressor)), "jobs"),
    (`{"name":"New","jobs":null}`, "jobs"),
    (`{"name":null,"jobs":[{"cause_id":1}]}`, "name"),
    (plan_body("New", [`{"line_id":1}`]), "jobs[0]"),
    (plan_body("New", [`{"equipment_id":null,"cause_id":null}`]), "jobs[0]"),
    (plan_body("New", [`{"equipment_id":99}`]), "jobs[0].equipment_id"),
    (plan_body("New", [fix_pipeline, `{"equipment_id":1,"cause_id":99}`]), "jobs[1].cause_id"),
    (plan_body("New", [`{"cause_id":1,"line_id":99}`]), "jobs[0].line_id"),
    (plan_body("New", [`{"cause_id":1,"line":1}`]), "jobs[0].line"),
    (plan_body("New", [`{"cause_id":1,"tonnes_per_day":-1}`]), "jobs[0].tonnes_per_day"),
    (plan_body("New", [`{"cause_id":1,"tonnes_per_day":1000001}`]), "jobs[0].tonnes_per_day"),
    (plan_body("  ", [fix_pipeline]), "name"),
    (plan_body("  ", []), "name"),
    (plan_body("n".repeat(101), [fix_pipeline]), "name"),
  ]
}

test "a plan that makes no sense is refused, and nothing is saved" {
  with_plant((eve, _) => {
    for (body, field) in bad_plans() { expect_bad_field(eve.post("/plans", body), field) }
    expect_bad_field(eve.post("/plans", named("New")), "jobs")
    expect eve.get("/plans").json_at("items") == "[]"
  })
}

test "a job with several faults is refused for its equipment, cause and line in turn" {
  with_plant((eve, _) => {
    for (job, field) in [
      (`{"equipment_id":9,"cause_id":9,"line_id":9}`, "jobs[0].equipment_id"),
      (`{"equipment_id":1,"cause_id":9,"line_id":9}`, "jobs[0].cause_id"),
      (`{"equipment_id":1,"cause_id":1,"line_id":9}`, "jobs[0].line_id"),
    ] {
      expect_bad_field(eve.post("/plans", plan_body("P", [job])), field)
    }

    good = `{"equipment_id":1,"cause_id":1,"line_id":1}`
    expect eve.post("/plans", plan_body("P", [good])).status() == 201
  })
}

test "an empty patch leaves a plan as it was" {
  with_plant((eve, _) => {
    saved = eve.post("/plans", plan_body("P", [fix_compressor]))
    patched = eve.patch("/plans/1", `{}`)
    expect patched.status() == 200 and patched.body == saved.body
  })
}

test "a patch changes a plan's name, its whole list or both, and leaves other plans alone" {
  with_plant((eve, olga) => {
    _ = save_plan(eve, "May", [`{"cause_id":1,"line_id":2}`, fix_compressor])
    other = eve.post("/plans", plan_body("June", [fix_compressor]))
    expect olga.patch("/plans/1", named("Mine")).status() == 403
    expect eve.patch("/plans/3", named("July")).status() == 404

    renamed = eve.patch("/plans/1", named("MAY"))
    expect renamed.text_at("name") == "MAY" and renamed.int_at("jobs.size") == 2
    expect eve.patch("/plans/1", `{"jobs":[{"equipment_id":2}]}`).body
      == `{"id":1,"name":"MAY","jobs":[{"equipment_id":2}]}`

    both = eve.patch("/plans/1", plan_body("July", [fix_compressor]))
    expect both.body == `{"id":1,"name":"July","jobs":[{"equipment_id":1}]}`
    expect olga.get("/plans").json_at("items") == "[{both.body},{other.body}]"
    expect eve.post("/plans", plan_body("july", [fix_pipeline])).text_at("code") == "name_taken"
    expect eve.post("/plans", plan_body("May", [fix_pipeline])).status() == 201
  })
}

test "a patch that's refused leaves the plan as it was" {
  with_plant((eve, _) => {
    saved = eve.post("/plans", plan_body("May", [fix_compressor]))
    _ = save_plan(eve, "June", [fix_compressor])
    for (body, field) in bad_plans() { expect_bad_field(eve.patch("/plans/1", body), field) }
    expect_bad_field(eve.patch("/plans/1", `{"id":3}`), "id")

    taken = eve.patch("/plans/1", plan_body(" june", [fix_pipeline]))
    expect taken.status() == 409 and taken.text_at("code") == "name_taken"
    expect eve.get("/plans/1").body == saved.body
  })
}

test "a deleted plan is gone, and its name is free" {
  with_plant((eve, olga) => {
    body = plan_body("May shutdown", [fix_compressor])
    _ = eve.post("/plans", body)
    other = eve.post("/plans", plan_body("June", [fix_pipeline]))
    expect olga.delete("/plans/1").status() == 403

    expect eve.delete("/plans/1").status() == 204
    expect olga.get("/plans/1").status() == 404 and eve.delete("/plans/1").status() == 404
    expect olga.get("/plans").json_at("items") == "[{other.body}]"
    expect eve.post("/plans", body).status() == 201
  })
}

test "of three engineers who want one name at once, only one gets it" {
  with_plant((eve, _) => {
    _ = save_plan(eve, "Draft", [fix_compressor])
    outcomes = simulate(only: [], () => tasks.map_index(3, task => {
      body = plan_body("May", [fix_pipeline])
      reply = if task == 0 { eve.patch("/plans/1", body) } else { eve.post("/plans", body) }
      if reply.status() is 200 | 201 { "saved" } else { reply.text_at("code") }
    }))

    expect outcomes.sorted().join(" ") == "name_taken name_taken saved"
  })
}

test "patches at once are all kept, and nobody sees a mix of two lists" {
  with_plant((eve, olga) => {
    _ = save_plan(eve, "May", [fix_compressor])
    lists = ["[{fix_pipeline},{fix_pipeline}]", `[{"cause_id":1},{"cause_id":2},{"cause_id":1}]`]
    patches = lists.map(jobs => "\{\"jobs\":{jobs}}") + [named("June")]
    _ = simulate(only: [], () => tasks.map_index(4, task => {
      if task < 3 {
        expect eve.patch("/plans/1", patches[task]).status() == 200
      } else {
        seen = olga.get("/plans/1").json_at("jobs")
        expect seen == "[{fix_compressor}]" or lists.has(seen)
      }
    }))

    plan = olga.get("/plans/1")
    expect plan.text_at("name") == "June" and lists.has(plan.json_at("jobs"))
  })
}

test "a retry doesn't save a plan twice, even if a reply is lost" {
  with_plant((eve, _) => {
    (retrying, body) = (eve.with_header("idempotency-key", "k"), plan_body("May", [fix_pipeline]))
    _ = simulate(only: [:lost_reply], () => retrying.post("/plans", body))
    expect retrying.post("/plans", body).status() == 201
    expect eve.get("/plans").int_at("items.size") == 1
  })
}
