// Lines and their usual capacities.
import ../main { with_server }
import ./helpers/people { add_person }
import ./helpers/plant { named, set_capacity }

with main

test "engineers add lines, each with a name of its own" {
  with_server(() => {
    (eve, olga) = (add_person("eve", "engineer"), add_person("olga", "operator"))
    expect olga.post("/lines", named("Train 1")).status() == 403
    expect eve.post("/lines", named("Train 1")).text_at("name") == "Train 1"
    expect eve.post("/lines", named(" TRAIN 1")).text_at("code") == "name_taken"
    expect eve.post("/lines", named("  ")).status() == 400
  })
}

test "engineers set, correct and remove a line's capacities" {
  with_server(() => {
    (eve, olga) = (add_person("eve", "engineer"), add_person("olga", "operator"))
    line = eve.post("/lines", named("Train 1")).int_at("id")
    expect olga.get("/lines").text_at("items.0.name") == "Train 1"

    expect set_capacity(olga, line, "2026-01-01", 1).status() == 403
    expect set_capacity(eve, line + 1, "2026-01-01", 1).status() == 404
    expect set_capacity(eve, line, "2026-02-30", 1).status() == 404
    expect set_capacity(eve, line, "0000-01-01", 1).status() == 400
    for rate in [-1, 1_000_001] {
      expect set_capacity(eve, line, "2026-01-01", rate).status() == 400
    }

    for rate in [120, 1200] {
      expect set_capacity(eve, line, "2026-01-01", rate).status() == 204
    }

    expect set_capacity(eve, line, "2025-01-01", 900).status() == 204
    expect olga.delete("/lines/{line}/capacities/2025-01-01").status() == 403
    expect eve.delete("/lines/{line}/capacities/2025-01-01").status() == 204
    expect olga.get("/lines/{line}/capacities").json_at("items")
      == `[{"first_day":"2026-01-01","tonnes_per_day":1200}]`
  })
}
