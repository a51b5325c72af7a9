// The lists of equipment and causes.
import ../main { with_server }
import ./helpers/people { add_person }
import ./helpers/plant { named }

with main

test "engineers list equipment and causes, each under a name of its own" {
  with_server(() => {
    (eve, olga) = (add_person("eve", "engineer"), add_person("olga", "operator"))
    for path in ["/equipment", "/causes"] {
      expect olga.post(path, named("Cooler")).status() == 403
      expect eve.post(path, named("Cooler")).status() == 201
      expect eve.post(path, named("cooler ")).text_at("code") == "name_taken"
      expect olga.get(path).text_at("items.0.name") == "Cooler"
    }

    expect eve.post("/equipment", `{"name":"Pipeline","kind":"gas_supply"}`).status() == 201
    listed = olga.get("/equipment")
    expect listed.text_at("items.0.kind") == "equipment"
    expect listed.text_at("items.1.kind") == "gas_supply"
  })
}
