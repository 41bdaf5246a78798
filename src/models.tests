import server/scenarios
import ./scene { hire, with_server }

with scenarios

test "an engineer defines a model's ignored regions, and a technician only reads them" {
  with_server(() => {
    (eve, tom) = (hire("eve", :engineer), hire("tom", :technician))
    clock = `[{"start":0,"end":4,"label":"clock"}]`
    expect eve.put("/models/asc3", `{"ignored":[]}`).status() == 201
    expect eve.put("/models/asc3", "\{\"ignored\":{clock}}").status() == 200
    expect tom.put("/models/asc3", `{"ignored":[]}`).status() == 403
    expect tom.get("/models").json_at("items.0.ignored") == clock
  })
}

test "a region that's empty, backward or negative is refused" {
  with_server(() => {
    eve = hire("eve", :engineer)
    for region in [`{"start":4,"end":4}`, `{"start":4,"end":2}`, `{"start":-1,"end":2}`] {
      expect eve.put("/models/asc3", "\{\"ignored\":[{region}]}").status() == 400
    }

    expect eve.get("/models").int_at("items.size") == 0
  })
}
