import server/scenarios { kill, start }
import ./scene { Upload, with_city, withdraw_visit }

test "a key is the same just when the two visits and the ranges are" with scenarios {
  with_city((eve, tom) => {
    for visit in ["oak 1 AAA/AAA", "oak 3 BBA/BBA"] { _ = Upload(visit).record(tom) }
    first = tom.get("/findings")
    key = first.text_at("items.0.key")

    // These regions leave the ranges as they were.
    _ = eve.put("/models/m60", `{"ignored":[{"start":2,"end":3}]}`)
    kill()
    start([])
    expect tom.get("/findings").text_at("items.0.key") == key

    match each("ranges", "left", "found") {
      "ranges" => {
        _ = eve.put("/models/m60", `{"ignored":[{"start":1,"end":3}]}`)
      }
      "left" => { _ = Upload("oak 2 AAA/AAA").record(tom) }
      else => {
        withdraw_visit(eve, first.text_at("items.0.found.visit"))
        _ = Upload("oak 3 BBA/BBA").restoring().record(eve)
      }
    }

    expect tom.get("/findings").text_at("items.0.key") != key
  })
}

expect key_of("ab", "c", []) != key_of("a", "bc", [])
