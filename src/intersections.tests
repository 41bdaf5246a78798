import server/scenarios { anonymous, kill, start }
import ./scene { log_in, with_server }

with scenarios

test "an intersection is registered, renamed and kept through a crash" {
  with_server(() => {
    root = log_in("root")
    expect root.put("/intersections/oak-5th", `{"name":"Oak"}`).status() == 201
    expect root.put("/intersections/oak-5th", `{"name":"Oak & 5th"}`).status() == 200

    kill()
    start([])
    listed = root.get("/intersections")
    expect listed.json_at("items") == `[{"code":"oak-5th","name":"Oak & 5th"}]`
    expect anonymous().get("/intersections").status() == 401
  })
}

test "a code has only one spelling" {
  with_server(() => {
    root = log_in("root")
    for code in ["Oak", "oak%205th", "a".repeat(65)] {
      expect root.put("/intersections/{code}", `{"name":"Oak"}`).status() == 400
    }
  })
}

test "a list comes in pages" {
  with_server(() => {
    root = log_in("root")
    for code in ["c", "a", "b"] { _ = root.put("/intersections/{code}", `{"name":"Oak"}`) }
    first = root.get("/intersections?limit=2")
    second = root.get("/intersections?limit=2&from={first.text_at("next")}")
    expect first.int_at("items.size") == 2 and second.text_at("items.0.code") == "c"
    expect second.json_at("next") == "null"
  })
}
