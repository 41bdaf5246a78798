import server/scenarios { Reply, TestClient, wait }
import ./scene { Upload, hire, with_city }

with scenarios

fn approval(id: Str, side: Side) -> Text { "/visits/{id}/files/{side.name}/approval" }

fn at_oak(client: TestClient, model: Str = "asc3") -> Reply {
  client.get("/intersections/oak/replacement?model={model}")
}

test "nothing is offered until an engineer approves it" {
  with_city((eve, tom) => {
    id = Upload("oak 1 10aaaa/11bbbb", "asc3").record(tom)
    expect tom.put(approval(id, :after), "").status() == 403
    expect at_oak(tom).status() == 404 and at_oak(tom).contains("none_approved")

    approved = eve.put(approval(id, :after), "")
    expect approved.text_at("after.approval.name") == "eve"
    file = at_oak(tom)
    expect file.body == "11bbbb"
      and file.header("x-visit") == id
      and file.header("x-side") == "after"
    expect file.header("x-sha256") == approved.text_at("after.sha256")
    expect file.header("cache-control").contains("no-store")
    expect tom.delete(approval(id, :after)).status() == 403
    expect eve.put(approval("nothing", :after), "").status() == 404
  })
}

test "a file is offered only for its own intersection and model" {
  with_city((eve, tom) => {
    _ = eve.put(approval(Upload("elm 5 10eeee/11eeee", "asc3").record(tom), :after), "")
    swap =
      Upload { before: "old unit", after: "new unit", extra: [("after_model", "m60")] }.record(tom)
    _ = eve.put(approval(swap, :after), "")
    expect at_oak(tom, "asc3").status() == 404 and at_oak(tom, "m60").body == "new unit"

    _ = eve.put(approval(swap, :before), "")
    expect at_oak(tom, "asc3").body == "old unit" and at_oak(tom, "m60").body == "new unit"
    expect tom.get("/intersections/oak/replacement").status() == 400
  })
}

test "the latest file goes by when its visit happened, and revoking goes back one" {
  with_city((eve, tom) => {
    newer = Upload("oak 20 20cccc/21dddd", "asc3").record(tom)
    older = Upload("oak 10 10aaaa/11bbbb", "asc3").record(tom)
    _ = Upload("oak 25 30dddd/31eeee", "asc3").record(tom)
    files = [
      (newer, Side.after, "21dddd"),
      (newer, Side.before, "20cccc"),
      (older, Side.after, "11bbbb"),
    ]
    for (id, side, _) in files { _ = eve.put(approval(id, side), "") }

    for (id, side, content) in files {
      expect at_oak(tom).body == content
      expect eve.delete(approval(id, side)).status() == 200
    }

    expect at_oak(tom).status() == 404
  })
}

test "a bad file can be revoked when the disk has run out of space" {
  with_city((eve, tom) => {
    good = Upload("oak 1 10aaaa/11good", "asc3").record(tom)
    bad = Upload("oak 2 20good/21bad", "asc3").record(tom)
    for id in [good, bad] { _ = eve.put(approval(id, :after), "") }

    scene.fill_disk(tom)
    expect eve.delete(approval(bad, :after)).status() == 200
    expect at_oak(tom).body == "11good"
  })
}

test "a file that's approved twice keeps its first author, until that's revoked" {
  with_city((eve, tom) => {
    bo = hire("bo", :engineer)
    path = approval(Upload("oak 1 A/B").record(tom), :after)
    first = eve.put(path, "")
    expect first.text_at("after.approval.name") == "eve"

    wait(1s)
    second = bo.put(path, "")
    expect second.status() == 200
    expect second.json_at("after.approval") == first.json_at("after.approval")

    expect bo.delete(path).status() == 200
    expect bo.put(path, "").text_at("after.approval.name") == "bo"
  })
}
