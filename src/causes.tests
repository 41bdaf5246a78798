import server/scenarios { Reply, TestClient, becomes_true, kill, set_disk_fault, start, wait }
import ./scene { Upload, visit_on, with_city }

with scenarios

fn latest_at_oak(client: TestClient) -> Reply { client.get("/intersections/oak/findings?limit=1") }

fn cause_at_oak(client: TestClient) -> Text { latest_at_oak(client).text_at("items.0.cause") }

test "a repair that was undone is a return to older settings, whatever the clock says" {
  with_city((_, tom) => {
    repair = visit_on(tom, 1, "oak", "10aaaa", "11bbbb")
    _ = visit_on(tom, 2, "elm", "15aaaa", "15aaaa")  // The intersection's own past comes first.
    _ = visit_on(tom, 3, "oak", "20aaaa", "21bbbb")

    finding = latest_at_oak(tom)
    expect finding.text_at("items.0.cause") == "older_settings"
    expect finding.text_at("items.0.matches.visit") == repair
    expect finding.text_at("items.0.matches.side") == "before"
  })
}

test "a late upload from elsewhere shows whose file it was, if it happened earlier" {
  with_city((_, tom) => {
    _ = visit_on(tom, 1, "oak", "10aaaa", "11aaaa")
    _ = visit_on(tom, 10, "oak", "20eeee", "21eeee")
    expect cause_at_oak(tom) == "unknown_change"
    expect latest_at_oak(tom).json_at("items.0.matches") == "null"

    _ = visit_on(tom, 11, "ash", "30eeee", "31eeee")
    _ = Upload { intersection: "ash", model: "m60", before: [0, 0, 'e', 'e', 'e', 'e'] }.record(tom)
    expect cause_at_oak(tom) == "unknown_change"

    _ = visit_on(tom, 4, "elm", "40eeee", "41eeee")
    source = visit_on(tom, 5, "elm", "50eeee", "51eeee")
    finding = latest_at_oak(tom)
    expect finding.text_at("items.0.cause") == "other_intersection"
    expect finding.text_at("items.0.matches.visit") == source
    expect finding.text_at("items.0.matches.side") == "after"
  })
}

test "a newly ignored counter changes a past finding's cause, even across a crash" {
  with_city((eve, tom) => {
    _ = visit_on(tom, 1, "oak", "10aaa1", "11bbb2")
    _ = visit_on(tom, 2, "oak", "20aaa3", "21bbb4")
    expect cause_at_oak(tom) == "unknown_change"

    _ = eve.put("/models/asc3", `{"ignored":[{"start":0,"end":2},{"start":5,"end":6}]}`)
    kill()
    start([])
    expect latest_at_oak(tom).json_at("items.0.ranges") == `[{"start":2,"end":5}]`
    expect becomes_true(10s, () => cause_at_oak(tom) != "pending")
    expect cause_at_oak(tom) == "older_settings"
  })
}

test "if two other intersections had the settings at one time, upload order doesn't pick one" {
  with_city((_, tom) => {
    (first, second) = each(("ash", "elm"), ("elm", "ash"))
    _ = visit_on(tom, 2, first, "10aaaa", "11eeee")
    _ = visit_on(tom, 2, second, "20aaaa", "21eeee")
    _ = visit_on(tom, 1, "oak", "30aaaa", "31aaaa")
    _ = visit_on(tom, 3, "oak", "40eeee", "41eeee")
    expect latest_at_oak(tom).text_at("items.0.matches.intersection") == "elm"
  })
}

test "a refresh that a full disk holds up ends once there's room" {
  with_city((eve, tom) => {
    _ = visit_on(tom, 1, "oak", "10aaa1", "11bbb2")
    _ = visit_on(tom, 2, "oak", "20aaa3", "21bbb4")

    // These make the refresh take several steps.
    for year in 1800..2020 {
      happened_at = "{year}-01-01T12:00:00Z"
      _ = Upload { intersection: "elm", happened_at }.record(tom)
    }

    _ = eve.put("/models/asc3", `{"ignored":[{"start":0,"end":2},{"start":5,"end":6}]}`)
    set_disk_fault(:full)
    wait(5m)
    expect cause_at_oak(tom) == "pending"

    set_disk_fault(:ok)
    expect becomes_true(2m, () => cause_at_oak(tom) == "older_settings")
  })
}
