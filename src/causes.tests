import json
import server/scenarios { Reply, TestClient, becomes_true, kill, set_disk_fault, start, wait }
import ./scene { Upload, close_as, place_and_day, with_city, withdraw_visit }

with scenarios

fn latest_at_oak(client: TestClient) -> Reply { client.get("/intersections/oak/findings?limit=1") }

fn cause_at_oak(client: TestClient) -> Text { latest_at_oak(client).text_at("items.0.cause") }

test "a repair that was undone is a return to older settings, whatever the clock says" {
  with_city((_, tom) => {
    repair = Upload("oak 1 10aaaa/11bbbb", "asc3").record(tom)

    // The intersection's own past comes first.
    _ = Upload("elm 2 15aaaa/15aaaa", "asc3").record(tom)
    _ = Upload("oak 3 20aaaa/21bbbb", "asc3").record(tom)

    finding = latest_at_oak(tom)
    expect finding.text_at("items.0.cause") == "older_settings"
    expect finding.text_at("items.0.matches.visit") == repair
    expect finding.text_at("items.0.matches.side") == "before"
  })
}

test "a late upload from elsewhere shows whose file it was, if it happened earlier" {
  with_city((_, tom) => {
    _ = Upload("oak 1 10aaaa/11aaaa", "asc3").record(tom)
    _ = Upload("oak 10 20eeee/21eeee", "asc3").record(tom)
    expect cause_at_oak(tom) == "unknown_change"
    expect latest_at_oak(tom).json_at("items.0.matches") == "null"

    _ = Upload("ash 11 30eeee/31eeee", "asc3").record(tom)
    _ = Upload { intersection: "ash", model: "m60", before: [0, 0, 'e', 'e', 'e', 'e'] }.record(tom)
    expect cause_at_oak(tom) == "unknown_change"

    _ = Upload("elm 4 40eeee/41eeee", "asc3").record(tom)
    source = Upload("elm 5 50eeee/51eeee", "asc3").record(tom)
    finding = latest_at_oak(tom)
    expect finding.text_at("items.0.cause") == "other_intersection"
    expect finding.text_at("items.0.matches.visit") == source
    expect finding.text_at("items.0.matches.side") == "after"
  })
}

test "a newly ignored counter changes a past finding's cause, even across a crash" {
  with_city((eve, tom) => {
    _ = Upload("oak 1 10aaa1/11bbb2", "asc3").record(tom)
    _ = Upload("oak 2 20aaa3/21bbb4", "asc3").record(tom)
    expect cause_at_oak(tom) == "unknown_change"

    _ = eve.put("/models/asc3", `{"ignored":[{"start":0,"end":2},{"start":5,"end":6}]}`)
    kill()
    start([])
    expect latest_at_oak(tom).json_at("items.0.ranges") == `[{"start":2,"end":5}]`
    expect becomes_true(10s, () => cause_at_oak(tom) != "pending")
    expect cause_at_oak(tom) == "older_settings"
  })
}

test "if two other intersections had the settings at one time, upload order doesn't pick one" {
  with_city((_, tom) => {
    (first, second) = each(("ash", "elm"), ("elm", "ash"))
    _ = Upload("{first} 2 10aaaa/11eeee", "asc3").record(tom)
    _ = Upload("{second} 2 20aaaa/21eeee", "asc3").record(tom)
    _ = Upload("oak 1 30aaaa/31aaaa", "asc3").record(tom)
    _ = Upload("oak 3 40eeee/41eeee", "asc3").record(tom)
    expect latest_at_oak(tom).text_at("items.0.matches.intersection") == "elm"
  })
}

// Once this refresh has ended, the cause at oak is `older_settings`.
fn start_long_refresh(engineer: TestClient) {
  _ = Upload("oak 1 10aaa1/11bbb2", "asc3").record(engineer)
  _ = Upload("oak 2 20aaa3/21bbb4", "asc3").record(engineer)

  // These make the refresh take several steps.
  for year in 1800..2020 {
    happened_at = "{year}-01-01T12:00:00Z"
    _ = Upload { intersection: "elm", happened_at }.record(engineer)
  }

  _ = engineer.put("/models/asc3", `{"ignored":[{"start":0,"end":2},{"start":5,"end":6}]}`)
}

test "a refresh that a full disk holds up ends once there's room" {
  with_city((eve, tom) => {
    start_long_refresh(eve)
    set_disk_fault(:full)
    wait(5m)
    expect cause_at_oak(tom) == "pending"

    set_disk_fault(:ok)
    expect becomes_true(2m, () => cause_at_oak(tom) == "older_settings")
  })
}

test "a refresh doesn't wait for a clock that has stepped back, even after a restart" {
  with_city((eve, tom) => {
    start_long_refresh(eve)
    scenarios.move_clock(-1h)
    if each(false, true) {
      kill()
      start([])
    }

    expect becomes_true(2s, () => cause_at_oak(tom) == "older_settings")
  })
}

test "however far the clock steps, and whichever way, a refresh ends as soon" {
  set_time_limit(120s)
  with_city((eve, _) => {
    start_long_refresh(eve)
    scenarios.move_clock(each(1m, 24h * 3_650) * each(-1, 1))
    if each(false, true) {
      kill()
      scenarios.move_clock(each(0s, -24h))
      start([])
    }

    tom = scene.log_in("tom")
    expect becomes_true(2s, () => cause_at_oak(tom) == "older_settings")
  })
}

// Uploads these visits in the order given, and in another run of the test, backwards.
fn record_all(client: TestClient, visits: [Str]) {
  in_order = if each(false, true) { visits.reversed() } else { copy visits }
  for visit in in_order { _ = Upload(visit).record(client) }
}

// Returns a line for each of the city's findings, such as "oak 3: older_settings, oak 2 before".
fn causes_in_city(client: TestClient) -> List<Text> {
  page = json.parse(client.get("/findings").body)
  page.at("items").items().map(finding => {
    line = "{place_and_day(finding.at("found"))}: {finding.at("cause").text()}"
    if finding.at("matches").json() == "null" { return line }

    "{line}, {place_and_day(finding.at("matches"))} {finding.at("matches").at("side").text()}"
  })
}

test "another intersection's file is still theirs when it's loaded here a second time" {
  with_city((_, tom) => {
    record_all(tom, ["elm 1 E/E", "oak 2 A/A", "oak 3 E/A", "oak 4 E/A"])
    expect causes_in_city(tom)
      == ["oak 4: other_intersection, elm 1 after", "oak 3: other_intersection, elm 1 after"]
  })
}

test "one reset to the factory file doesn't explain the next, here or elsewhere" {
  with_city((_, tom) => {
    record_all(tom, ["oak 1 A/A", "oak 2 F/A", "oak 3 F/A", "elm 1 E/E", "elm 4 F/E"])
    expect causes_in_city(tom)
      == ["elm 4: unknown_change", "oak 3: unknown_change", "oak 2: unknown_change"]

    findings = tom.get("/findings")
    for i in 0..3 {
      expect findings.json_at("items.{i}.ranges") == `[{"start":0,"end":1}]`
    }
  })
}

test "a repair that's undone twice goes back both times to the file that raised no finding" {
  with_city((_, tom) => {
    record_all(tom, ["oak 1 A/A", "oak 2 A/B", "oak 3 A/B", "oak 4 A/B"])
    expect causes_in_city(tom)
      == ["oak 4: older_settings, oak 2 before", "oak 3: older_settings, oak 2 before"]
  })
}

test "the file that a visit left counts, even if that visit has a finding" {
  with_city((_, tom) => {
    record_all(tom, ["oak 1 A/A", "oak 2 X/X", "oak 3 Y/A", "oak 4 X/A"])
    expect causes_in_city(tom)
      == ["oak 4: older_settings, oak 2 after", "oak 3: unknown_change", "oak 2: unknown_change"]
  })
}

test "a late upload or a withdrawal changes whether a file can explain a finding" {
  with_city((eve, tom) => {
    record_all(tom, ["oak 2 X/A", "oak 3 X/A"])
    expect causes_in_city(tom) == ["oak 3: older_settings, oak 2 before"]

    late = Upload("oak 1 A/A").record(tom)
    expect causes_in_city(tom) == ["oak 3: unknown_change", "oak 2: unknown_change"]

    withdraw_visit(eve, late)
    expect causes_in_city(tom) == ["oak 3: older_settings, oak 2 before"]
  })
}

test "a file explains again once new regions clear its finding, whichever model was left" {
  with_city((eve, tom) => {
    _ = Upload("oak 1 1X/1X", each("m60", "asc3")).record(tom)
    record_all(tom, ["oak 2 2X/2A", "oak 3 2X/2A"])
    expect causes_in_city(tom) == ["oak 3: unknown_change", "oak 2: unknown_change"]

    _ = eve.put("/models/m60", `{"ignored":[{"start":0,"end":1}]}`)
    expect becomes_true(10s, () => cause_at_oak(tom) != "pending")
    expect causes_in_city(tom) == ["oak 3: older_settings, oak 2 before"]
  })
}

fn statuses_in_city(client: TestClient) -> List<Text> {
  page = json.parse(client.get("/findings").body)
  page.at("items").items().map(finding => finding.at("status").text())
}

test "a file explains later findings while its own is closed as intended, but doesn't close them" {
  with_city((eve, tom) => {
    retimed = Upload("oak 2 B/C").record(tom)
    record_all(tom, ["oak 1 A/A", "oak 3 B/C", "elm 1 E/E", "elm 4 B/E"])
    unexplained: List<Text> = [
      "elm 4: unknown_change",
      "oak 3: unknown_change",
      "oak 2: unknown_change",
    ]
    expect causes_in_city(tom) == unexplained

    close_as(eve, retimed, "unintended")
    expect causes_in_city(tom) == unexplained

    close_as(eve, retimed, "intended")
    expect causes_in_city(tom) == [
      "elm 4: other_intersection, oak 2 before",
      "oak 3: older_settings, oak 2 before",
      "oak 2: unknown_change",
    ]
    expect statuses_in_city(tom) == ["open", "open", "closed"]

    expect eve.delete("/visits/{retimed}/closure").status() == 200
    expect causes_in_city(tom) == unexplained
  })
}

test "a file stops explaining when a late upload opens its finding" {
  with_city((eve, tom) => {
    retimed = Upload("oak 3 B/C").record(tom)
    record_all(tom, ["oak 1 A/A", "oak 4 B/C"])
    close_as(eve, retimed, "intended")
    expect causes_in_city(tom) == ["oak 4: older_settings, oak 3 before", "oak 3: unknown_change"]

    _ = Upload("oak 2 A/D").record(tom)
    expect causes_in_city(tom) == ["oak 4: unknown_change", "oak 3: unknown_change"]
    expect statuses_in_city(tom) == ["open", "open"]
  })
}

test "when the model changes, the regions of the one that was found say what differs" {
  with_city((eve, tom) => {
    expect eve.put("/models/n", `{"ignored":[{"start":0,"end":1}]}`).status() == 201
    _ = Upload("oak 1 1A/1A").record(tom)
    _ = Upload("oak 2 2A/2A", "n").record(tom)
    expect causes_in_city(tom) == []

    _ = Upload("oak 3 1A/1A").record(tom)
    expect causes_in_city(tom) == ["oak 3: older_settings, oak 1 after"]
    expect latest_at_oak(tom).json_at("items.0.ranges") == `[{"start":0,"end":1}]`
  })
}
