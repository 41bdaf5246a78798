import json
import server/scenarios { TestClient, power_loss, start }
import ./scene {
  Upload, close_as, hire, is_conflict, key_at, send_closing, with_city, withdraw_visit,
}

with scenarios

// Gives the scene the id of oak 2, which has a finding.
fn with_finding(steps: fn(TestClient, TestClient, Str)) {
  with_city((eve, tom) => {
    _ = Upload("oak 1 A/A").record(tom)
    steps(eve, tom, Upload("oak 2 B/B").record(tom))
  })
}

// Returns the verdict of each of the visit's entries, or its action if it has none.
fn entries_of(client: TestClient, id: Str) -> List<Text> {
  items = json.parse(client.get("/visits/{id}/closures").body)
  items.at("items").items().map(item => item.at("verdict").opt_text() else item.at("action").text())
}

test "an engineer's closing outlasts a power failure, and sending it again adds nothing" {
  with_finding((eve, tom, id) => {
    was = tom.get("/findings")
    expect was.text_at("items.0.status") == "open" and was.json_at("items.0.closure") == "null"
    key = key_at(tom, id)
    expect send_closing(tom, id, key).status() == 403

    closed = send_closing(eve, id, key, "intended", "order 41")
    expect closed.status() == 200 and closed.text_at("action") == "closed"
    expect closed.text_at("key") == key and closed.text_at("verdict") == "intended"
    expect closed.text_at("note") == "order 41" and closed.text_at("by.name") == "eve"

    now = tom.get("/findings")
    expect now.text_at("items.0.status") == "closed"
    expect now.json_at("items.0.closure") == closed.body
    for field in ["key", "cause", "ranges"] {
      expect now.json_at("items.0.{field}") == was.json_at("items.0.{field}")
    }

    power_loss()
    start([])
    expect tom.get("/findings").body == now.body
    for engineer in [eve, hire("bo", :engineer)] {
      again = send_closing(engineer, id, key, "intended", "order 41")
      expect again.status() == 200 and again.body == closed.body
    }

    expect tom.get("/visits/{id}/closures").json_at("items") == "[{closed.body}]"
    expect tom.get("/intersections/oak/replacement?model=m60").status() == 404

    expect send_closing(eve, id, key, "intended", "order 42").status() == 200
    expect entries_of(tom, id) == ["intended", "intended"]
  })
}

test "entries are listed latest first, even after a withdrawal, and one reopening is enough" {
  with_finding((eve, tom, id) => {
    never_closed = eve.delete("/visits/{id}/closure")
    expect never_closed.status() == 200 and never_closed.body == "null"

    for verdict in ["intended", "unintended"] { close_as(eve, id, verdict) }
    expect tom.delete("/visits/{id}/closure").status() == 403
    for _ in 0..2 {
      reopened = eve.delete("/visits/{id}/closure")
      expect reopened.status() == 200 and reopened.text_at("by.name") == "eve"
      for field in ["key", "verdict", "note"] { expect reopened.json_at(field) == "null" }
    }

    expect entries_of(tom, id) == ["reopened", "unintended", "intended"]
    expect tom.get("/findings").text_at("items.0.status") == "open"
    withdraw_visit(eve, id)
    expect entries_of(tom, id) == ["reopened", "unintended", "intended"]

    first = tom.get("/visits/{id}/closures?limit=2")
    rest = tom.get("/visits/{id}/closures?from={first.text_at("next")}")
    expect rest.int_at("items.size") == 1 and rest.text_at("items.0.verdict") == "intended"
  })
}

test "a bad closing is refused, and adds no entry" {
  with_finding((eve, tom, id) => {
    key = key_at(tom, id)
    for note in ["", " ", "\t\n\u{a0}", "é".repeat(2_000) + "a"] {
      expect send_closing(eve, id, key, "intended", note).status() == 400
    }

    for body in [
      "",
      `{"verdict":"intended","note":"a"}`,
      `{"key":"KEY","note":"a"}`,
      `{"key":"KEY","verdict":"intended"}`,
      `{"key":null,"verdict":"intended","note":"a"}`,
      `{"key":"KEY","verdict":"Intended","note":"a"}`,
      `{"key":"KEY","verdict":"intended","note":"a","by":"bo"}`,
    ] {
      expect eve.put("/visits/{id}/closure", body.replace("KEY", key)).status() == 400
    }

    expect is_conflict(send_closing(eve, id, "another"), "changed")
    expect send_closing(eve, "nothing", key).status() == 404
    expect eve.delete("/visits/nothing/closure").status() == 404
    expect tom.get("/visits/nothing/closures").status() == 404
    expect entries_of(tom, id) == []

    // JSON takes six bytes for each of these.
    longest = "\u{1}".repeat(4_000)
    expect send_closing(eve, id, key, "intended", longest).text_at("note") == longest
  })
}

test "a visit that has lost its finding can be reopened, but not closed, even by a repeat" {
  with_finding((eve, tom, id) => {
    key = key_at(tom, id)
    expect send_closing(eve, id, key).status() == 200
    match each("withdrawn", "explained", "ignored") {
      "withdrawn" => withdraw_visit(eve, id)
      "explained" =>
        _ = Upload { ..Upload("oak 1 A/B"), happened_at: "2026-03-01T13:00:00Z" }.record(tom)
      else => _ = eve.put("/models/m60", `{"ignored":[{"start":0,"end":1}]}`)
    }

    expect is_conflict(send_closing(eve, id, key), "no_finding")
    expect eve.delete("/visits/{id}/closure").status() == 200
    expect entries_of(tom, id) == ["reopened", "intended"]
  })
}

test "a finding can be reopened when the disk has run out of space" {
  with_finding((eve, tom, id) => {
    close_as(eve, id, "intended")
    scene.fill_disk(tom)
    expect eve.delete("/visits/{id}/closure").status() == 200
    expect send_closing(eve, id, key_at(tom, id)).status() == 507
    expect entries_of(tom, id) == ["reopened", "intended"]
  })
}

test "a late upload opens a closed finding, and withdrawing it closes that again" {
  with_city((eve, tom) => {
    (first, third) = (Upload("oak 1 A/A").record(tom), Upload("oak 3 B/B").record(tom))
    key = key_at(tom, third)
    close_as(eve, third, "intended")

    late = Upload("oak 2 A/A").record(tom)
    opened = tom.get("/findings")
    expect opened.text_at("items.0.status") == "open"
    expect opened.json_at("items.0.closure") == "null" and opened.text_at("items.0.key") != key
    expect is_conflict(send_closing(eve, third, key), "changed")

    withdraw_visit(eve, late)
    expect tom.get("/findings").text_at("items.0.status") == "closed"
    expect key_at(tom, third) == key and entries_of(tom, third) == ["intended"]
    for id in [first, late] { expect is_conflict(send_closing(eve, id, key), "no_finding") }
  })
}

fn ignore_only(engineer: TestClient, start: Int, end: Int) {
  body = "\{\"ignored\":[\{\"start\":{start},\"end\":{end}}]}"
  expect engineer.put("/models/m60", body).status() == 200
}

// Returns each finding's status and its first range, as in "open 0..2".
fn statuses(client: TestClient) -> List<Text> {
  page = json.parse(client.get("/findings").body)
  page.at("items").items().map(finding => {
    range = finding.at("ranges").item(0)
    "{finding.at("status").text()} {range.at("start").int()}..{range.at("end").int()}"
  })
}

test "a closing holds while more bytes are ignored, but not while another is uncovered" {
  with_city((eve, tom) => {
    ignore_only(eve, 0, 1)
    _ = Upload("oak 1 AAA/AAA").record(tom)
    id = Upload("oak 2 BBB/BBB").record(tom)
    close_as(eve, id, "intended")
    expect statuses(tom) == ["closed 1..3"]

    ignore_only(eve, 0, 2)
    expect statuses(tom) == ["closed 2..3"]
    ignore_only(eve, 2, 3)
    expect statuses(tom) == ["open 0..2"]
    ignore_only(eve, 0, 3)
    expect statuses(tom) == []
    ignore_only(eve, 0, 1)
    expect statuses(tom) == ["closed 1..3"] and entries_of(tom, id) == ["intended"]

    // Only the latest entry counts, even if an earlier one covered more.
    ignore_only(eve, 0, 2)
    close_as(eve, id, "intended")
    ignore_only(eve, 0, 1)
    expect statuses(tom) == ["open 1..3"]
  })
}

test "a closing that repeats an idempotency key gets its first reply, even after a reopening" {
  with_finding((eve, tom, id) => {
    key = key_at(tom, id)
    with_header = eve.with_header("idempotency-key", "work-order-2027-0041")
    first = send_closing(with_header, id, key)
    expect first.status() == 200 and eve.delete("/visits/{id}/closure").status() == 200

    again = send_closing(with_header, id, key)
    expect again.status() == 200 and again.body == first.body
    expect tom.get("/findings").text_at("items.0.status") == "open"
    expect entries_of(tom, id) == ["reopened", "intended"]

    expect send_closing(eve, id, key).status() == 200
    expect tom.get("/findings").text_at("items.0.status") == "closed"
    expect entries_of(tom, id) == ["intended", "reopened", "intended"]
  })
}
