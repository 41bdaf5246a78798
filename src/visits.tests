// Uploading a visit and showing it. now.tests, resends.tests and withdrawals.tests have the rest.
import server/scenarios { Reply, TestClient, power_loss, start }
import ./scene { Upload, send_form, with_city }

with scenarios

// Each part's name and value, and what a visit's JSON has once that value is saved.
const sample_parts: List<(Text, Text, Text)> = [
  ("happened_at", "2026-03-01T12:00:00.000Z", `"happened_at":"2026-03-01T12:00:00.000Z"`),
  ("model", "asc3", `"before":{"model":"asc3"`),
  ("after_model", "m60", `"after":{"model":"m60"`),
  ("note", "new unit", `"note":"new unit"`),
  ("before", "found", `"size":5,`),
  ("after", "left", `"size":4,`),
]

type Sending = as_text | as_file

fn Sending.part(self, name: Str, value: Str) -> multipart.Part {
  match self {
    :as_text => :field(name, value)
    :as_file => :file(name, "sent.bin", "", value)
  }
}

fn usual_way(name: Str) -> Sending {
  if name is "before" | "after" { :as_file } else { :as_text }
}

// Sends the sample with `odd` added, and without the part named `left_out`.
fn send_sample(client: TestClient, left_out: Str, odd: multipart.Part) -> Reply {
  var parts: List<multipart.Part> = [odd]
  for (name, value, _) in sample_parts {
    if name != left_out { parts.push(usual_way(name).part(name, value)) }
  }

  send_form(client, "oak", parts)
}

fn is_bad_request(reply: Reply, code: Str) -> Bool {
  reply.status() == 400 and reply.text_at("error") == code
}

test "both files come back byte for byte after a power failure, and only to an engineer" {
  with_city((eve, tom) => {
    every_byte = List.filled_by(256, i => u8(i))
    reversed = every_byte.reversed()
    id = Upload { before: every_byte, after: reversed }.record(tom)

    power_loss()
    start([])
    expect eve.get("/visits/{id}/files/before").bytes() == every_byte
    expect eve.get("/visits/{id}/files/after").bytes() == reversed
    expect tom.get("/visits/{id}/files/after").status() == 403
    expect eve.get("/visits/{id}/files/during").status() == 404
    expect eve.get("/visits/nothing/files/after").status() == 404
  })
}

test "a visit shows who uploaded it, and each file's model and hash" {
  with_city((_, tom) => {
    id = Upload { after: "abc", extra: [("after_model", "m60"), ("note", "new unit")] }.record(tom)
    visit = tom.get("/visits/{id}")
    expect visit.text_at("uploaded.name") == "tom" and visit.text_at("note") == "new unit"
    expect visit.text_at("before.model") == "asc3" and visit.text_at("after.model") == "m60"
    expect visit.int_at("after.size") == 3
    expect visit.text_at("after.sha256")
      == "ba7816bf8f01cfea414140de5dae2223b00361a396177a9cb410ff61f20015ad"
  })
}

test "visits are listed by when they happened, whatever their time zones" {
  with_city((_, tom) => {
    second = Upload { happened_at: "2026-03-01T08:00:00.000001-05:00" }.record(tom)
    third = Upload { happened_at: "2026-03-01T13:00:00.000002Z" }.record(tom)
    first = Upload { happened_at: "1969-12-31T12:00:00Z" }.record(tom)
    _ = Upload { intersection: "elm" }.record(tom)

    listed = tom.get("/intersections/oak/visits")
    expect listed.int_at("items.size") == 3
    for i, id in [third, second, first] { expect listed.text_at("items.{i}.id") == id }
  })
}

test "an upload over a slow link is waited for" {
  with_city((_, tom) => {
    expect Upload {}.send(tom.with_slow_body(3m).with_timeout(5m)).status() == 201
  })
}

test "a bad upload is refused, and saves nothing" {
  with_city((_, tom) => {
    long_note = "a".repeat(4001)
    for bad in [
      Upload { happened_at: "2027-03-01T09:10:00Z" },
      Upload { happened_at: "2026-03-01T08:00:00" },
      Upload { model: "unheard-of" },
      Upload { extra: [("after_model", "unheard-of")] },
      Upload { extra: [("aftermodel", "m60")] },
      Upload { extra: [("note", long_note)] },
      Upload { before: "" },
      Upload { after: "" },
    ] {
      expect bad.send(tom).status() == 400
    }

    expect Upload { intersection: "nowhere" }.send(tom).status() == 404
    expect tom.get("/intersections/nowhere/visits").status() == 404
    expect tom.get("/intersections/oak/visits").int_at("items.size") == 0
    expect Upload { happened_at: "2027-03-01T09:04:00Z" }.send(tom).status() == 201
  })
}

test "an upload is refused for its form, role, intersection, time and model, in that order" {
  with_city((_, tom) => {
    var bad = Upload { ..Upload("nowhere 1 A/B"), model: "q", happened_at: "soon" }
    expect is_bad_request(bad.restoring().send(tom), "bad_request")

    bad.happened_at = "2099-01-01T00:00:00Z"
    expect bad.restoring().send(tom).status() == 403
    expect bad.send(tom).status() == 404

    bad.intersection = "oak"
    expect is_bad_request(bad.send(tom), "in_future")

    bad.happened_at = "2026-03-01T12:00:00Z"
    expect is_bad_request(bad.send(tom), "unknown_model")
  })
}

test "a new controller's model that's sent as a file isn't taken for the old one" {
  with_city((_, tom) => {
    reply = Upload { extra_files: [("after_model", "m60")] }.send(tom)
    expect reply.status() == 400
    expect reply.text_at("field") == "after_model"
  })
}

test "however a part is named or sent, it's saved or the upload is refused" {
  with_city((_, tom) => {
    for way in Sending.all {
      for (name, value, saved) in sample_parts {
        reply = send_sample(tom, name, way.part(name, value))
        if way == usual_way(name) {
          expect reply.body.contains(saved)
        } else {
          expect reply.status() == 400
        }

        // A visit has no room for a second value, or for one under another name.
        misspelled = "{name}s"
        expect send_sample(tom, "", way.part(name, "other")).status() == 400
        expect send_sample(tom, "", way.part(misspelled, value)).status() == 400
      }
    }
  })
}
