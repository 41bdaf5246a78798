import tasks
import time
import server/scenarios { Reply, TestClient, move_clock, power_loss, start, wait }
import ./scene { Upload, add_member, is_conflict, log_in, with_city, withdraw_visit }

with scenarios

test "both files come back byte for byte after a power failure, and only to an engineer" {
  with_city((eve, tom) => {
    every_byte = List.filled_by(256, i => u8(i))
    reversed = every_byte.reversed()
    id = Upload { before: every_byte, after: reversed }.record(tom)

    power_loss()
    start([])
    expect eve.get("/visits/{id}/files/before").bytes() == every_byte
    expect eve.get("/visits/{id}/files/after").bytes() == reversed
    expect tom.get("/visits/{id}/files/after").status() == 403
    expect eve.get("/visits/{id}/files/during").status() == 404
    expect eve.get("/visits/nothing/files/after").status() == 404
  })
}

test "a visit shows who uploaded it, and each file's model and hash" {
  with_city((_, tom) => {
    id = Upload { after: "abc", extra: [("after_model", "m60"), ("note", "new unit")] }.record(tom)
    visit = tom.get("/visits/{id}")
    expect visit.text_at("uploaded.name") == "tom" and visit.text_at("note") == "new unit"
    expect visit.text_at("before.model") == "asc3" and visit.text_at("after.model") == "m60"
    expect visit.int_at("after.size") == 3
    expect visit.text_at("after.sha256")
      == "ba7816bf8f01cfea414140de5dae2223b00361a396177a9cb410ff61f20015ad"
  })
}

test "visits are listed by when they happened, whatever their time zones" {
  with_city((_, tom) => {
    second = Upload { happened_at: "2026-03-01T08:00:00.000001-05:00" }.record(tom)
    third = Upload { happened_at: "2026-03-01T13:00:00.000002Z" }.record(tom)
    first = Upload { happened_at: "1969-12-31T12:00:00Z" }.record(tom)
    _ = Upload { intersection: "elm" }.record(tom)

    listed = tom.get("/intersections/oak/visits")
    expect listed.int_at("items.size") == 3
    for i, id in [third, second, first] { expect listed.text_at("items.{i}.id") == id }
  })
}

test "an upload that's sent again is the same visit, and another at that time is refused" {
  with_city((_, tom) => {
    id = Upload {}.record(tom)
    again = Upload {}.send(tom)
    expect again.status() == 200 and again.text_at("id") == id

    for other in [Upload { before: "x" }, Upload { after: "x" }, Upload { model: "m60" }] {
      expect other.send(tom).status() == 409
    }

    expect tom.get("/intersections/oak/visits").int_at("items.size") == 1
  })
}

test "a bad upload is refused, and saves nothing" {
  with_city((_, tom) => {
    long_note = "a".repeat(4001)
    for bad in [
      Upload { happened_at: "2027-03-01T09:10:00Z" },
      Upload { happened_at: "2026-03-01T08:00:00" },
      Upload { model: "unheard-of" },
      Upload { extra: [("after_model", "unheard-of")] },
      Upload { extra: [("aftermodel", "m60")] },
      Upload { extra: [("note", long_note)] },
      Upload { before: "" },
      Upload { after: "" },
    ] {
      expect bad.send(tom).status() == 400
    }

    expect Upload { intersection: "nowhere" }.send(tom).status() == 404
    expect tom.get("/intersections/nowhere/visits").status() == 404
    expect tom.get("/intersections/oak/visits").int_at("items.size") == 0
    expect Upload { happened_at: "2027-03-01T09:04:00Z" }.send(tom).status() == 201
  })
}

test "a withdrawn visit is still listed, but isn't compared, blamed or offered" {
  with_city((eve, tom) => {
    _ = Upload("oak 1 10aaaa/11aaaa", "asc3").record(tom)
    mistake = Upload("oak 2 20eeee/21eeee", "asc3").record(tom)
    _ = Upload("oak 3 30aaaa/31aaaa", "asc3").record(tom)
    _ = Upload("oak 4 40eeee/41aaaa", "asc3").record(tom)
    _ = eve.put("/visits/{mistake}/files/after/approval", "")
    expect tom.get("/findings").int_at("items.size") == 3

    expect tom.post("/visits/{mistake}/withdrawal", "").status() == 403
    expect eve.post("/visits/{mistake}/withdrawal", "").status() == 200
    findings = tom.get("/findings")
    expect findings.int_at("items.size") == 1
      and findings.text_at("items.0.cause") == "unknown_change"
    expect tom.get("/intersections/oak/replacement?model=asc3").status() == 404
    expect eve.put("/visits/{mistake}/files/before/approval", "").status() == 409
    expect tom.get("/intersections/oak/visits").text_at("items.2.withdrawn.name") == "eve"

    // Its time is free for the right upload.
    expect Upload("oak 2 20aaaa/21aaaa", "asc3").record(tom) != mistake
  })
}

test "an upload over a slow link is waited for" {
  with_city((_, tom) => {
    expect Upload {}.send(tom.with_slow_body(3m).with_timeout(5m)).status() == 201
  })
}

test "a new controller's model that's sent as a file isn't taken for the old one" {
  with_city((_, tom) => {
    reply = Upload { extra_files: [("after_model", "m60")] }.send(tom)
    expect reply.status() == 400
    expect reply.text_at("field") == "after_model"
  })
}

// Each part's name and value, and what a visit's JSON has once that value is saved.
const sample_parts: List<(Text, Text, Text)> = [
  ("happened_at", "2026-03-01T12:00:00.000Z", `"happened_at":"2026-03-01T12:00:00.000Z"`),
  ("model", "asc3", `"before":{"model":"asc3"`),
  ("after_model", "m60", `"after":{"model":"m60"`),
  ("note", "new unit", `"note":"new unit"`),
  ("before", "found", `"size":5,`),
  ("after", "left", `"size":4,`),
]

type Sending = as_text | as_file

fn Sending.part(self, name: Str, value: Str) -> multipart.Part {
  match self {
    :as_text => :field(name, value)
    :as_file => :file(name, "sent.bin", "", value)
  }
}

fn usual_way(name: Str) -> Sending {
  if name is "before" | "after" { :as_file } else { :as_text }
}

// Sends the sample with `odd` added, and without the part named `left_out`.
fn send_sample(client: TestClient, left_out: Str, odd: multipart.Part) -> Reply {
  var parts: List<multipart.Part> = [odd]
  for (name, value, _) in sample_parts {
    if name != left_out { parts.push(usual_way(name).part(name, value)) }
  }

  scene.send_form(client, "oak", parts)
}

test "however a part is named or sent, it's saved or the upload is refused" {
  with_city((_, tom) => {
    for way in Sending.all {
      for (name, value, saved) in sample_parts {
        reply = send_sample(tom, name, way.part(name, value))
        if way == usual_way(name) {
          expect reply.body.contains(saved)
        } else {
          expect reply.status() == 400
        }

        // A visit has no room for a second value, or for one under another name.
        misspelled = "{name}s"
        expect send_sample(tom, "", way.part(name, "other")).status() == 400
        expect send_sample(tom, "", way.part(misspelled, value)).status() == 400
      }
    }
  })
}

test "an upload is known by what it says, even if it has an idempotency key" {
  with_city((_, tom) => {
    client = tom.with_header("idempotency-key", "work-order-2027-0042")
    id = Upload {}.record(client)
    again = Upload {}.send(client)
    expect again.status() == 200 and again.text_at("id") == id

    expect Upload { intersection: "elm" }.record(client) != id
  })
}

test "a resend doesn't undo a withdrawal, but an engineer's or an admin's `restore=yes` does" {
  with_city((eve, tom) => {
    for visit in ["oak 1 A/A", "oak 3 A/A"] { _ = Upload(visit).record(tom) }
    misfiled = Upload("oak 2 E/E")
    id = misfiled.record(tom)
    expect eve.put("/visits/{id}/files/after/approval", "").status() == 200
    withdraw_visit(eve, id)
    expect is_conflict(misfiled.send(tom), "withdrawn")

    power_loss()
    start([])
    expect is_conflict(misfiled.send(tom), "withdrawn")
    expect tom.get("/intersections/oak/visits").int_at("items.size") == 3
    expect tom.get("/intersections/oak/findings").int_at("items.size") == 0

    new_id = misfiled.restoring().record(log_in(each("eve", "root")))
    expect new_id != id and not tom.get("/visits/{new_id}").contains("approval")
    expect tom.get("/intersections/oak/findings").int_at("items.size") == 2
    for again in [misfiled.send(tom), misfiled.send(eve), misfiled.restoring().send(eve)] {
      expect is_repeat_of(again, new_id)
    }
  })
}

test "a withdrawn visit whose time has been taken is refused for that, whoever sends it" {
  with_city((eve, tom) => {
    (misfiled, right) = (Upload("oak 2 E/E"), Upload("oak 2 A/A"))
    withdraw_visit(eve, misfiled.record(tom))
    id = right.record(tom)
    for client in [tom, eve] { expect is_conflict(misfiled.send(client), "same_time") }

    // Each of the visits that were withdrawn from one time stays so.
    withdraw_visit(eve, id)
    for visit in [misfiled, right] { expect is_conflict(visit.send(tom), "withdrawn") }
  })
}

test "an upload that differs from a withdrawn visit in any fact is a new visit" {
  with_city((eve, tom) => {
    withdraw_visit(eve, Upload {}.record(eve))
    for other in [
      Upload { intersection: "elm" },
      Upload { happened_at: "2026-03-01T12:00:00.000001Z" },
      Upload { extra: [("note", "second try")] },
      Upload { model: "m60", extra: [("after_model", "asc3")] },
      Upload { extra: [("after_model", "m60")] },
      Upload { before: "11abcd" },
      Upload { after: "11abcd" },
    ] {
      withdraw_visit(eve, other.record(tom))
    }

    // Who sends it and how it's spelled aren't facts.
    same = Upload { happened_at: "2026-03-01T07:00:00-05:00", extra: [("after_model", "asc3")] }
    expect is_conflict(same.send(tom), "withdrawn")
  })
}

test "an engineer who's demoted during an upload doesn't bring back a withdrawn visit" {
  with_city((eve, tom) => {
    withdraw_visit(eve, Upload {}.record(tom))
    access = "/members/{add_member("bo", :engineer)}/access"
    (root, bo) = (log_in("root"), log_in("bo"))
    statuses = tasks.all(
      () => Upload {}.restoring().send(bo.with_slow_body(10s)).status(),
      () => {
        wait(5s)
        root.put(access, `{"role":"technician","disabled":false}`).status()
      },
    )

    // The library turns away an upload whose caller has changed since it began.
    expect statuses == (401, 200)
    expect is_conflict(Upload {}.send(bo), "withdrawn")
    expect tom.get("/intersections/oak/visits").int_at("items.size") == 1
  })
}

test "a visit that says `now` is dated by the server's clock, and keeps that time" {
  with_city((eve, tom) => {
    sent_at = Clock.now()
    reply = Upload("oak now A/B").send(each(tom, eve))
    expect reply.status() == 201
    shown = reply.text_at("happened_at")
    expect shown == reply.text_at("uploaded.at")
    expect time.parse(shown) is some(at) and sent_at.ms() <= at.ms() <= Clock.now().ms()

    wait(1m)
    power_loss()
    start([])
    expect tom.get("/visits/{reply.text_at("id")}").text_at("happened_at") == shown
    expect tom.get("/intersections/oak/visits").text_at("items.0.happened_at") == shown
  })
}

// Lets a second pass afterward, so that the next `now` gets a later time.
fn record_and_wait(client: TestClient, visit: Str) -> Text {
  id = Upload(visit).record(client)
  wait(1s)
  id
}

fn time_of(client: TestClient, id: Str) -> Text {
  client.get("/visits/{id}").text_at("happened_at")
}

test "visits that say `now` are compared, matched and filtered by their times" {
  with_city((_, tom) => {
    first = Upload("oak 1 A/B").record(tom)
    second = record_and_wait(tom, "oak now B/C")
    third = record_and_wait(tom, "oak now A/D")
    at_oak = tom.get("/findings")
    expect at_oak.int_at("items.size") == 1 and at_oak.text_at("items.0.cause") == "older_settings"
    expect at_oak.text_at("items.0.left.visit") == second
    expect at_oak.text_at("items.0.found.visit") == third
    expect at_oak.json_at("items.0.ranges") == `[{"start":0,"end":1}]`
    expect at_oak.text_at("items.0.matches.visit") == first
    expect at_oak.text_at("items.0.matches.side") == "before"

    _ = Upload("elm 1 E/E").record(tom)
    last = record_and_wait(tom, "elm now D/E")
    since = tom.get("/findings?since={time_of(tom, last)}")
    expect since.int_at("items.size") == 1 and since.text_at("items.0.found.visit") == last
    expect since.text_at("items.0.cause") == "other_intersection"
    expect since.text_at("items.0.matches.visit") == third
    expect since.text_at("items.0.matches.side") == "after"
    expect tom.get("/findings?until={time_of(tom, last)}").body == at_oak.body
  })
}

test "a visit that says `now` stays the latest when an earlier one is uploaded late" {
  with_city((eve, tom) => {
    for id in [record_and_wait(tom, "oak now B/C"), Upload("oak 1 A/B").record(tom)] {
      expect eve.put("/visits/{id}/files/after/approval", "").status() == 200
    }

    expect tom.get("/findings").int_at("items.size") == 0
    expect tom.get("/intersections/oak/replacement?model=m60").body == "C"
  })
}

test "a visit that says `now` comes before one that was dated ahead" {
  with_city((_, tom) => {
    happened_at = time.format(Clock.now() + 4m)
    ahead = Upload { ..Upload("oak now C/D"), happened_at }.record(tom)
    id = record_and_wait(tom, "oak now A/B")
    expect tom.get("/intersections/oak/visits").text_at("items.0.id") == ahead
    findings = tom.get("/findings")
    expect findings.int_at("items.size") == 1
    expect findings.text_at("items.0.left.visit") == id
    expect findings.text_at("items.0.found.visit") == ahead
  })
}

test "only the very word `now` counts, and the rest of its upload is still checked" {
  with_city((_, tom) => {
    now = Upload("oak now A/B")
    for happened_at in ["NOW", "Now", "now ", " now", "now\n", "today", ""] {
      reply = Upload { ..now, happened_at }.send(tom)
      expect reply.status() == 400 and reply.text_at("message").contains("the word now")
    }

    undated = scene.send_form(tom, "oak", [
      :field("model", "m60"),
      :file("before", "before.bin", "", "A"),
      :file("after", "after.bin", "", "B"),
    ])

    expect undated.status() == 400 and undated.text_at("field") == "happened_at"
    expect Upload { ..now, model: "unheard-of" }.send(tom).status() == 400
    expect Upload("nowhere now A/B").send(tom).status() == 404
    expect tom.get("/intersections/oak/visits").int_at("items.size") == 0
  })
}

fn is_repeat_of(reply: Reply, id: Str) -> Bool {
  reply.status() == 200 and reply.text_at("id") == id
}

test "a `now` that's sent again is the same visit, but only from its sender, and for an hour" {
  with_city((eve, tom) => {
    now = Upload("oak now A/B")
    first = now.send(tom)
    wait(1s)
    _ = record_and_wait(tom, "oak now B/C")
    for other in [scene.hire("bo", :technician), eve] {
      expect is_in_doubt(now.send(other), first.text_at("happened_at"))
    }

    power_loss()
    start([])
    later = each(0s, -1h, 59m, 1h, 24h * 400)
    move_clock(later)
    client = log_in("tom")
    again = now.send(client)
    if later < 1h {
      expect again.status() == 200 and again.body == first.body
    } else {
      expect is_in_doubt(again, first.text_at("happened_at"))
    }

    expect client.get("/intersections/oak/visits").int_at("items.size") == 2
    expect client.get("/findings").int_at("items.size") == 0
  })
}

test "a `now` that differs from an earlier one in any fact is a new visit" {
  with_city((eve, tom) => {
    now = Upload("oak now A/B")
    first = record_and_wait(tom, "oak now A/B")
    if each(false, true) { withdraw_visit(eve, first) }
    for other in [
      Upload("elm now A/B"),
      Upload("oak now X/B"),
      Upload("oak now A/X"),
      Upload("oak now B/A"),
      Upload { ..now, extra: [("note", "it went back again")] },
      Upload { ..now, model: "asc3", extra: [("after_model", "m60")] },
      Upload { ..now, extra: [("after_model", "asc3")] },
      Upload("oak 1 A/B"),
    ] {
      expect other.record(tom) != first
      wait(1s)
    }
  })
}

test "a `now` doesn't undo a withdrawal, but repeats a visit that's brought back at its time" {
  with_city((eve, tom) => {
    now = Upload("oak now A/B")
    id = record_and_wait(tom, "oak now A/B")
    typed = Upload { ..now, happened_at: time_of(tom, id) }
    expect is_repeat_of(typed.send(tom), id)

    withdraw_visit(eve, id)
    power_loss()
    start([])
    for again in [now, typed] { expect is_conflict(again.send(tom), "withdrawn") }
    expect is_in_doubt(now.send(eve), typed.happened_at)

    back = typed.restoring().record(eve)
    wait(1s)
    expect is_repeat_of(now.send(tom), back)
    expect is_in_doubt(now.send(eve), typed.happened_at)
    expect tom.get("/intersections/oak/visits").int_at("items.size") == 2
  })
}

test "a `now` isn't taken for a different visit that has its withdrawn one's time" {
  with_city((eve, tom) => {
    id = record_and_wait(tom, "oak now A/B")
    withdraw_visit(eve, id)
    _ = Upload { ..Upload("oak now A/C"), happened_at: time_of(tom, id) }.record(tom)
    expect is_conflict(Upload("oak now A/B").send(tom), "withdrawn")
    expect is_in_doubt(Upload("oak now A/B").send(eve), time_of(tom, id))
  })
}

test "an engineer's own `now` stays withdrawn when they send it again" {
  with_city((eve, _) => {
    withdraw_visit(eve, record_and_wait(eve, "elm now A/B"))
    expect is_conflict(Upload("elm now A/B").send(eve), "withdrawn")
  })
}

// Says that a `now` was refused, and that its sender was told this visit's time and what to do.
fn is_in_doubt(reply: Reply, happened_at: Str) -> Bool {
  is_conflict(reply, "same_files")
    and reply.text_at("message").contains(happened_at)
    and reply.text_at("message").contains("type its time")
}

test "a second reset with the same files is refused as `now`, and saved once its time is typed" {
  with_city((_, _) => {
    var ids = List<Text>()
    for visit in ["oak now A/B", "oak now F/B", "oak now B/C"] {
      ids.push(record_and_wait(log_in("tom"), visit))
      move_clock(24h * 7)
    }

    (tom, reset) = (log_in("tom"), Upload("oak now F/B"))
    expect is_in_doubt(reset.send(tom), time_of(tom, ids[1]))
    expect tom.get("/intersections/oak/visits").int_at("items.size") == 3
    typed = Upload { ..reset, happened_at: time.format(Clock.now()) }.record(tom)

    move_clock(24h * 7)
    _ = record_and_wait(log_in("tom"), "oak now B/D")
    findings = log_in("tom").get("/findings")
    expect findings.int_at("items.size") == 2
    for i, (left, found) in [(ids[2], typed), (ids[0], ids[1])] {
      expect findings.text_at("items.{i}.left.visit") == left
      expect findings.text_at("items.{i}.found.visit") == found
      expect findings.text_at("items.{i}.cause") == "unknown_change"
    }
  })
}

test "a visit whose time was typed isn't saved again as `now`, even once it's withdrawn" {
  with_city((eve, tom) => {
    id = Upload("oak 1 A/B").record(tom)
    now = Upload("oak now A/B")
    expect is_in_doubt(now.send(tom), time_of(tom, id))
    expect tom.get("/findings").int_at("items.size") == 0

    withdraw_visit(eve, id)
    for client in [tom, eve] { expect is_in_doubt(now.send(client), time_of(tom, id)) }
    expect tom.get("/intersections/oak/visits").int_at("items.size") == 1
  })
}

test "an import that's run twice doesn't undo a withdrawal, whoever runs it" {
  with_city((eve, tom) => {
    misfiled = Upload("elm 1 A/B")
    withdraw_visit(eve, misfiled.record(eve))
    for client in [eve, log_in("root"), tom] {
      expect is_conflict(misfiled.send(client), "withdrawn")
    }

    expect tom.get("/intersections/elm/visits").int_at("items.size") == 1
  })
}

test "`restore` has to be yes, and from an engineer, whether or not its visit was withdrawn" {
  with_city((eve, tom) => {
    (misfiled, saved) = (Upload("elm 1 A/B"), Upload("elm 2 A/B"))
    withdraw_visit(eve, misfiled.record(eve))
    _ = saved.record(tom)
    for upload in [misfiled, saved, Upload("elm 3 A/B"), Upload("elm now C/D")] {
      expect upload.restoring().send(tom).status() == 403
      expect upload.restoring().restoring().send(eve).status() == 400
      for answer in ["no", "", "YES", "yes ", "true"] {
        for client in [eve, tom] {
          reply = upload.restoring(answer).send(client)
          expect reply.status() == 400 and reply.text_at("field") == "restore"
        }
      }
    }

    expect tom.get("/intersections/elm/visits").int_at("items.size") == 2
  })
}

test "`restore=yes` changes no other answer" {
  with_city((eve, _) => {
    typed = Upload("oak 1 A/B").restoring()
    id = typed.record(eve)
    withdraw_visit(eve, id)
    expect is_in_doubt(Upload("oak now A/B").restoring().send(eve), time_of(eve, id))

    _ = Upload("oak 1 A/C").record(eve)
    expect is_conflict(typed.send(eve), "same_time")

    now = Upload("elm now A/B").restoring()
    withdraw_visit(eve, now.record(eve))
    expect is_conflict(now.send(eve), "withdrawn")
  })
}

test "a `now` is refused while the clock is behind a visit there, so no older file is offered" {
  with_city((eve, tom) => {
    first = record_and_wait(tom, "oak now A/B")
    move_clock(-1h)
    expect is_conflict(Upload("oak now B/C").send(tom), "clock_behind")

    power_loss()
    start([])
    expect is_conflict(Upload("oak now B/C").send(tom), "clock_behind")
    expect is_repeat_of(Upload("oak now A/B").send(tom), first)
    expect is_in_doubt(Upload("oak now A/B").send(eve), time_of(tom, first))
    _ = record_and_wait(tom, "elm now A/B")

    wait(1h)
    for id in [record_and_wait(tom, "oak now B/C"), first] {
      expect eve.put("/visits/{id}/files/after/approval", "").status() == 200
    }

    expect tom.get("/findings").int_at("items.size") == 0
    expect tom.get("/intersections/oak/replacement?model=m60").body == "C"
  })
}

test "a visit that's withdrawn twice keeps its first author, its files and its approval" {
  with_city((eve, tom) => {
    bo = scene.hire("bo", :engineer)
    visit = "/visits/{Upload("oak 1 A/B").record(tom)}"
    approval = "{visit}/files/after/approval"
    expect bo.put(approval, "").status() == 200
    first = eve.post("{visit}/withdrawal", "")
    expect first.text_at("withdrawn.name") == "eve"

    wait(1s)
    second = bo.post("{visit}/withdrawal", "")
    expect second.status() == 200 and second.json_at("withdrawn") == first.json_at("withdrawn")
    expect tom.get(visit).text_at("after.approval.name") == "bo"
    expect eve.get("{visit}/files/after").body == "B"

    expect bo.delete(approval).status() == 200 and not tom.get(visit).contains("approval")
    expect is_conflict(bo.put(approval, ""), "withdrawn")
  })
}

test "an upload is refused for its form, role, intersection, time and model, in that order" {
  with_city((_, tom) => {
    var bad = Upload { ..Upload("nowhere 1 A/B"), model: "q", happened_at: "soon" }
    expect is_bad_request(bad.restoring().send(tom), "bad_request")

    bad.happened_at = "2099-01-01T00:00:00Z"
    expect bad.restoring().send(tom).status() == 403
    expect bad.send(tom).status() == 404

    bad.intersection = "oak"
    expect is_bad_request(bad.send(tom), "in_future")

    bad.happened_at = "2026-03-01T12:00:00Z"
    expect is_bad_request(bad.send(tom), "unknown_model")
  })
}

fn is_bad_request(reply: Reply, code: Str) -> Bool {
  reply.status() == 400 and reply.text_at("error") == code
}
