// How an upload that says `now` is dated. resends.tests has what happens if it's sent again.
import time
import server/scenarios { move_clock, power_loss, start, wait }
import ./scene {
  Upload, is_conflict, is_in_doubt, is_repeat_of, record_and_wait, send_form, time_of, with_city,
}

with scenarios

test "only the very word `now` counts, and the rest of its upload is still checked" {
  with_city((_, tom) => {
    now = Upload("oak now A/B")
    for happened_at in ["NOW", "Now", "now ", " now", "now\n", "today", ""] {
      reply = Upload { ..now, happened_at }.send(tom)
      expect reply.status() == 400 and reply.text_at("message").contains("the word now")
    }

    undated = send_form(tom, "oak", [
      :field("model", "m60"),
      :file("before", "before.bin", "", "A"),
      :file("after", "after.bin", "", "B"),
    ])

    expect undated.status() == 400 and undated.text_at("field") == "happened_at"
    expect Upload { ..now, model: "unheard-of" }.send(tom).status() == 400
    expect Upload("nowhere now A/B").send(tom).status() == 404
    expect tom.get("/intersections/oak/visits").int_at("items.size") == 0
  })
}

test "a visit that says `now` is dated by the server's clock, and keeps that time" {
  with_city((eve, tom) => {
    sent_at = Clock.now()
    reply = Upload("oak now A/B").send(each(tom, eve))
    expect reply.status() == 201
    shown = reply.text_at("happened_at")
    expect shown == reply.text_at("uploaded.at")
    expect time.parse(shown) is some(at) and sent_at.ms() <= at.ms() <= Clock.now().ms()

    wait(1m)
    power_loss()
    start([])
    expect tom.get("/visits/{reply.text_at("id")}").text_at("happened_at") == shown
    expect tom.get("/intersections/oak/visits").text_at("items.0.happened_at") == shown
  })
}

test "visits that say `now` are compared, matched and filtered by their times" {
  with_city((_, tom) => {
    first = Upload("oak 1 A/B").record(tom)
    second = record_and_wait(tom, "oak now B/C")
    third = record_and_wait(tom, "oak now A/D")
    at_oak = tom.get("/findings")
    expect at_oak.int_at("items.size") == 1 and at_oak.text_at("items.0.cause") == "older_settings"
    expect at_oak.text_at("items.0.left.visit") == second
    expect at_oak.text_at("items.0.found.visit") == third
    expect at_oak.json_at("items.0.ranges") == `[{"start":0,"end":1}]`
    expect at_oak.text_at("items.0.matches.visit") == first
    expect at_oak.text_at("items.0.matches.side") == "before"

    _ = Upload("elm 1 E/E").record(tom)
    last = record_and_wait(tom, "elm now D/E")
    since = tom.get("/findings?since={time_of(tom, last)}")
    expect since.int_at("items.size") == 1 and since.text_at("items.0.found.visit") == last
    expect since.text_at("items.0.cause") == "other_intersection"
    expect since.text_at("items.0.matches.visit") == third
    expect since.text_at("items.0.matches.side") == "after"
    expect tom.get("/findings?until={time_of(tom, last)}").body == at_oak.body
  })
}

test "a visit that says `now` stays the latest when an earlier one is uploaded late" {
  with_city((eve, tom) => {
    for id in [record_and_wait(tom, "oak now B/C"), Upload("oak 1 A/B").record(tom)] {
      expect eve.put("/visits/{id}/files/after/approval", "").status() == 200
    }

    expect tom.get("/findings").int_at("items.size") == 0
    expect tom.get("/intersections/oak/replacement?model=m60").body == "C"
  })
}

test "a visit that says `now` comes before one that was dated ahead" {
  with_city((_, tom) => {
    happened_at = time.format(Clock.now() + 4m)
    ahead = Upload { ..Upload("oak now C/D"), happened_at }.record(tom)
    id = record_and_wait(tom, "oak now A/B")
    expect tom.get("/intersections/oak/visits").text_at("items.0.id") == ahead
    findings = tom.get("/findings")
    expect findings.int_at("items.size") == 1
    expect findings.text_at("items.0.left.visit") == id
    expect findings.text_at("items.0.found.visit") == ahead
  })
}

test "a `now` is refused while the clock is behind a visit there, so no older file is offered" {
  with_city((eve, tom) => {
    first = record_and_wait(tom, "oak now A/B")
    move_clock(-1h)
    expect is_conflict(Upload("oak now B/C").send(tom), "clock_behind")

    power_loss()
    start([])
    expect is_conflict(Upload("oak now B/C").send(tom), "clock_behind")
    expect is_repeat_of(Upload("oak now A/B").send(tom), first)
    expect is_in_doubt(Upload("oak now A/B").send(eve), time_of(tom, first))
    _ = record_and_wait(tom, "elm now A/B")

    wait(1h)
    for id in [record_and_wait(tom, "oak now B/C"), first] {
      expect eve.put("/visits/{id}/files/after/approval", "").status() == 200
    }

    expect tom.get("/findings").int_at("items.size") == 0
    expect tom.get("/intersections/oak/replacement?model=m60").body == "C"
  })
}
