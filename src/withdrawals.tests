// Withdrawing a visit, sending it again afterward, and bringing it back with `restore=yes`.
import tasks
import server/scenarios { power_loss, start, wait }
import ./scene {
  Upload, add_member, hire, is_conflict, is_in_doubt, is_repeat_of, log_in, record_and_wait,
  time_of, with_city, withdraw_visit,
}

with scenarios

test "a withdrawn visit is still listed, but isn't compared, blamed or offered" {
  with_city((eve, tom) => {
    _ = Upload("oak 1 10aaaa/11aaaa", "asc3").record(tom)
    mistake = Upload("oak 2 20eeee/21eeee", "asc3").record(tom)
    _ = Upload("oak 3 30aaaa/31aaaa", "asc3").record(tom)
    _ = Upload("oak 4 40eeee/41aaaa", "asc3").record(tom)
    _ = eve.put("/visits/{mistake}/files/after/approval", "")
    expect tom.get("/findings").int_at("items.size") == 3

    expect tom.post("/visits/{mistake}/withdrawal", "").status() == 403
    expect eve.post("/visits/{mistake}/withdrawal", "").status() == 200
    findings = tom.get("/findings")
    expect findings.int_at("items.size") == 1
      and findings.text_at("items.0.cause") == "unknown_change"
    expect tom.get("/intersections/oak/replacement?model=asc3").status() == 404
    expect eve.put("/visits/{mistake}/files/before/approval", "").status() == 409
    expect tom.get("/intersections/oak/visits").text_at("items.2.withdrawn.name") == "eve"

    // Its time is free for the right upload.
    expect Upload("oak 2 20aaaa/21aaaa", "asc3").record(tom) != mistake
  })
}

test "a visit that's withdrawn twice keeps its first author, its files and its approval" {
  with_city((eve, tom) => {
    bo = hire("bo", :engineer)
    visit = "/visits/{Upload("oak 1 A/B").record(tom)}"
    approval = "{visit}/files/after/approval"
    expect bo.put(approval, "").status() == 200
    first = eve.post("{visit}/withdrawal", "")
    expect first.text_at("withdrawn.name") == "eve"

    wait(1s)
    second = bo.post("{visit}/withdrawal", "")
    expect second.status() == 200 and second.json_at("withdrawn") == first.json_at("withdrawn")
    expect tom.get(visit).text_at("after.approval.name") == "bo"
    expect eve.get("{visit}/files/after").body == "B"

    expect bo.delete(approval).status() == 200 and not tom.get(visit).contains("approval")
    expect is_conflict(bo.put(approval, ""), "withdrawn")
  })
}

test "a resend doesn't undo a withdrawal, but an engineer's or an admin's `restore=yes` does" {
  with_city((eve, tom) => {
    for visit in ["oak 1 A/A", "oak 3 A/A"] { _ = Upload(visit).record(tom) }
    misfiled = Upload("oak 2 E/E")
    id = misfiled.record(tom)
    expect eve.put("/visits/{id}/files/after/approval", "").status() == 200
    withdraw_visit(eve, id)
    expect is_conflict(misfiled.send(tom), "withdrawn")

    power_loss()
    start([])
    expect is_conflict(misfiled.send(tom), "withdrawn")
    expect tom.get("/intersections/oak/visits").int_at("items.size") == 3
    expect tom.get("/intersections/oak/findings").int_at("items.size") == 0

    new_id = misfiled.restoring().record(log_in(each("eve", "root")))
    expect new_id != id and not tom.get("/visits/{new_id}").contains("approval")
    expect tom.get("/intersections/oak/findings").int_at("items.size") == 2
    for again in [misfiled.send(tom), misfiled.send(eve), misfiled.restoring().send(eve)] {
      expect is_repeat_of(again, new_id)
    }
  })
}

test "an import that's run twice doesn't undo a withdrawal, whoever runs it" {
  with_city((eve, tom) => {
    misfiled = Upload("elm 1 A/B")
    withdraw_visit(eve, misfiled.record(eve))
    for client in [eve, log_in("root"), tom] {
      expect is_conflict(misfiled.send(client), "withdrawn")
    }

    expect tom.get("/intersections/elm/visits").int_at("items.size") == 1
  })
}

test "a withdrawn visit whose time has been taken is refused for that, whoever sends it" {
  with_city((eve, tom) => {
    (misfiled, right) = (Upload("oak 2 E/E"), Upload("oak 2 A/A"))
    withdraw_visit(eve, misfiled.record(tom))
    id = right.record(tom)
    for client in [tom, eve] { expect is_conflict(misfiled.send(client), "same_time") }

    // Each of the visits that were withdrawn from one time stays so.
    withdraw_visit(eve, id)
    for visit in [misfiled, right] { expect is_conflict(visit.send(tom), "withdrawn") }
  })
}

test "an upload that differs from a withdrawn visit in any fact is a new visit" {
  with_city((eve, tom) => {
    withdraw_visit(eve, Upload {}.record(eve))
    for other in [
      Upload { intersection: "elm" },
      Upload { happened_at: "2026-03-01T12:00:00.000001Z" },
      Upload { extra: [("note", "second try")] },
      Upload { model: "m60", extra: [("after_model", "asc3")] },
      Upload { extra: [("after_model", "m60")] },
      Upload { before: "11abcd" },
      Upload { after: "11abcd" },
    ] {
      withdraw_visit(eve, other.record(tom))
    }

    // Who sends it and how it's spelled aren't facts.
    same = Upload { happened_at: "2026-03-01T07:00:00-05:00", extra: [("after_model", "asc3")] }
    expect is_conflict(same.send(tom), "withdrawn")
  })
}

test "a `now` doesn't undo a withdrawal, but repeats a visit that's brought back at its time" {
  with_city((eve, tom) => {
    now = Upload("oak now A/B")
    id = record_and_wait(tom, "oak now A/B")
    typed = Upload { ..now, happened_at: time_of(tom, id) }
    expect is_repeat_of(typed.send(tom), id)

    withdraw_visit(eve, id)
    power_loss()
    start([])
    for again in [now, typed] { expect is_conflict(again.send(tom), "withdrawn") }
    expect is_in_doubt(now.send(eve), typed.happened_at)

    back = typed.restoring().record(eve)
    wait(1s)
    expect is_repeat_of(now.send(tom), back)
    expect is_in_doubt(now.send(eve), typed.happened_at)
    expect tom.get("/intersections/oak/visits").int_at("items.size") == 2
  })
}

test "a `now` isn't taken for a different visit that has its withdrawn one's time" {
  with_city((eve, tom) => {
    id = record_and_wait(tom, "oak now A/B")
    withdraw_visit(eve, id)
    _ = Upload { ..Upload("oak now A/C"), happened_at: time_of(tom, id) }.record(tom)
    expect is_conflict(Upload("oak now A/B").send(tom), "withdrawn")
    expect is_in_doubt(Upload("oak now A/B").send(eve), time_of(tom, id))
  })
}

test "an engineer's own `now` stays withdrawn when they send it again" {
  with_city((eve, _) => {
    withdraw_visit(eve, record_and_wait(eve, "elm now A/B"))
    expect is_conflict(Upload("elm now A/B").send(eve), "withdrawn")
  })
}

test "`restore` has to be yes, and from an engineer, whether or not its visit was withdrawn" {
  with_city((eve, tom) => {
    (misfiled, saved) = (Upload("elm 1 A/B"), Upload("elm 2 A/B"))
    withdraw_visit(eve, misfiled.record(eve))
    _ = saved.record(tom)
    for upload in [misfiled, saved, Upload("elm 3 A/B"), Upload("elm now C/D")] {
      expect upload.restoring().send(tom).status() == 403
      expect upload.restoring().restoring().send(eve).status() == 400
      for answer in ["no", "", "YES", "yes ", "true"] {
        for client in [eve, tom] {
          reply = upload.restoring(answer).send(client)
          expect reply.status() == 400 and reply.text_at("field") == "restore"
        }
      }
    }

    expect tom.get("/intersections/elm/visits").int_at("items.size") == 2
  })
}

test "`restore=yes` changes no other answer" {
  with_city((eve, _) => {
    typed = Upload("oak 1 A/B").restoring()
    id = typed.record(eve)
    withdraw_visit(eve, id)
    expect is_in_doubt(Upload("oak now A/B").restoring().send(eve), time_of(eve, id))

    _ = Upload("oak 1 A/C").record(eve)
    expect is_conflict(typed.send(eve), "same_time")

    now = Upload("elm now A/B").restoring()
    withdraw_visit(eve, now.record(eve))
    expect is_conflict(now.send(eve), "withdrawn")
  })
}

test "an engineer who's demoted during an upload doesn't bring back a withdrawn visit" {
  with_city((eve, tom) => {
    withdraw_visit(eve, Upload {}.record(tom))
    access = "/members/{add_member("bo", :engineer)}/access"
    (root, bo) = (log_in("root"), log_in("bo"))
    statuses = tasks.all(
      () => Upload {}.restoring().send(bo.with_slow_body(10s)).status(),
      () => {
        wait(5s)
        root.put(access, `{"role":"technician","disabled":false}`).status()
      },
    )

    // The library turns away an upload whose caller has changed since it began.
    expect statuses == (401, 200)
    expect is_conflict(Upload {}.send(bo), "withdrawn")
    expect tom.get("/intersections/oak/visits").int_at("items.size") == 1
  })
}
