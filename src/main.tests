// Scenes about the whole server: faults, races, and every route tried by every kind of caller.
import json
import tasks
import server/access_test { Customer }
import server/request_search
import server/scenarios { Reply, TestClient, anonymous, becomes_true, wait }
import server/two_worlds
import ./scene {
  Upload, add_member, close_as, hire, key_at, log_in, send_closing, with_city, with_server,
}

with scenarios

// Each day's visit finds what the day before left.
fn upload_day(client: TestClient, day: Int) -> Reply {
  (happened_at, before, after) = ("2026-03-1{day}T12:00:00Z", "00day{day}", "00day{day + 1}")
  Upload { happened_at, before, after }.send(client)
}

test "whatever fails, an acknowledged visit keeps its files, and a retry doesn't save it twice" {
  set_time_limit(5m)
  with_city((eve, tom) => {
    replies = simulate(() => tasks.map_index(3, day => upload_day(tom, day)))
    for day, reply in replies {
      if reply.end is :status(201) {
        expect eve.get("/visits/{reply.text_at("id")}/files/before").body == "00day{day}"
      }
    }

    for day in 0..3 {
      id = upload_day(tom, day).text_at("id")
      expect eve.get("/visits/{id}/files/after").body == "00day{day + 1}"
    }

    expect tom.get("/intersections/oak/visits").int_at("items.size") == 3
    expect tom.get("/findings").int_at("items.size") == 0
  })
}

test "whatever fails, a `now` keeps the time that was acknowledged, and isn't saved twice" {
  set_time_limit(5m)
  with_city((_, tom) => {
    reply = simulate(() => Upload("oak now A/B").send(tom))
    wait(1s)
    retry = Upload("oak now A/B").send(tom)
    if reply.end is :status(201) { expect retry.status() == 200 and retry.body == reply.body }
    expect tom.get("/intersections/oak/visits").json_at("items") == "[{retry.body}]"
  })
}

test "a `now` that's sent twice at once is saved once" {
  with_city((_, tom) => {
    now = Upload("oak now A/B")
    (one, two) = simulate(only: [], () => tasks.all(() => now.send(tom), () => now.send(tom)))
    expect (one.status(), two.status()) is (201, 200) | (200, 201)
    expect one.body == two.body
  })
}

test "of two people who send the same `now` at once, only one is told that it's saved" {
  with_city((eve, tom) => {
    now = Upload("oak now A/B")
    (one, two) = simulate(only: [], () => tasks.all(() => now.send(tom), () => now.send(eve)))
    expect (one.status(), two.status()) is (201, 409) | (409, 201)
    expect tom.get("/intersections/oak/visits").int_at("items.size") == 1
  })
}

test "of two different visits that are sent together with the same time, only one is saved" {
  with_city((eve, tom) => {
    statuses = simulate(only: [], () => {
      tasks.all(
        () => Upload { after: "one" }.send(tom).status(),
        () => Upload { after: "two" }.send(eve).status(),
      )
    })

    expect statuses == (201, 409) or statuses == (409, 201)
  })
}

test "a visit that's approved and withdrawn at once isn't offered" {
  with_city((eve, tom) => {
    id = Upload {}.record(tom)
    (approved, withdrawn) = simulate(
      only: [],
      () => tasks.all(
        () => eve.put("/visits/{id}/files/after/approval", "").status(),
        () => eve.post("/visits/{id}/withdrawal", "").status(),
      ),
    )

    expect (approved == 200 or approved == 409) and withdrawn == 200
    expect tom.get("/intersections/oak/replacement?model=asc3").status() == 404
  })
}

test "a visit that's sent again while it's being withdrawn stays withdrawn" {
  with_city((eve, tom) => {
    upload = each(Upload {}, Upload { happened_at: "now" })
    sender = each(tom, eve)
    id = upload.record(sender)
    wait(1s)
    (resent, withdrawn) = simulate(
      only: [],
      () => tasks.all(
        () => upload.send(sender).status(),
        () => eve.post("/visits/{id}/withdrawal", "").status(),
      ),
    )

    expect (resent == 200 or resent == 409) and withdrawn == 200
    listed = tom.get("/intersections/oak/visits")
    expect listed.int_at("items.size") == 1 and listed.text_at("items.0.withdrawn.name") == "eve"
  })
}

test "an upload that races with new regions is classified by them" {
  set_time_limit(2m)
  with_city((eve, tom) => {
    _ = Upload("oak 1 10aaa1/11bbb2", "asc3").record(tom)
    (status, _, early) = simulate(
      only: [],
      () => tasks.all(
        () => eve.put("/models/asc3", `{"ignored":[{"start":0,"end":2},{"start":5,"end":6}]}`)
          .status(),
        () => Upload("oak 2 20aaa3/21bbb4", "asc3").record(tom),
        () => tom.get("/findings"),
      ),
    )

    expect status == 200 and early.status() == 200

    // Whenever the list was read, its cause and its ranges go by the same regions.
    if early.int_at("items.size") > 0 {
      (cause, end) = (early.text_at("items.0.cause"), early.int_at("items.0.ranges.0.end"))
      expect (cause, end) is ("unknown_change", 6) | ("pending", 5) | ("older_settings", 5)
    }

    expect becomes_true(
      10s,
      () => tom.get("/findings").text_at("items.0.cause") == "older_settings",
    )
  })
}

// Returns the id of a visit that has a finding.
fn raise_finding(client: TestClient) -> Text {
  _ = Upload("oak 1 10aaaa/11aaaa", "asc3").record(client)
  Upload("oak 2 20bbbb/21bbbb", "asc3").record(client)
}

test "whatever fails, an acknowledged entry is kept, and a retry doesn't add it twice" {
  set_time_limit(5m)
  with_city((eve, tom) => {
    id = raise_finding(tom)
    (key, is_reopening) = (key_at(tom, id), each(false, true))
    first = send_closing(eve, id, key, "unintended")
    closing = json.object().put("key", key).put("verdict", "intended").put("note", "a").finish()
    (method, body) = if is_reopening { ("DELETE", "") } else { ("PUT", closing) }

    reply = simulate(() => eve.call(method, "/visits/{id}/closure", body))
    if reply.end is :status(200) {
      expect tom.get("/visits/{id}/closures").json_at("items.0") == reply.body
    }

    retry = eve.call(method, "/visits/{id}/closure", body)
    expect tom.get("/visits/{id}/closures").json_at("items") == "[{retry.body},{first.body}]"
  })
}

test "engineers who close a finding at once each get an entry, unless they say the same" {
  with_city((eve, tom) => {
    id = raise_finding(tom)
    (bo, key, verdict) = (hire("bo", :engineer), key_at(tom, id), each("intended", "unintended"))
    (by_eve, by_bo) = simulate(only: [], () => {
      tasks.all(
        () => send_closing(eve, id, key, "intended"),
        () => send_closing(bo, id, key, verdict),
      )
    })

    listed = tom.get("/visits/{id}/closures")
    expect listed.int_at("items.size") == if verdict == "intended" { 1 } else { 2 }
    expect listed.body.contains(by_eve.body) and listed.body.contains(by_bo.body)
    expect tom.get("/findings").json_at("items.0.closure") == listed.json_at("items.0")
  })
}

test "a closing that races with new regions doesn't close the bytes that they uncover" {
  set_time_limit(2m)
  with_city((eve, tom) => {
    id = raise_finding(tom)
    key = key_at(tom, id)
    (closed, uncovered) = simulate(only: [], () => {
      tasks.all(
        () => send_closing(eve, id, key).status(),
        () => eve.put("/models/asc3", `{"ignored":[]}`).status(),
      )
    })

    expect (closed == 200 or closed == 409) and uncovered == 200
    expect tom.get("/findings").text_at("items.0.status") == "open"
    expect becomes_true(10s, () => tom.get("/findings").text_at("items.0.cause") != "pending")
    expect tom.get("/findings").text_at("items.0.status") == "open"
  })
}

// Everyone works for one city, so a "customer" here is just a crew with an intersection of its own.
fn set_up_crew(name: Str) -> Customer {
  (root, engineer) = (log_in("root"), hire("{name}-engineer", :engineer))
  technician = hire("{name}-technician", :technician)
  spare_id = add_member("{name}-spare", :engineer)
  _ = root.put("/members/{spare_id}/password", "\{\"password\":\"{name}-spare password\"}")
  _ = root.put("/members/{spare_id}/access", `{"role":"engineer","disabled":false}`)
  password = "{name}-spare password"
  change = json.object().put("old_password", password).put("password", password).finish()
  _ = log_in("{name}-spare").post("/password", change)

  code = name.lower_ascii()
  _ = engineer.put("/intersections/{code}", json.object().put("name", name).finish())
  _ = engineer.put("/models/asc3", `{"ignored":[{"start":0,"end":2}]}`)
  ids = [1, 2, 3].map(
    day => Upload("{code} {day} 00{name} found/00{name} left", "asc3").record(technician)
  )
  for id in ids { _ = engineer.put("/visits/{id}/files/after/approval", "") }
  _ = engineer.delete("/visits/{ids[0]}/files/after/approval")
  _ = engineer.post("/visits/{ids[0]}/withdrawal", "")
  close_as(engineer, ids[2], "unintended")
  _ = engineer.delete("/visits/{ids[2]}/closure")
  close_as(engineer, ids[2], "intended")
  _ = technician.get("/intersections/{code}/replacement?model=asc3")

  Customer {
    people: [root, engineer, technician],
    refused: [
      (engineer, "/members/*"),
      (technician, "/members/*"),
      (technician, "PUT DELETE /*"),
      (technician, "/visits/:visit/files/*"),
      (technician, "/visits/:visit/withdrawal"),
    ],
  }
}

test "each route refuses strangers, and the roles that aren't meant to use it" {
  set_time_limit(5m)

  // Crews share their models, so one's new regions refresh the other's fingerprints and coverage.
  access_test.run(with_server, set_up_crew, [
    :shared("/*"),
    :shared_table("visits"),
    :shared_table("coverage"),
  ])
}

test "no sequence of requests breaks a rule" (seed: request_search.Seed) {
  set_time_limit(5m)
  request_search.run(with_server, seed, set_up_crew)
}

test "someone who isn't signed in can't tell what's registered, uploaded or approved" {
  set_time_limit(5m)
  two_worlds.run(with_server, worlds => {
    eve = hire("eve", :engineer)
    _ = worlds.secretly(owner: eve, outsiders: [anonymous()], () => {
      expect eve.put("/intersections/oak", `{"name":"Oak"}`).status() == 201
      expect eve.put("/models/asc3", `{"ignored":[]}`).status() == 201
      ids = [1, 2].map(day => Upload("oak {day} found/left", "asc3").record(eve))
      close_as(eve, ids[1], "intended")
      eve.put("/visits/{ids[0]}/files/after/approval", "")
    })

    worlds.also_get(["/intersections/oak/replacement?model=asc3"])
  })
}

test "whatever gives out a file can be taken back when the disk has run out of space" {
  with_city((eve, tom) => {
    visit = "/visits/{Upload {}.record(tom)}"
    member = "/members/{add_member("bo", :engineer)}"
    (root, bo) = (log_in("root"), log_in("bo"))
    (file, replacement) = ("{visit}/files/after", "/intersections/oak/replacement?model=asc3")
    _ = eve.put("{file}/approval", "")

    // Each has who takes it back, their request, and what bo can't download after that.
    ways: List<(TestClient, Text, Text, Text, Text)> = [
      (eve, "POST", "{visit}/withdrawal", "", replacement),
      (eve, "DELETE", "{file}/approval", "", replacement),
      (root, "PUT", "{member}/access", `{"role":"technician","disabled":false}`, file),
      (root, "PUT", "{member}/access", `{"role":"engineer","disabled":true}`, file),
      (root, "PUT", "{member}/password", `{"password":"green arrow"}`, file),
      (bo, "POST", "/password", `{"old_password":"bo password","password":"green arrow"}`, file),
      (bo, "POST", "/logout", "", file),
    ]

    (client, method, path, body, download) = ways[each(0..ways.size)]
    scene.fill_disk(tom)
    expect bo.get(download).status() == 200
    expect client.call(method, path, body).status() is 200 | 204
    expect bo.get(download).status() is 401 | 403 | 404
  })
}
