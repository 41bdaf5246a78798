import tasks
import server/scenarios { anonymous, wait }
import ./scene { add_member, hire, with_server }

with scenarios

fn login_status(name: Str, password: Str) -> Int {
  anonymous()
    .post("/login", json.object().put("name", name).put("password", password).finish())
    .status()
}

test "only an admin adds accounts" {
  with_server(() => {
    body = `{"name":"bo","password":"a long password","role":"engineer"}`
    expect anonymous().post("/members", body).status() == 401
    expect hire("eve", :engineer).post("/members", body).status() == 403

    root = scene.log_in("root")
    expect root.post("/members", body).text_at("role") == "engineer"
    expect root.post("/members", body).status() == 409
    expect root.get("/members").int_at("items.size") == 3
  })
}

test "a change of access applies to a session that's already open" {
  with_server(() => {
    access = "/members/{add_member("tom", :technician)}/access"
    (root, tom) = (scene.log_in("root"), scene.log_in("tom"))
    expect tom.put("/intersections/oak", `{"name":"Oak"}`).status() == 403

    expect root.put(access, `{"role":"engineer","disabled":false}`).status() == 200
    expect tom.put("/intersections/oak", `{"name":"Oak"}`).status() == 201

    expect root.put(access, `{"role":"engineer","disabled":true}`).status() == 200
    expect tom.get("/intersections").status() == 401
    expect login_status("tom", "tom password") == 403

    expect root.put(access, `{"role":"technician","disabled":false}`).status() == 200
    expect login_status("tom", "tom password") == 200
    expect root.put("/members/nobody/access", `{"role":"admin","disabled":false}`).status() == 404
  })
}

test "a password is changed by its owner, or reset by an admin" {
  with_server(() => {
    id = add_member("tom", :technician)
    tom = scene.log_in("tom")
    expect tom.post("/password", `{"old_password":"a guess","password":"amber arrow"}`).status()
      == 403
    expect tom.post("/password", `{"old_password":"tom password","password":"amber arrow"}`)
        .status()
      == 200
    expect login_status("tom", "tom password") == 401 and login_status("tom", "amber arrow") == 200

    reset = scene.log_in("root").put("/members/{id}/password", `{"password":"green arrow"}`)
    expect reset.status() == 204
    expect login_status("tom", "amber arrow") == 401 and login_status("tom", "green arrow") == 200
  })
}

test "an admin can be shut out, but one is always left" {
  with_server(() => {
    ada_access = "/members/{add_member("ada", :admin)}/access"
    root_id = anonymous().post("/login", "name=root&password=root+password", :form).text_at("id")
    (root, ada) = (scene.log_in("root"), scene.log_in("ada"))
    shut_out = `{"role":"admin","disabled":true}`
    expect ada.put(ada_access, shut_out).status() == 403

    statuses = simulate(
      only: [],
      () => tasks.all(
        () => root.put(ada_access, shut_out).status(),
        () => ada.put("/members/{root_id}/access", shut_out).status(),
      ),
    )

    expect (statuses.0 == 200) != (statuses.1 == 200)
    expect [root, ada].count(admin => admin.get("/members").status() == 200) == 1
  })
}

test "two admins who demote each other at once leave one admin" {
  with_server(() => {
    ada_id = add_member("ada", :admin)
    root_id = anonymous().post("/login", "name=root&password=root+password", :form).text_at("id")
    (root, ada) = (scene.log_in("root"), scene.log_in("ada"))
    demote = `{"role":"engineer","disabled":false}`
    statuses = simulate(
      only: [],
      () => tasks.all(
        () => root.put("/members/{ada_id}/access", demote).status(),
        () => ada.put("/members/{root_id}/access", demote).status(),
      ),
    )

    expect statuses == (200, 403) or statuses == (403, 200)
    expect [root, ada].count(admin => admin.get("/members").status() == 200) == 1
  })
}

test "an engineer who's demoted while a request is on its way is refused" {
  with_server(() => {
    access = "/members/{add_member("eve", :engineer)}/access"
    (root, eve) = (scene.log_in("root"), scene.log_in("eve"))
    statuses = tasks.all(
      () => eve.with_slow_body(10s).with_timeout(1m).put("/models/asc3", `{"ignored":[]}`).status(),
      () => {
        wait(1s)
        root.put(access, `{"role":"technician","disabled":false}`).status()
      },
    )

    // The library tells a caller who has lost a role since the request began to send it again.
    expect statuses == (503, 200)
    expect eve.put("/models/asc3", `{"ignored":[]}`).status() == 403
    expect root.get("/models").int_at("items.size") == 0
  })
}

test "an admin's password can't be reset until they're demoted" {
  with_server(() => {
    member = "/members/{add_member("ada", :admin)}"
    (root, reset) = (scene.log_in("root"), `{"password":"green arrow"}`)
    expect root.put("{member}/password", reset).status() == 403

    expect root.put("{member}/access", `{"role":"technician","disabled":false}`).status() == 200
    expect root.put("{member}/password", reset).status() == 204
    expect login_status("ada", "green arrow") == 200
  })
}
