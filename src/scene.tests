// Steps that the scenes share. A scene runs the real server on a simulated network, disk and clock.
import json
import multipart
import server/scenarios { Reply, TestClient, anonymous, as_user, wait }
import ./main
import ./roles { Role }

pub const first_admin: [Str] = ["ADMIN_NAME=root", "ADMIN_PASSWORD=root password"]

pub fn with_server(scene: fn()) { scenarios.run(main.main, settings: first_admin, scene) }

pub fn log_in(name: Str) -> TestClient {
  as_user(name)
    .with_login(anonymous().post("/login", "name={name}&password={name}+password", :form))
}

// Has the admin add an account, and returns its id.
pub fn add_member(name: Str, role: Role) -> Text {
  body = json.object().put("name", name).put("password", "{name} password").put("role", role.name)
  log_in("root").post("/members", body.finish()).text_at("id")
}

pub fn hire(name: Str, role: Role) -> TestClient {
  _ = add_member(name, role)
  log_in(name)
}

// Gives the scene an engineer and a technician. The intersections are oak, elm and ash. A file of
// the model asc3 begins with a clock of two bytes, and the model m60 ignores nothing.
pub fn with_city(scene: fn(TestClient, TestClient)) { with_server(() => set_up_city(scene)) }

pub fn set_up_city(scene: fn(TestClient, TestClient)) {
  eve = hire("eve", :engineer)
  for code in ["oak", "elm", "ash"] {
    expect eve.put("/intersections/{code}", `{"name":"A street"}`).status() == 201
  }

  expect eve.put("/models/asc3", `{"ignored":[{"start":0,"end":2}]}`).status() == 201
  expect eve.put("/models/m60", `{"ignored":[]}`).status() == 201
  scene(eve, hire("tom", :technician))
}

pub data Upload {
  intersection: Str = "oak",
  happened_at: Text = "2026-03-01T12:00:00Z",
  model: Str = "asc3",
  before: [u8] = "00abcd",
  after: [u8] = "00abcd",
  extra: List<(Str, Str)> = [],
  extra_files: List<(Str, Str)> = [],
}

// Reads "oak 3 E/A" as a visit to oak at noon on 3 March 2026, which found the file "E" and left
// "A". With `now` in place of the day, the upload says that.
pub fn Upload.new(visit: Str, model: Str = "m60") -> Upload {
  (intersection, some(rest)) = visit.cut(' ') else panic("a visit has a place")
  (day, some(files)) = rest.cut(' ') else panic("a visit has a day")
  (before, some(after)) = files.cut('/') else panic("a visit has two files")
  happened_at: Text = if day == "now" { "now" } else { "2026-03-{day.pad_start(2, '0')}T12:00:00Z" }
  Upload { intersection, happened_at, model, before, after }
}

pub fn Upload.send(self, client: TestClient) -> Reply {
  var parts: List<multipart.Part> = [
    :field("happened_at", @happened_at),
    :field("model", @model),
    :file("before", "before.bin", "", @before),
    :file("after", "after.bin", "", @after),
  ]
  for (name, value) in @extra { parts.push(:field(name, value)) }
  for (name, content) in @extra_files { parts.push(:file(name, "extra.txt", "", content)) }
  send_form(client, @intersection, parts)
}

pub fn Upload.restoring(self, answer: Str = "yes") -> Upload {
  Upload { ..self, extra: @extra + [("restore", answer)] }
}

pub fn send_form(client: TestClient, intersection: Str, parts: [multipart.Part]) -> Reply {
  form = multipart.encode(parts) catch e { panic("the form is well formed: {e}") }
  client.with_header("content-type", form.content_type)
    .call_with_bytes("POST", "/intersections/{intersection}/visits", form.body)
}

// Returns the new visit's id.
pub fn Upload.record(self, client: TestClient) -> Text {
  reply = @send(client)
  expect reply.status() == 201
  reply.text_at("id")
}

// Names a finding's `left`, `found` or `matches`, as in "oak 3".
pub fn place_and_day(seen: json.Node) -> Text {
  day = seen.at("happened_at").text()[8..10].to_int() else panic("it's an RFC 3339 time")
  "{seen.at("intersection").text()} {day}"
}

pub fn withdraw_visit(engineer: TestClient, id: Str) {
  expect engineer.post("/visits/{id}/withdrawal", "").status() == 200
}

pub fn is_conflict(reply: Reply, code: Str) -> Bool {
  reply.status() == 409 and reply.text_at("error") == code
}

// Lets a second pass afterward, so that the next `now` gets a later time.
pub fn record_and_wait(client: TestClient, visit: Str) -> Text {
  id = Upload(visit).record(client)
  wait(1s)
  id
}

pub fn time_of(client: TestClient, id: Str) -> Text {
  client.get("/visits/{id}").text_at("happened_at")
}

pub fn is_repeat_of(reply: Reply, id: Str) -> Bool {
  reply.status() == 200 and reply.text_at("id") == id
}

// Says that a `now` was refused, and that its sender was told this visit's time and what to do.
pub fn is_in_doubt(reply: Reply, happened_at: Str) -> Bool {
  is_conflict(reply, "same_files")
    and reply.text_at("message").contains(happened_at)
    and reply.text_at("message").contains("type its time")
}

// Returns the present key of this visit's finding.
pub fn key_at(client: TestClient, id: Str) -> Text {
  page = json.parse(client.get("/findings").body)
  for finding in page.at("items").items() {
    if finding.at("found").at("visit").text() == id { return finding.at("key").text() }
  }

  panic("the visit has a finding")
}

pub fn send_closing(
  client: TestClient,
  id: Str,
  key: Str,
  verdict: Str = "intended",
  note: Str = "order 41",
) -> Reply {
  body = json.object().put("key", key).put("verdict", verdict).put("note", note)
  client.put("/visits/{id}/closure", body.finish())
}

pub fn close_as(engineer: TestClient, id: Str, verdict: Str) {
  expect send_closing(engineer, id, key_at(engineer, id), verdict).status() == 200
}

// Leaves only the space that the store holds in reserve. `set_disk_fault(:full)` takes that too.
pub fn fill_disk(client: TestClient) {
  wait(1m)  // for the reserve to be set aside
  scenarios.main_host().edit_disk(disk => { disk.free_bytes = 0 })
  large = "x".repeat(300_000)
  expect Upload { intersection: "ash", after: large }.send(client).status() == 507
}
