// Sends the built server the largest files that it takes, which differ in as many separate ranges
// as two files can. Then it kills the server, and checks what a new one reports and offers.
//
// This runs in an empty folder, with the program's path in PROGRAM and its address in URL.
import exec
import json { Json }
import multipart
import settings
import tasks
import web

const max_file_bytes = 4 << 20

data Session is Json { token: Text }
data Range is Json { start: Int, end: Int }
data Finding is Json { key: Text, status: Text, cause: Text, ranges: List<Range> }
data Findings is Json { items: List<Finding> }

fn check(holds: Bool, what: Str) {
  if not holds { panic("it isn't true that {what}") }
}

// Starts the server, and waits until it says that it's ready.
fn start() -> exec.Child {
  program = settings.program("PROGRAM") else panic("PROGRAM isn't set")
  options = exec.Start {
    output: :pipe,
    error: :inherit,
    overrides: exec.any_environment(),
    settings: [
      exec.EnvVar { name: "ADMIN_NAME", value: "root" },
      exec.EnvVar { name: "ADMIN_PASSWORD", value: "a long password" },
    ],
  }

  :started(server) = exec.start(program, options) else panic("the server didn't start")
  check(Exec.stream(server, :output)?.next() is not none, "the server started")
  server
}

fn put(api: web.Client, path: Url, body: Str) {
  _ = api.request(path, web.Request { method: "PUT", body: :bytes("application/json", body) })
}

// With no day, it says `now`.
fn upload(
  api: web.Client,
  day: Int?,
  before: [u8],
  after: [u8],
  model: Str = "asc3",
) -> web.SendResult {
  happened_at: Text = if day is some(number) { "2020-01-0{number}T12:00:00Z" } else { "now" }
  form = multipart.encode([
    :field("happened_at", happened_at),
    :field("model", model),
    :file("before", "before.bin", "", before),
    :file("after", "after.bin", "", after),
  ])

  request = web.Request { method: "POST", body: :bytes(form.content_type, form.body) }
  api.send("/intersections/oak/visits", request)
}

fn findings(api: web.Client) -> List<Finding> {
  json.decode<Findings>(api.request("/findings", web.Request { max_body: 100 << 20 }).body).items
}

// Waits until no cause is pending.
fn settled_findings(api: web.Client) -> List<Finding> {
  for _ in 0..20 {
    found = findings(api)
    if found.all(finding => finding.cause != "pending") { return found }
    _ = tasks.sleep(500ms)
  }

  panic("a cause stays pending")
}

fn main() {
  url = settings.url("URL") else panic("URL isn't set")
  var api = web.Client { site: web.site(url) }, server = start()
  token = api.post_json<Session>("/login", `{"name":"root","password":"a long password"}`).token
  api.auth = web.bearer_from_secret(copy token, url)
  put(api, "/intersections/oak", `{"name":"Oak & 5th"}`)
  put(api, "/models/asc3", `{"ignored":[]}`)

  original = List.filled_by(max_file_bytes, at => u8(at % 251))
  repaired = List.filled_by(max_file_bytes, at => if at % 2 == 0 { u8(255) } else { original[at] })
  check(upload(api, 2, original, repaired).status() == some(201), "the largest visit is saved")
  check(upload(api, 1, original, repaired).status() == some(201), "a late one is saved")
  check(upload(api, 3, original + [0], [0]).status() == some(413), "a larger file is refused")

  id = json.parse(api.get("/intersections/oak/visits").body).at("items").item(0).at("id").text()
  put(api, "/visits/{id}/files/after/approval", "")

  // This is about as many regions as a request has room for, and they all overlap.
  regions = List.filled_by(2_000, at => Range { start: max_file_bytes - 2 + at, end: 1 << 23 })
  put(api, "/models/asc3", json.object().put("ignored", regions).finish())

  _ = exec.stop(server, :kill, 0s)
  server = start()
  found = settled_findings(api)
  check(found.size == 1 and found[0].cause == "older_settings", "the undone repair is found")
  expected = List.filled_by(max_file_bytes / 2 - 1, i => Range { start: 2 * i, end: 2 * i + 1 })
  check(found[0].ranges == expected, "every changed byte is reported, but the ignored one")
  offered = api.get("/intersections/oak/replacement?model=asc3").body
  check(offered == repaired, "the approved file is offered")

  closing = json.object().put("key", found[0].key).put("verdict", "intended")
  put(api, "/visits/{id}/closure", closing.put("note", "n".repeat(4_000)).finish())
  wider = regions + [Range { start: 0, end: 1 }]
  for (ignored, status) in [(wider, "closed"), (copy regions[1..], "open")] {
    put(api, "/models/asc3", json.object().put("ignored", ignored).finish())
    check(findings(api)[0].status == status, "new regions leave the finding {status} at once")
    check(settled_findings(api)[0].status == status, "it's still {status} after the refresh")
  }

  // This makes a swap with the visit before it and the one after, so it's the costliest upload.
  put(api, "/models/m60", json.object().put("ignored", regions).finish())
  check(upload(api, 4, original, repaired).status() == some(201), "a later visit is saved")
  check(upload(api, 3, original, repaired, "m60").status() == some(201), "another model is saved")
  check(upload(api, none, original, repaired).status() == some(409), "a `now` in doubt is refused")
  for (status, what) in [(u16(201), "a `now` is saved"), (u16(200), "its repeat is recognized")] {
    check(upload(api, none, repaired, original, "m60").status() == some(status), what)
  }

  check(exec.stop(server, :term, 10s) is :exited(0), "the server stops cleanly")
}
