// Runs generated actions on the server and on a slow, plain model that's written from the spec,
// and compares their findings and replacement files. The model calls none of the server's code.
import json { Json }
import random
import time
import server/scenarios { TestClient, kill, move_clock, start, wait }
import ./caches { Cache }
import ./causes { Cause }
import ./compare { Region }
import ./entries
import ./filters { Filter, Status }
import ./findings
import ./refresh
import ./scene { Upload, is_conflict, send_closing, with_city }
import ./state { Author, Decision, Intersection, Model, State, Verdict }
import ./uploads { NewFile, NewVisit }

const places: List<Text> = ["ash", "elm", "oak"]
const kinds: List<Text> = ["asc3", "m60"]
const sides: List<Text> = ["before", "after"]
const statuses: List<Text> = ["open", "closed"]

const cause_names: List<Text> = [
  "older_settings", "other_intersection", "unknown_change", "pending",
]

data File { kind: Text, bytes: List<u8>, is_approved: Bool = false }

// `at` is a time as the server writes it, which sorts in order, or "now" until it's recorded.
// `files` has what it found, then what it left.
data Call { id: Text, place: Text, at: Text, files: List<File> }

type Sender = technician | engineer

data City {
  calls: List<Call>,  // in the order that they were uploaded
  withdrawn: List<Call> = [],
  // who sent each "now", and what they sent, but with the time that it was given
  dated_now: List<(Sender, Call)> = [],
  uploaded_at: Map<Text, Text> = Map(),  // by visit
  ignored: Map<Text, List<Int>>,
  // the kinds whose files haven't been read since `ignored` changed
  unrefreshed: Set<Text> = Set(),
  // by visit, if its latest entry is a closing: that entry, and the finding as it was then
  closed: Map<Text, (Closure, Report)> = Map(),
  // the key that the server gave to each `Report.identity`
  keys: Map<Text, Text> = Map(),
}

// These have every field that a client is sent, but for who made a closure.
data Span is Json { start: Int, end: Int }

data Seen is Json {
  visit: Text,
  side: Text,
  intersection: Text,
  happened_at: Text,
  model: Text,
  size: Int,
}

data Closure is Json { action: Text, key: Text, verdict: Text, note: Text }

data Report is Json {
  key: Text = "",
  status: Text = "",
  closure: Closure? = none,
  cause: Text,
  left: Seen,
  found: Seen,
  matches: Seen?,
  ranges: List<Span>,
}

data Reports is Json { items: List<Report>, next: Text? }

fn noon_on(day: Int) -> Text { "2027-02-{day}T12:00:00.000Z" }

fn Call.seen(self, side: Int) -> Seen {
  Seen {
    visit: @id,
    side: sides[side],
    intersection: @place,
    happened_at: @at,
    model: @files[side].kind,
    size: @files[side].bytes.size,
  }
}

fn City.changes(self, left: File, found: File) -> List<Span> {
  ignored = @ignored.get(found.kind) else panic("both kinds are defined")
  var spans = List<Span>()
  for at in 0..4 {
    if ignored.has(at) or left.bytes.get(at) == found.bytes.get(at) { continue }

    if spans.last()?.end == some(at) {
      spans[spans.size - 1].end += 1
    } else {
      spans.push(Span { start: at, end: at + 1 })
    }
  }

  spans
}

fn City.call_before(self, call: Call) -> Call? {
  earlier = @calls.filter(other => other.place == call.place and other.at < call.at)
  earlier.max_by(other => other.at[..])
}

fn City.has_finding(self, call: Call) -> Bool {
  @call_before(call) is some(last) and not @changes(last.files[1], call.files[0]).is_empty()
}

// Returns the earlier file that best explains what this call found.
fn City.source(self, call: Call) -> Seen? {
  found = call.files[0]
  var best: Seen? = none, best_rank: (Bool, Text, Int, Text) = (false, "", 0, "")
  for other in @calls {
    for side, file in other.files {
      rank = (other.place == call.place, copy other.at, side, copy other.place)
      is_same = file.kind == found.kind and @changes(file, found).is_empty()
      if other.at < call.at and is_same and rank > best_rank {
        is_intended = @closure(other)?.verdict == some("intended")
        if sides[side] == "before" and @has_finding(other) and not is_intended { continue }

        (best, best_rank) = (other.seen(side), rank)
      }
    }
  }

  best
}

fn Report.bytes(self) -> List<Int> {
  [0, 1, 2, 3].filter(at => @ranges.any(span => span.start <= at < span.end))
}

fn Report.identity(self) -> Text { "{@left.visit} {@found.visit} {@bytes()}" }

// Keys are opaque, so the model takes the server's, if each stands for just one finding.
fn City.learn_keys(edit self, served: [Report]) {
  for report in served {
    expect @keys.all((identity, key) => (identity == report.identity()) == (key == report.key))
    @keys[report.identity()] = report.key
  }
}

fn City.closure(self, call: Call) -> Closure? {
  (closure, then) = try @closed.get(call.id)
  last = try @call_before(call)
  now = Report { ..then, ranges: @changes(last.files[1], call.files[0]) }
  holds = last.id == then.left.visit and now.bytes().all(at => then.bytes().has(at))
  if holds { closure } else { none }
}

// Returns the findings at one place or at all, in the order that they're listed.
fn City.findings(self, place: Text?) -> List<Report> {
  var reports = List<Report>()
  for call in @calls.sorted_by(call => (call.at[..], call.place[..])).reversed() {
    if place is some(wanted) and wanted != call.place { continue }

    last = @call_before(call) else continue
    ranges = @changes(last.files[1], call.files[0])
    if ranges.is_empty() { continue }

    is_pending = @unrefreshed.has(call.files[0].kind)
    matches = if is_pending { none } else { @source(call) }
    cause = match matches {
      none if is_pending => "pending"
      none => "unknown_change"
      some(seen) if seen.intersection == call.place => "older_settings"
      some(_) => "other_intersection"
    }

    var report = Report { cause, left: last.seen(1), found: call.seen(0), matches, ranges }
    report.key = @keys.get(report.identity()) else "never served"
    report.closure = @closure(call)
    report.status = if report.closure is none { "open" } else { "closed" }
    reports.push(report)
  }

  reports
}

// Returns the file's visit, its side and its bytes.
fn City.replacement(self, place: Str, kind: Str) -> (Text, Text, List<u8>)? {
  var latest: (Text, Text, List<u8>)? = none
  for call in @calls.sorted_by(call => call.at[..]) {
    for side, file in call.files {
      if call.place == place and file.kind == kind and file.is_approved {
        latest = (call.id, sides[side], file.bytes)
      }
    }
  }

  latest
}

// Follows a list's cursors to its end. `get` returns the JSON of the page at a cursor.
fn all_pages(get: fn(Str) -> Text) -> List<Report> {
  var reports = List<Report>(), from = ""
  loop {
    page = json.decode<Reports>(get(from))
    reports.extend(page.items)
    from = page.next else return reports
  }
}

fn served_findings(client: TestClient, path: Str, limit: Int, query: Str = "") -> List<Report> {
  all_pages(from => client.get("{path}?limit={limit}&from={from}{query}").body)
}

// A filter, as a client writes it.
data Sieve { status: Text?, cause: Text?, since: Text?, until: Text? }

fn any_sieve(edit rng: random.Rng) -> Sieve {
  times = List.filled_by(12, i => noon_on(10 + i))
  Sieve {
    status: statuses.get(rng.below(2 * statuses.size)),
    cause: cause_names.get(rng.below(2 * cause_names.size)),
    since: times.get(rng.below(3 * times.size)),
    until: times.get(rng.below(3 * times.size)),
  }
}

fn Sieve.sift(self, reports: [Report]) -> List<Report> {
  reports.filter(report => {
    if @status is some(status) and status != report.status { return false }
    if @since is some(since) and report.found.happened_at < since { return false }
    if @until is some(until) and report.found.happened_at >= until { return false }

    report.cause == "pending" or report.cause == (@cause else report.cause)
  })
}

fn Sieve.query(self) -> Text {
  var query = ""
  if @status is some(status) { query.add("&status={status}") }
  if @cause is some(cause) { query.add("&cause={cause}") }
  if @since is some(since) { query.add("&since={since}") }
  if @until is some(until) { query.add("&until={until}") }
  query
}

fn Sieve.as_filter(self) -> Filter {
  Filter {
    status: Status.from_name(@status else ""),
    cause: Cause.from_name(@cause else ""),
    since: time.parse(@since else ""),
    until: time.parse(@until else ""),
  }
}

fn served_replacement(client: TestClient, place: Str, kind: Str) -> (Text, Text, List<u8>)? {
  reply = client.get("/intersections/{place}/replacement?model={kind}")
  if reply.status() == 404 { return none }

  expect reply.status() == 200
  (reply.header("x-visit"), reply.header("x-side"), reply.bytes())
}

// There are few possible files and days, so that matches and ties are common.
fn any_file(edit rng: random.Rng) -> File {
  kind = kinds[if rng.below(5) == 0 { 1 } else { 0 }]
  size = if rng.below(4) == 0 { 3 } else { 4 }
  File { kind, bytes: List.filled_by(size, _ => u8(rng.below(2))) }
}

fn any_call(edit rng: random.Rng) -> Call {
  (place, day) = (places[rng.below(places.size)], 10 + rng.below(12))
  at: Text = if rng.below(4) == 0 { "now" } else { noon_on(day) }
  Call { id: "", place, at, files: [any_file(edit rng), any_file(edit rng)] }
}

// Leaves out what the server and the engineers have added.
fn Call.as_sent(self) -> Call {
  Call { ..self, id: "", files: @files.map(file => File { ..file, is_approved: false }) }
}

// A "now" that's sent again stands for the time that its sender was given in the last hour.
fn City.is_repeat(self, sent: Call, sender: Sender, call: Call) -> Bool {
  was = call.as_sent()
  is_recent = @dated_now.has((sender, was)) and was.at >= time.format_ms(Clock.now() - 1h)
  was == sent or (is_recent and Call { ..was, at: "now" } == sent)
}

fn City.is_ahead_of(self, place: Str, clock: Str) -> Bool {
  @calls.any(call => {
    call.place == place and call.at > clock and @uploaded_at.get(call.id) is some(at) and at > clock
  })
}

fn upload(
  edit city: City,
  sent: Call,
  client: TestClient,
  sender: Sender = :technician,
  restores: Bool = false,
) {
  (place, before, after) = (sent.place, sent.files[0], sent.files[1])
  wait(1ms)  // so that the clock gives no two the same time
  sent_at = time.format_ms(Clock.now())
  form = Upload {
    intersection: place,
    happened_at: sent.at,
    model: before.kind,
    before: before.bytes,
    after: after.bytes,
    extra: [("after_model", after.kind)],
  }

  reply = if restores { form.restoring().send(client) } else { form.send(client) }
  same_files =
    (city.calls + city.withdrawn).filter(call => Call { ..call.as_sent(), at: "now" } == sent)
  was_withdrawn = city.withdrawn.any(call => city.is_repeat(sent, sender, call))
  if restores and sender is :technician {
    expect reply.status() == 403
  } else if sent.at != "now" and sent.at > time.format_ms(Clock.now() + 5m) {
    expect reply.status() == 400 and reply.text_at("error") == "in_future"
  } else if city.calls.first_where(call => city.is_repeat(sent, sender, call)) is some(repeated) {
    expect reply.status() == 200 and reply.text_at("id") == repeated.id
  } else if city.calls.any(call => call.place == place and call.at == sent.at) {
    expect is_conflict(reply, "same_time")
  } else if was_withdrawn and (not restores or sent.at == "now") {
    expect is_conflict(reply, "withdrawn")
  } else if same_files.max_by(call => call.at[..]) is some(latest) {
    expect is_conflict(reply, "same_files") and reply.text_at("message").contains(latest.at)
  } else if sent.at == "now" and city.is_ahead_of(place, sent_at) {
    expect is_conflict(reply, "clock_behind")
  } else {
    expect reply.status() == 201
    city.uploaded_at[reply.text_at("id")] = reply.text_at("uploaded.at")
    at = if sent.at == "now" { reply.text_at("uploaded.at") } else { sent.at }
    if sent.at == "now" {
      expect sent_at <= at <= time.format_ms(Clock.now())
      city.dated_now.push((sender, Call { ..sent, at }))
    }

    city.calls.push(Call { ..sent, id: reply.text_at("id"), at })
  }
}

fn upload_as_anyone(
  edit city: City,
  edit rng: random.Rng,
  sent: Call,
  engineer: TestClient,
  technician: TestClient,
) {
  if rng.below(2) == 0 {
    upload(edit city, sent, engineer, :engineer, restores: rng.below(3) > 0)
  } else {
    upload(edit city, sent, technician, restores: rng.below(8) == 0)
  }
}

fn any_bytes_to_ignore(edit rng: random.Rng) -> List<Int> {
  [3, 0, 2, 1].filter(_ => rng.below(3) == 0)
}

fn set_ignored(edit city: City, edit rng: random.Rng, engineer: TestClient) {
  kind = kinds[rng.below(2)]
  ignored = any_bytes_to_ignore(edit rng)
  regions = ignored.map(at => "\{\"start\":{at},\"end\":{at + 1}}").join(",")
  expect engineer.put("/models/{kind}", "\{\"ignored\":[{regions}]}").status() == 200
  city.ignored[kind] = ignored
}

fn toggle_approval(edit city: City, edit rng: random.Rng, engineer: TestClient) {
  edit call = city.calls[rng.below(city.calls.size)]
  side = rng.below(2)
  path = "/visits/{call.id}/files/{sides[side]}/approval"
  edit file = call.files[side]
  file.is_approved = not file.is_approved
  expect engineer.call(if file.is_approved { "PUT" } else { "DELETE" }, path, "").status() == 200
}

// Decides on some of the findings that were served, and returns each one's visit with its closing,
// or with none to reopen it.
fn decide_some(edit city: City, edit rng: random.Rng, served: [Report]) -> List<(Text, Closure?)> {
  var decided = List<(Text, Closure?)>()
  for report in served {
    id = report.found.visit
    match rng.below(10) {
      0..=2 => {
        verdict = if rng.below(4) == 0 { "unintended" } else { "intended" }
        note = "order {rng.below(2)}"
        closure = Closure { action: "closed", key: report.key, verdict, note }
        city.closed[id] = (closure, report)
        decided.push((id, closure))
      }
      3 => {
        _ = city.closed.swap_remove(id)
        decided.push((id, none))
      }
      else => {}
    }
  }

  decided
}

fn close_or_reopen_some(edit city: City, edit rng: random.Rng, engineer: TestClient) {
  for (id, closure) in decide_some(
    edit city,
    edit rng,
    served_findings(engineer, "/findings", 50),
  ) {
    reply = match closure {
      some(Closure { key, verdict, note, .. }) => send_closing(engineer, id, key, verdict, note)
      none => engineer.delete("/visits/{id}/closure")
    }

    expect reply.status() == 200
  }
}

test "the server agrees with a plain model" (seed: u64) with scenarios {
  set_time_limit(120s)
  with_city((eve, tom) => {
    var rng = random.new(seed)
    var city = City { calls: [], ignored: Map.of_pairs([("asc3", [0, 1]), ("m60", [])]) }
    for _ in 0..8 {
      for _ in 0..3 { upload(edit city, any_call(edit rng), tom) }
      toggle_approval(edit city, edit rng, eve)
      close_or_reopen_some(edit city, edit rng, eve)
      if rng.below(2) == 0 { set_ignored(edit city, edit rng, eve) }
      if rng.below(6) == 0 { move_clock(-35m) }
      if rng.below(4) == 0 {
        at = rng.below(city.calls.size)
        expect eve.post("/visits/{city.calls[at].id}/withdrawal", "").status() == 200
        city.withdrawn.push(city.calls.remove(at))
      }

      if rng.below(2) == 0 and not city.withdrawn.is_empty() {
        again = city.withdrawn[rng.below(city.withdrawn.size)].as_sent()
        upload_as_anyone(edit city, edit rng, again, eve, tom)
      }

      if rng.below(3) == 0 { move_clock(35m) }
      for calls in [city.dated_now.map(((_, call)) => call), city.calls + city.withdrawn] {
        again = Call { ..(rng.choice(calls) else continue).as_sent(), at: "now" }
        upload_as_anyone(edit city, edit rng, again, eve, tom)
      }

      if rng.below(8) == 0 {
        kill()
        start([])
      }

      wait(2s)  // for the fingerprints to be refreshed
      limit = 1 + rng.below(5)
      served = served_findings(tom, "/findings", limit)
      city.learn_keys(served)
      expect served == city.findings(none)
      sieve = any_sieve(edit rng)
      expect served_findings(tom, "/findings", limit, sieve.query()) == sieve.sift(served)
      for place in places {
        path = "/intersections/{place}/findings"
        expect served_findings(tom, path, limit) == city.findings(place)
        expect served_findings(tom, path, limit, sieve.query()) == sieve.sift(city.findings(place))
        for kind in kinds {
          expect served_replacement(tom, place, kind) == city.replacement(place, kind)
        }
      }
    }
  })
}

// A server refreshes its fingerprints too soon for a scene to see much that's pending. So the rest
// of this file works on a State, where a refresh only happens when the test says so.

fn author() -> Author { Author { id: "t", name: "tom", at: Clock.now() } }

fn record_any(edit city: City, edit rng: random.Rng, edit state: State, id: Text) {
  (place, at) = (places[rng.below(places.size)], noon_on(10 + rng.below(12)))
  if city.calls.any(call => call.place == place and call.at == at) { return }

  files = [any_file(edit rng), any_file(edit rng)]
  new = NewVisit {
    happened_at: time.parse(at) else panic("it's a day of February"),
    note: "",
    before: NewFile { model: files[0].kind, content: files[0].bytes },
    after: NewFile { model: files[1].kind, content: files[1].bytes },
    restores: true,
  }

  // An engineer restores it, since it may be identical to a withdrawn one.
  expect uploads.record(edit state, id, place, new, author(), :engineer) == id
  city.calls.push(Call { id, place, at, files })
}

fn enter(edit state: State, id: Str, closure: Closure?) {
  if closure is some(Closure { key, verdict: name, note, .. }) {
    verdict = Verdict.from_name(name) else panic("it's one of the two")
    _ = entries.close(edit state, id, Decision { key, verdict, note }, author())
  } else {
    _ = entries.reopen(edit state, id, author())
  }
}

test "findings agree with the model while their causes are pending, and after" (seed: u64) {
  var rng = random.new(seed), state = State {}, city = City { calls: [], ignored: Map() }
  for place in places { state.intersections.put(place, Intersection { name: place }) }
  for kind in kinds {
    state.models.put(kind, Model { ignored: [] })
    city.ignored[kind] = []
  }

  for turn in 10..50 {
    record_any(edit city, edit rng, edit state, "v{turn}")
    kind = kinds[rng.below(2)]
    match rng.below(6) {
      0 | 1 => {
        ignored = any_bytes_to_ignore(edit rng)
        regions = ignored.map(at => Region { start: at, end: at + 1 })
        _ = state.models.update(kind, model => model.set_ignored(regions))
        if city.ignored.put(kind, ignored) != some(ignored) { city.unrefreshed.add(kind) }
      }
      2 | 3 => {
        _ = refresh.finish(edit state, kind)
        _ = city.unrefreshed.swap_remove(kind)
      }
      4 => {
        call = city.calls.remove(rng.below(city.calls.size))
        uploads.withdraw(edit state, call.id, author())
      }
      else => {}
    }

    // A page may be cut short by its limit, or by the work that it takes.
    (limit, max_work) = (1 + rng.below(5), 1 + rng.below(5_000))
    place: Text? = places.get(rng.below(2 * places.size))
    listed = all_pages(from => findings.page_as_json(state, place, from, limit, max_work))
    city.learn_keys(listed)
    expect listed == city.findings(place)

    sieve = any_sieve(edit rng)
    filter = sieve.as_filter()
    expect all_pages(from => findings.page_as_json(state, place, from, limit, max_work, filter))
      == sieve.sift(listed)

    findings.expect_quick_causes(state)

    // Every cache is full, though no answer needs one.
    if city.unrefreshed.is_empty() { caches.expect_all_saved(state) }
    var without = copy state
    for cache in Cache.all { _ = caches.forget(edit without, cache) }
    expect all_pages(from => findings.page_as_json(without, place, from, limit, max_work)) == listed

    for (id, closure) in decide_some(edit city, edit rng, listed) { enter(edit state, id, closure) }
  }
}
