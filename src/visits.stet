// The routes that upload repair visits and show them.
import error
import json { Json }
import multipart
import time
import server/http { Request, Response }
import server/rules
import server/verbs { Verbs }
import ./history
import ./paging { Page, Wanted }
import ./roles { Engineer, Technician }
import ./state { Author, Code, database, Note, parse_code, SettingsFile, Side, Visit }
import ./uploads { NewFile, NewVisit }

const max_file_bytes = 4 << 20

pub fn add_routes(edit router: http.Router<Text>) {
  router.read("GET /intersections/:intersection/visits", list)
  router.read("GET /visits/:visit", show)
  router.read("GET /visits/:visit/files/:side", download)
  router.write("POST /visits/:visit/withdrawal", withdraw)
  router.with(http.Options { max_body: 2 * max_file_bytes + 65_536, cpu: 1s }, group => {
    group.write("POST /intersections/:intersection/visits", upload)
  })
}

pub data FileView is Json { model: Text, size: Size, sha256: Text, approval: Author? }

fn FileView.of(file: SettingsFile) -> FileView {
  FileView { model: file.model, size: file.size, sha256: file.sha256, approval: file.approval }
}

pub data VisitView is Json {
  id: Text,
  intersection: Text,
  happened_at: Moment,
  uploaded: Author,
  note: Text,
  before: FileView,
  after: FileView,
  withdrawn: Author?,
}

pub fn VisitView.of(id: Str, visit: Visit) -> VisitView {
  VisitView {
    id,
    intersection: visit.intersection,
    happened_at: visit.happened_at,
    uploaded: visit.uploaded,
    note: visit.note,
    before: FileView.of(visit.before),
    after: FileView.of(visit.after),
    withdrawn: visit.withdrawn,
  }
}

fn read_file(form: multipart.Form, side: Side, model: Code) -> NewFile {
  file = error.check_field(side.name, form.file(side.name), "is needed, as a file")
  if file.content.is_empty() {
    fail error.with_field(error.bad_request("is empty"), side.name)
  }

  if file.content.size > max_file_bytes {
    fail error.new(413, "a file may have at most {max_file_bytes} bytes", code: "too_large")
  }

  NewFile { model, content: file.content }
}

// An after_model that's misspelled or sent as a file would put the settings under the wrong model.
fn check_names(form: multipart.Form) {
  for (name, _) in form.fields.all {
    if not ["happened_at", "model", "after_model", "note", "restore"].has(name) {
      fail error.with_field(error.bad_request("isn't known as a text field"), name)
    }
  }

  for file in form.files {
    name = file.header.field_name
    if Side.from_name(name) is none {
      fail error.with_field(error.bad_request("isn't known as a file"), name)
    }
  }
}

// Returns none for `now`, which has no time until the visit is saved.
fn read_time(when: Str) -> Moment? {
  if when == "now" { return none }

  error.check_field("happened_at", time.parse(when), "must be an RFC 3339 time, or the word now")
}

fn read_restore(form: multipart.Form) -> Bool {
  answer = form.fields.get("restore") else return false
  if answer != "yes" {
    fail error.with_field(error.bad_request("must be yes, or left out"), "restore")
  }

  true
}

fn read_visit(form: multipart.Form) -> NewVisit {
  check_names(form)
  when = error.check_field("happened_at", form.fields.get("happened_at"), "is needed")
  model = parse_code("model", error.check_field("model", form.fields.get("model"), "is needed"))
  after_model = parse_code("after_model", form.fields.get("after_model") else model)
  note = form.fields.get("note") else ""
  NewVisit {
    happened_at: read_time(when),
    note: error.check_field("note", Note.of(note), "must have at most 4,000 bytes"),
    before: read_file(form, :before, model),
    after: read_file(form, :after, after_model),
    restores: read_restore(form),
  }
}

fn upload(
  caller: Technician,
  request: Request,
  intersection: Str,
  form: multipart.Form,
) -> Response {
  new = read_visit(form)

  // `record` knows a repeat by its facts. The store would call any upload under a used key done.
  database.write(request, rules.caller(caller).ignore_idempotency_key(), (state, tx) => {
    new_id = tx.new_id()
    id = uploads.record(edit state, new_id, intersection, new, Author.of(tx), roles.role_of(tx))
    status: u16 = if id == new_id { 201 } else { 200 }
    http.json_of(status, VisitView.of(id, history.visit(state, id)))
  })
}

// Without this, one upload to the wrong intersection or date would raise findings for good.
fn withdraw(engineer: Engineer, request: Request, visit: Str) -> Response {
  database.write(request, engineer.caller, (state, tx) => {
    roles.check_engineer(tx)
    tx.allow_when_full()  // or a full disk would keep its files on offer
    uploads.withdraw(edit state, visit, Author.of(tx))
    http.json_of(200, VisitView.of(visit, history.visit(state, visit)))
  })
}

// The visit that happened last comes first.
fn list(_: Technician, request: Request, intersection: Str, wanted: Wanted) -> Page<VisitView> {
  database.read(request, state => {
    history.check_intersection(state, intersection)
    visits = state.visits.all_by(it => it.listed).under(intersection).reversed()
    Page.of(visits.page(wanted.from, wanted.limit, (id, visit) => VisitView.of(id, visit)))
  })
}

fn show(_: Technician, request: Request, visit: Str) -> VisitView {
  database.read(request, state => VisitView.of(visit, history.visit(state, visit)))
}

// Only engineers may read any file, so that a technician can't load one that isn't approved.
fn download(_: Engineer, request: Request, visit: Str, side: Side) -> Response {
  content = database.read(request, state => {
    _ = history.visit(state, visit)
    history.content(state, visit, side)
  })

  http.user_file_download("application/octet-stream", "{visit}-{side.name}.bin", content)
}
