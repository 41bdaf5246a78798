// The routes that close a finding, reopen it, and show who did so.
import server/http { Request, Response }
import server/verbs { Verbs }
import ./entries { EntryView }
import ./history
import ./paging { Page, Wanted }
import ./roles { Engineer, Technician }
import ./state { database, Author, Decision }

pub fn add_routes(edit router: http.Router<Text>) {
  router.with(http.Options { cpu: 1s }, group => group.write("PUT /visits/:visit/closure", close))
  router.write("DELETE /visits/:visit/closure", reopen)
  router.read("GET /visits/:visit/closures", list)
}

fn close(engineer: Engineer, request: Request, visit: Str, decision: Decision) -> Response {
  database.write(request, engineer.caller, (state, tx) => {
    roles.check_engineer(tx)
    http.json_of(200, EntryView.of(entries.close(edit state, visit, decision, Author.of(tx))))
  })
}

fn reopen(engineer: Engineer, request: Request, visit: Str) -> Response {
  database.write(request, engineer.caller, (state, tx) => {
    roles.check_engineer(tx)
    tx.allow_when_full()  // or a full disk would keep a finding off the list of open ones
    latest = entries.reopen(edit state, visit, Author.of(tx))
    http.json_of(200, latest.map(entry => EntryView.of(entry)))
  })
}

// The latest entry comes first.
fn list(_: Technician, request: Request, visit: Str, wanted: Wanted) -> Page<EntryView> {
  database.read(request, state => {
    _ = history.visit(state, visit)
    walk = state.entries.all().under(visit).reversed()
    Page.of(walk.page(wanted.from, wanted.limit, (_, entry) => EntryView.of(entry)))
  })
}
