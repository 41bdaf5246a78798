// The city's intersections. Engineers register them, so a mistyped code can't start a new history.
import json { Json }
import server/http { Request, Response }
import server/verbs { Verbs }
import ./paging { Page, Wanted }
import ./roles { Engineer, Technician }
import ./state { database, Intersection, Name, parse_code }

pub fn add_routes(edit router: http.Router<Text>) {
  router.read("GET /intersections", list)
  router.write("PUT /intersections/:intersection", save)
}

data IntersectionView is Json { code: Text, name: Text }

fn list(_: Technician, request: Request, wanted: Wanted) -> Page<IntersectionView> {
  database.read(request, state => {
    Page.of(state.intersections.all().page(wanted.from, wanted.limit, (code, row) => {
      IntersectionView { code, name: row.name }
    }))
  })
}

data NewIntersection is Json { name: Name }

fn save(engineer: Engineer, request: Request, intersection: Str, new: NewIntersection) -> Response {
  code = parse_code("intersection", intersection)
  database.write(request, engineer.caller, (state, tx) => {
    roles.check_engineer(tx)
    status: u16 = if state.intersections.has(code) { 200 } else { 201 }
    state.intersections.put(code, Intersection { name: new.name })
    http.json_of(status, IntersectionView { code, name: new.name })
  })
}
