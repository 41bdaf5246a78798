// Controller models, and the regions of each one's files that are ignored.
import json { Json }
import server/http { Request, Response }
import server/verbs { Verbs }
import ./compare { Region }
import ./paging { Page, Wanted }
import ./roles { Engineer, Technician }
import ./state { database, Model, parse_code }

pub fn add_routes(edit router: http.Router<Text>) {
  router.read("GET /models", list)
  router.write("PUT /models/:model", save)
}

data ModelView is Json { code: Text, ignored: List<Region> }

fn list(_: Technician, request: Request, wanted: Wanted) -> Page<ModelView> {
  database.read(request, state => {
    Page.of(state.models.all().page(wanted.from, wanted.limit, (code, model) => {
      ModelView { code, ignored: model.ignored }
    }))
  })
}

data NewModel is Json { ignored: List<Region> }

fn save(engineer: Engineer, request: Request, model: Str, new: NewModel) -> Response {
  code = parse_code("model", model)
  database.write(request, engineer.caller, (state, tx) => {
    roles.check_engineer(tx)
    existed = state.models.update(code, row => row.set_ignored(new.ignored))
    if not existed { state.models.insert(code, Model { ignored: new.ignored }) }
    status: u16 = if existed { 200 } else { 201 }
    http.json_of(status, ModelView { code, ignored: new.ignored })
  })
}
