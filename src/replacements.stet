// Engineers approve files, and a technician who replaces a controller downloads the latest of them.
import codec
import error
import sha256
import server/http { Request, Response }
import server/verbs { Verbs }
import ./history
import ./roles { Engineer, Technician }
import ./state { Author, Code, database, Side, State, Visit }
import ./validity
import ./visits { VisitView }

pub fn add_routes(edit router: http.Router<Text>) {
  router.write("PUT /visits/:visit/files/:side/approval", approve)
  router.write("DELETE /visits/:visit/files/:side/approval", revoke)
  router.read("GET /intersections/:intersection/replacement", download)
}

// A file is approved for the intersection and the model that it was saved from, and no other. An
// `approval` of none revokes that.
fn set_approval(edit state: State, id: Str, side: Side, approval: Author?) {
  claim if succeeds {
    state.visits.row(id) is some(visit)
      and (validity.file_of(visit, side).approval is none) == (approval is none)
  }

  // No other file gains or loses one, even the visit's other file.
  claim every other_id: Text, other_side: Side {
    if (other_id != id or other_side != side) and (old state.visits).row(other_id) is some(was) {
      state.visits.row(other_id) is some(now)
        and validity.file_of(now, other_side) == validity.file_of(was, other_side)
    }
  }

  // Revoking always works, and so does approving, unless the visit was withdrawn.
  claim succeeds
    == ((old state.visits).row(id) is some(was) and (approval is none or was.withdrawn is none))

  var row = history.visit(state, id)
  if approval is not none and row.withdrawn is not none {
    fail error.conflict("the visit was withdrawn", code: "withdrawn")
  }

  // A file that's approved twice keeps its first author.
  if approval is none or row.file(side).approval is none { row.file(side).approval = approval }
  state.visits.put(id, row)
}

fn approve(engineer: Engineer, request: Request, visit: Str, side: Side) -> Response {
  database.write(request, engineer.caller, (state, tx) => {
    roles.check_engineer(tx)
    set_approval(edit state, visit, side, Author.of(tx))
    http.json_of(200, VisitView.of(visit, history.visit(state, visit)))
  })
}

fn revoke(engineer: Engineer, request: Request, visit: Str, side: Side) -> Response {
  database.write(request, engineer.caller, (state, tx) => {
    roles.check_engineer(tx)
    tx.allow_when_full()  // or a full disk would keep a bad file on offer
    set_approval(edit state, visit, side, none)
    http.json_of(200, VisitView.of(visit, history.visit(state, visit)))
  })
}

spec fn may_offer(visit: Visit, side: Side, intersection: Text, model: Text) -> Bool {
  file = if side is :before { visit.before } else { visit.after }
  visit.withdrawn is none
    and visit.intersection == intersection
    and file.model == model
    and file.approval is not none
}

data Offer { visit: Text, side: Side, sha256: Text, content: List<u8> }

fn offer(state: State, intersection: Text, model: Text) -> Offer? {
  // These are the bytes of a file that's approved for this intersection and this model.
  claim if result is some(offered) {
    state.visits.row(offered.visit) is some(visit)
      and may_offer(visit, offered.side, intersection, model)
      and state.contents.row((offered.visit, offered.side.name)) == some(offered.content)
  }

  // The hash that's sent with them is theirs.
  claim if validity.has_all_files(state) and result is some(offered) {
    offered.sha256 == codec.hex_of(sha256.sha256_of(offered.content))
  }

  // If there's any such file, one is offered, and none of the others is from a later visit.
  claim every other_id: Text, other_side: Side {
    if state.visits.row(other_id) is some(other)
        and may_offer(other, other_side, intersection, model) {
      result is some(offered)
        and state.visits.row(offered.visit) is some(visit)
        and other.happened_at <= visit.happened_at
    }
  }

  // What a visit left is later than what it found.
  claim if result is some(offered) and offered.side is :before {
    state.visits.row(offered.visit) is some(visit)
      and not may_offer(visit, :after, intersection, model)
  }

  approved = state.visits.all_with_key(it => it.approved, (intersection, model)).to_list()
  (id, latest) = try approved.max_by(row => row.1.happened_at)
  side: Side = if latest.after.model == model and latest.after.approval is not none {
    :after
  } else {
    :before
  }

  Offer {
    visit: id,
    side,
    sha256: latest.file(side).sha256,
    content: history.content(state, id, side),
  }
}

// The model has no default, since the new controller may not be of the same kind as the old one.
data Controller is http.Query { model: Code }

fn download(
  _: Technician,
  request: Request,
  intersection: Str,
  controller: Controller,
) -> Response {
  claim before http.user_file_download(_, _, content) {
    any offer(_, place, model) returned found {
      place == intersection
        and model == controller.model
        and found is some(file)
        and file.content == content
    }
  }

  offered = database.read(request, state => {
    history.check_intersection(state, intersection)
    offer(state, intersection, controller.model)
      else fail error.new(404, "no file is approved there for that model", code: "none_approved")
  })

  name = "{intersection}-{controller.model}.bin"
  http.user_file_download("application/octet-stream", name, offered.content)
    .header("x-visit", offered.visit)
    .header("x-side", offered.side.name)
    .header("x-sha256", offered.sha256)
}
