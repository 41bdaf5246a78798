// Logging in, and the admin's routes for staff accounts. Nobody signs up by themselves.
import error
import json { Json }
import server/account { Password }
import server/http { Anyone, NoLimit, Request, Response }
import server/members { Member }
import server/verbs { Verbs }
import ./paging { Page, Wanted }
import ./roles { Admin, Role, Technician }
import ./state { database }

pub fn add_routes(edit router: http.Router<Text>) {
  router.write("POST /logout", log_out)
  router.read("GET /members", list)
  router.write("PUT /members/:member/access", set_access)

  // These hash a password, so they get a longer time limit.
  router.with(members.slow, group => {
    group.write("POST /login", log_in)
    group.write("POST /password", change_password)
    group.write("POST /members", add)
    group.write("PUT /members/:member/password", reset_password)
  })
}

data MemberView is Json { id: Text, name: Text, role: Role, disabled: Bool }

fn MemberView.of(member: Member) -> MemberView {
  role = Role.all.get(member.role) else panic("an account is only ever given a Role")
  MemberView { id: member.id, name: member.name, role, disabled: member.disabled }
}

// server/members slows down guessers itself.
fn log_in(_: Anyone<NoLimit>, request: Request) -> Response {
  login = members.Login(account.text_in(request, "name"), account.password_in(request))
  members.log_in(request, login, database, (_, member) => http.json_of(200, MemberView.of(member)))
}

fn log_out(caller: Technician, request: Request) -> Response {
  members.log_out(request, caller, database)
}

data PasswordChange is Json { old_password: Password, password: Password }

fn change_password(caller: Technician, request: Request, change: PasswordChange) -> Response {
  members.new_password(
    request,
    caller,
    change.old_password,
    change.password,
    database,
    (_, member) => { http.json_of(200, MemberView.of(member)) },
  )
}

fn list(_: Admin, wanted: Wanted) -> Page<MemberView> {
  page = database.members().list(wanted.from, wanted.limit)
  Page { items: page.items.map(MemberView.of), next: page.next }
}

data NewMember is Json { name: Text, password: Text, role: Role }

fn add(admin: Admin, request: Request, new: NewMember) -> Response {
  password = members.hash_password(new.password, database)
  database.write(request, admin, (_, tx) => {
    id = members.add_account(edit tx, new.name, password, database).id
    members.set_role(edit tx, id, Int(new.role), members.as_staff(admin), database)
    http.json_of(201, MemberView.of(error.found(tx.members.get(id))))
  })
}

data Access is Json { role: Role, disabled: Bool }

// Someone who leaves is disabled and not removed, since the history names them.
fn set_access(admin: Admin, request: Request, member: Str, access: Access) -> Response {
  database.write(request, admin, (_, tx) => {
    // An admin may shut out another, or one who left would keep their access for good. Nobody may
    // change their own, so there's always an admin left.
    if member == tx.user_id { fail error.forbidden(code: "own_access") }

    permission = members.allowed_by_app()
    if access.disabled {
      members.disable(edit tx, member, permission, database)
    } else {
      members.enable(edit tx, member, permission, database)
    }

    members.set_role(edit tx, member, Int(access.role), permission, database)
    http.json_of(200, MemberView.of(error.found(tx.members.get(member))))
  })
}

data NewPassword is Json { password: Text }

fn reset_password(admin: Admin, request: Request, member: Str, new: NewPassword) -> Response {
  password = members.hash_password(new.password, database)
  database.write(request, admin, (_, tx) => {
    members.set_password(edit tx, member, password, members.as_staff(admin), database)
    http.empty(204)
  })
}
