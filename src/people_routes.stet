// The routes by which the chief takes people on, lets them go and replaces their passwords.
import error
import json { Json }
import server/http { Request, Response }
import server/members
import server/verbs { Verbs }
import ./access { AtLeastWriter, Chief, Role }
import ./accounts
import ./desk
import ./state { database }

pub fn add_routes(edit router: http.Router<Text>) {
  router.read("GET /people", list)
  router.write("PUT /people/:name/role", set_role)
  router.with(members.slow, group => group.write("PUT /people/:name/password", set_password))
}

data PersonView is Json { name: Text, role: Role }
data People is Json { people: List<PersonView>, next: Text? }
data Wanted is http.Query { from: Text = "" }

fn list(_: AtLeastWriter, wanted: Wanted) -> People {
  found = database.members().list(wanted.from, limit: 200)
  People {
    people: found.items.map(it => PersonView { name: it.name, role: access.role_of(it.role) }),
    next: found.next,
  }
}

data NewRole is Json { role: Role }

fn set_role(chief: Chief, request: Request, name: Str, new: NewRole) -> Response {
  // There's only one chief, who is appointed in succession.stet.
  if new.role is :chief {
    fail error.bad_request("A chief is named in the server's settings.")
  }

  database.write(request, chief, (state, tx) => {
    member = access.member_named(tx, name)
    members.set_role(edit tx, member.id, new.role.rank, members.as_staff(chief), database)
    if new.role is not :editor { desk.remove_editor(edit state, member.id) }
    http.json_of(200, PersonView { name: member.name, role: new.role })
  })
}

data NewPassword is Json { password: Text? }

// `as_staff` only covers lower roles, so a chief's stolen session can't take over their account.
fn set_password(chief: Chief, request: Request, name: Str, new: NewPassword) -> Response {
  password = accounts.hash_new_password(name, new.password)
  database.write(request, chief, (_, tx) => {
    member = access.member_named(tx, name)
    members.set_password(edit tx, member.id, password, members.as_staff(chief), database)
    http.empty(204)
  })
}
