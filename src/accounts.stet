// Logging in, and the accounts that supervisors manage. Nobody signs up: the first account comes
// from the server's settings.
import json { Json }
import server/account { Password }
import server/http { Anyone, Created, NoLimit, Reply, Request, Response, SignedIn, Staff }
import server/members
import server/verbs { Verbs }
import ./access { Role }
import ./state { database }

pub fn add_routes(edit router: http.Router<Text>) {
  router.write("POST /logout", log_out)
  router.read("GET /people", list)
  router.write("DELETE /people/:id", disable)

  // These hash a password, so they get a longer time limit.
  router.with(members.slow, group => {
    group.write("POST /login", log_in)
    group.write("POST /people", add)
    group.write("PUT /password", change_password)
  })
}

data Person is Json { id: Text, name: Text, role: Role, is_disabled: Bool }

fn person(member: members.Member) -> Person {
  Person {
    id: member.id,
    name: member.name,
    role: access.role_of(member.role),
    is_disabled: member.disabled,
  }
}

// server/members limits this route itself.
fn log_in(_: Anyone<NoLimit>, request: Request) -> Response {
  login = members.login_in(request, "name")
  members.log_in(request, login, database, (_, member) => http.json_of(200, person(member)))
}

fn log_out(caller: SignedIn<Text>, request: Request) -> Response {
  members.log_out(request, caller, database)
}

data People is Json { people: List<Person> }

fn list(_: Staff<Text>) -> People {
  People { people: database.members().list().items.map(member => person(member)) }
}

data NewPerson is Json { name: Text, password: Text, role: Role }

fn add(caller: Staff<Text>, request: Request, new: NewPerson) -> Response {
  hash = members.hash_password(new.password, database)
  database.write(request, caller, (_, tx) => {
    added = members.add_account(edit tx, new.name, hash, database)
    members.set_role(edit tx, added.id, new.role.rank, members.as_staff(caller), database)
    Created(Person { id: added.id, name: added.name, role: new.role, is_disabled: false }).respond()
  })
}

// The account is kept, since molds and ladles name the people who worked on them.
fn disable(caller: Staff<Text>, request: Request, id: Str) -> Response {
  database.write(request, caller, (_, tx) => {
    members.disable(edit tx, id, members.as_staff(caller), database)
    http.empty(204)
  })
}

data NewPassword is Json { old_password: Password, new_password: Password }

fn change_password(caller: SignedIn<Text>, request: Request, form: NewPassword) -> Response {
  members.new_password(
    request,
    caller,
    form.old_password,
    form.new_password,
    database,
    (_, member) => { http.json_of(200, person(member)) },
  )
}
