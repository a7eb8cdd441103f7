// The routes for the people who may sign in.
import codec
import error
import json { Json }
import server/auth
import server/http { Request, Response, SignedIn, Staff }
import server/verbs { Verbs }
import ./access
import ./paging { Page, Wanted }
import ./state { database, Person, Role, State, Succession }
import ./turns
import ./values { Code, Name }

pub fn add_routes(edit router: http.Router<Text>) {
  router.read("GET /people", list)
  router.write("POST /people", add)
  router.write("POST /people/:id/token", replace_token)
  router.write("DELETE /people/:id", revoke)
}

data PersonView is Json {
  id: Text,
  name: Text,
  role: Role,
  department: Text?,
  succeeds: Text?,
  is_active: Bool,
}

fn view(id: Str, person: Person) -> PersonView {
  PersonView {
    id,
    name: person.name,
    role: person.role,
    department: person.department,
    succeeds: person.succession?.predecessor,
    is_active: person.token_hash is not none,
  }
}

// Anyone who's signed in can list people, and learns only whether each has a token.
pub proof fn view_hides_token(id: Str, person: Person, one: Text, other: Text) {
  claim view(id, Person { ..person, token_hash: one })
    == view(id, Person { ..person, token_hash: other })
}

fn list(_: SignedIn<Text>, request: Request, wanted: Wanted) -> Page<PersonView> {
  database.read(request, state => {
    page =
      state.people.all().page(wanted.from, wanted.limit, (id, person) => some(view(id, person)))
    Page { items: page.items, next: page.next }
  })
}

data NewPerson is Json { id: Code, name: Name, role: Role, department: Code?, succeeds: Code? }

// The predecessor may have been revoked, or may already have a successor.
fn succession_to(state: State, predecessor: Str) -> Succession {
  if state.people.get(predecessor)?.role != :council_member {
    fail error.new(422, "only a council member can be succeeded", code: "not_a_member")
  }

  Succession { predecessor, seat: state.seat_of(predecessor) }
}

fn add(admin: Staff<Text>, request: Request, new: NewPerson) -> Response {
  error.check(
    (new.role is :department_head) == (new.department is not none),
    "a department_head needs a department, and nobody else has one",
  )

  error.check(
    new.role is :council_member or new.succeeds is none,
    "only a council_member succeeds someone",
  )

  token = auth.new_token()
  hash = codec.hex(token.hash)
  response = turns.write(request, admin, (state, tx) => {
    access.permit_admin(tx)
    if state.people.has(new.id) { fail error.conflict("that id is taken", code: "id_taken") }
    if new.department is some(code) and not state.departments.has(code) {
      fail error.new(422, "there's no such department", code: "unknown_department")
    }

    person = Person {
      name: new.name,
      role: new.role,
      department: new.department,
      token_hash: hash,
      succession: new.succeeds.map(predecessor => succession_to(state, predecessor)),
    }

    state.people.insert(new.id, person)
    http.json_of(201, view(new.id, person))
  })

  response.with_token("token", token)
}

// The old token stops working. This also lets back in someone who had left.
fn replace_token(admin: Staff<Text>, request: Request, id: Str) -> Response {
  token = auth.new_token()
  hash = codec.hex(token.hash)
  response = turns.write(request, admin, (state, tx) => {
    access.permit_admin(tx)
    var person = error.found(state.people.get(id))
    person.token_hash = hash
    state.people.put(id, person)
    http.json_of(200, view(id, person))
  })

  response.with_token("token", token)
}

// The person's row stays, so that their id in old records always means them.
fn revoke(admin: Staff<Text>, request: Request, id: Str) -> Response {
  turns.write(request, admin, (state, tx) => {
    access.permit_admin(tx)
    if not state.people.update(id, person => person.token_hash = none) { fail error.not_found() }
    tx.allow_when_full()
    http.empty(204)
  })
}
