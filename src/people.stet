// The routes for the people who may sign in.
import codec
import error
import json { Json }
import server/auth
import server/http { Request, Response, Staff }
import server/verbs { Verbs }
import ./state { database, Person, Role }
import ./values { Code, Name }

pub fn add_routes(edit router: http.Router<Text>) { router.write("POST /people", add) }

data PersonView is Json { id: Text, name: Text, role: Role, is_active: Bool }

fn view(id: Str, person: Person) -> PersonView {
  PersonView { id, name: person.name, role: person.role, is_active: person.token_hash is not none }
}

data NewPerson is Json { id: Code, name: Name, role: Role }

fn add(admin: Staff<Text>, request: Request, new: NewPerson) -> Response {
  token = auth.new_token()
  person = Person { name: new.name, role: new.role, token_hash: codec.hex(token.hash) }
  response = database.write(request, admin, (state, _) => {
    if state.people.has(new.id) { fail error.conflict("that id is taken", code: "id_taken") }
    state.people.insert(new.id, person)
    http.json_of(201, view(new.id, person))
  })

  response.with_token("token", token)
}
