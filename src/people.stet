// The publisher adds people, and gives each a token to sign in with.
import codec
import error
import json { Json }
import server/auth
import server/http { Created, Reply, Request, Response, Staff }
import server/verbs { Verbs }
import ./paging { Page, Wanted }
import ./state { database, Name, Person, State }

pub fn add_routes(edit router: http.Router<Text>) {
  router.write("POST /people", add)
  router.read("GET /people", list)
  router.write("POST /people/:person/token", replace_token)
  router.write("DELETE /people/:person/token", revoke_token)
}

data NewPerson is Json { name: Name }
data PersonView is Json { id: Text, name: Text }

fn add(caller: Staff<Text>, request: Request, new: NewPerson) -> Response {
  token = auth.new_token()
  response = database.write(request, caller, (state, tx) => {
    id = tx.new_id()
    state.people.insert(id, Person { name: new.name, token_hash: codec.hex(token.hash) })
    Created(PersonView { id, name: new.name }).respond()
  })

  response.with_token("token", token)
}

fn list(_: Staff<Text>, request: Request, wanted: Wanted) -> Page<PersonView> {
  database.read(request, state => {
    rows = state.people.all()
    paging.of(rows.page(wanted.from, wanted.limit, (id, person) => PersonView {
      id,
      name: person.name,
    }))
  })
}

fn replace_token(caller: Staff<Text>, request: Request, person: Str) -> Response {
  token = auth.new_token()
  response = database.write(request, caller, (state, _) => {
    set_token(edit state, person, codec.hex(token.hash))
    http.empty(204)
  })

  response.with_token("token", token)
}

fn revoke_token(caller: Staff<Text>, request: Request, person: Str) -> Response {
  database.write(request, caller, (state, _) => {
    set_token(edit state, person, none)
    http.empty(204)
  })
}

fn set_token(edit state: State, id: Str, hash: Text?) {
  if not state.people.update(id, person => { person.token_hash = hash }) { fail error.not_found() }
}
