// The publisher adds people, and gives each a token to sign in with.
import codec
import json { Json }
import server/auth
import server/http { Created, Reply, Request, Response, Staff }
import server/verbs { Verbs }
import ./state { database, Name, Person }

pub fn add_routes(edit router: http.Router<Text>) { router.write("POST /people", add) }

data NewPerson is Json { name: Name }
data PersonView is Json { id: Text, name: Text }

fn add(caller: Staff<Text>, request: Request, new: NewPerson) -> Response {
  token = auth.new_token()
  response = database.write(request, caller, (state, tx) => {
    id = tx.new_id()
    state.people.insert(id, Person { name: new.name, token_hash: codec.hex(token.hash) })
    Created(PersonView { id, name: new.name }).respond()
  })

  response.with_token("token", token)
}
