import server/scenarios { anonymous, as_user, kill, start }
import ./scenes { hire, publisher, with_server }

with scenarios

test "only the publisher adds people, and their tokens outlast a crash" {
  with_server(() => {
    ann = hire("ann").client
    kill()
    start([])
    expect ann.post("/people", `{"name":"Bo"}`).status() == 403
    expect anonymous().post("/people", `{"name":"Bo"}`).status() == 401
    expect publisher().post("/people", `{"name":" "}`).status() == 400
  })
}

// Someone who is signed in gets 403 from the publisher's routes, and a stranger gets 401.
test "a token stops working once it's replaced or revoked" {
  with_server(() => {
    ann = hire("ann")
    renewed = as_user("ann").with_login(publisher().post("/people/{ann.id}/token", ""))
    expect ann.client.get("/people").status() == 401
    expect renewed.get("/people").status() == 403

    expect publisher().delete("/people/{ann.id}/token").status() == 204
    expect renewed.get("/people").status() == 401
    expect publisher().post("/people/nobody/token", "").status() == 404
  })
}

test "people are listed a page at a time" {
  with_server(() => {
    for name in ["ann", "bo", "cy"] { _ = hire(name) }
    first = publisher().get("/people?limit=2")
    expect first.int_at("items.size") == 2 and first.text_at("items.0.name") == "ann"
    last = publisher().get("/people?limit=2&from={first.text_at("next")}")
    expect last.text_at("items.0.name") == "cy" and last.json_at("next") == "null"
  })
}
