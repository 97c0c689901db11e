import server/scenarios { anonymous, kill, start }
import ./scenes { hire, publisher, with_server }

with scenarios

test "only the publisher adds people, and their tokens outlast a crash" {
  with_server(() => {
    ann = hire("ann").client
    kill()
    start([])
    expect ann.post("/people", `{"name":"Bo"}`).status() == 403
    expect anonymous().post("/people", `{"name":"Bo"}`).status() == 401
    expect publisher().post("/people", `{"name":" "}`).status() == 400
  })
}
