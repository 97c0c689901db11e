// Helpers for the tests that run the real server, on a simulated network, disk and clock.
import json
import server/scenarios { TestClient, as_user }
import ./main

const publisher_token = "the-publishers-own-long-token"

pub fn with_server(scene: fn()) {
  scenarios.run(main.main, settings: ["PUBLISHER_TOKEN={publisher_token}"], scene)
}

pub fn publisher() -> TestClient {
  as_user("publisher").with_header("authorization", "Bearer {publisher_token}")
}

pub data Worker { id: Text, client: TestClient }

pub fn hire(name: Str) -> Worker {
  reply = publisher().post("/people", json.object().put("name", name).finish())
  Worker { id: reply.text_at("id"), client: as_user(name).with_login(reply) }
}
