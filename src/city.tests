// What the scenario tests share: the server, and a small city to try things on.
import json
import server/scenarios { Reply, TestClient, as_user }
import ./main

const admin_token = "a-token-only-for-tests"

pub fn with_server(scene: fn()) {
  scenarios.run(main.main, settings: ["ADMIN_TOKEN={admin_token}"], scene)
}

pub fn with_token(name: Str, token: Str) -> TestClient {
  as_user(name).with_header("authorization", "Bearer {token}")
}

pub fn admin() -> TestClient { with_token("admin", admin_token) }

pub fn add_person(id: Str, role: Str) -> Reply {
  admin().post("/people", json.object().put("id", id).put("name", id).put("role", role).finish())
}

pub fn add_head(id: Str, department: Str) -> Reply {
  person = json.object().put("id", id).put("name", id).put("role", "department_head")
  admin().post("/people", person.put("department", department).finish())
}

pub fn appoint(id: Str, role: Str) -> TestClient {
  with_token(id, add_person(id, role).text_at("token"))
}

// A refusal's status and code, as in "409 id_taken".
pub fn refusal(reply: Reply) -> Text { "{reply.status()} {reply.text_at("error")}" }

// A simple majority, with a quorum of three.
pub fn policy_json(threshold: Str) -> Text {
  majority = `{"comparison":"more_than","numerator":1,"denominator":2}`
  "\{\"threshold\":{threshold},\"majority\":{majority},\"quorum\":3}"
}
