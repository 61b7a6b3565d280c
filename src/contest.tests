// Helpers for the tests that run the real server on a simulated network, disk and clock.
import json
import server/scenarios { TestClient, as_user }
import ./main

pub fn with_server(scene: fn()) {
  scenarios.run(main.main, settings: ["ORGANIZER_TOKENS=olga:[REDACTED]"], scene)
}

pub fn organizer() -> TestClient {
  as_user("olga").with_header("authorization", "Bearer [REDACTED]")
}

pub data Judge { id: Text, client: TestClient }

pub fn new_judge(name: Str) -> Judge {
  added = organizer().post("/judges", json.object().put("name", name).finish())
  expect added.status() == 201
  Judge { id: added.text_at("id"), client: as_user(name).with_login(added) }
}
