// Helpers for the tests that run the server.
import json
import server/scenarios { TestClient, anonymous, as_user }
import ./main

pub fn with_server(scene: fn()) { scenarios.run(main.main, scene) }

pub fn sign_up(name: Str) -> TestClient {
  as_user(name).with_login(anonymous().post("/join", "name={name}&password={name}+password", :form))
}

// Returns the new film's path.
pub fn add_film(owner: TestClient, title: Str = "Sila") -> Text {
  "/films/" + owner.post("/films", json.object().put("title", title).finish()).text_at("id")
}

// Returns the member's id.
pub fn add_to_crew(owner: TestClient, film: Str, name: Str, role: Str) -> Text {
  owner.post("{film}/crew", json.object().put("name", name).put("role", role).finish())
    .text_at("id")
}
