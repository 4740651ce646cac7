// Helpers for the tests that run the server.
import json
import server/scenarios { Reply, TestClient, anonymous, as_user }
import ./main

pub fn with_server(scene: fn()) { scenarios.run(main.main, scene) }

pub fn sign_up(name: Str) -> TestClient {
  as_user(name).with_login(anonymous().post("/join", "name={name}&password={name}+password", :form))
}

// Returns the new film's path.
pub fn add_film(owner: TestClient, title: Str = "Sila") -> Text {
  "/films/" + owner.post("/films", json.object().put("title", title).finish()).text_at("id")
}

// Returns the member's id.
pub fn add_to_crew(owner: TestClient, film: Str, name: Str, role: Str) -> Text {
  owner.post("{film}/crew", json.object().put("name", name).put("role", role).finish())
    .text_at("id")
}

// Returns the new passage's path.
pub fn add_passage(
  client: TestClient,
  film: Str,
  start: Int,
  end: Int,
  speech: Str,
  translation: Str,
) -> Text {
  passage = json.object()
    .put("start_ms", start)
    .put("end_ms", end)
    .put("speech", speech)
    .put("translation", translation)
    .finish()
  "{film}/passages/"
    + client.post("{film}/passages", "\{\"passages\":[{passage}]}").text_at("passages.0.id")
}

pub fn reword(
  client: TestClient,
  passage: Str,
  revision: Int,
  translation: Str,
  shortened: Str = "",
) -> Reply {
  body = json.object()
    .put("revision", revision)
    .put("translation", translation)
    .put("shortened", shortened)
  client.put("{passage}/translation", body.finish())
}

// Returns the ids of the expression's occurrences.
pub fn doubt(client: TestClient, film: Str, expression: Str) -> List<Text> {
  reply = client.post("{film}/doubts", json.object().put("expression", expression).finish())
  List.filled_by(reply.int_at("occurrences.size"), at => reply.text_at("occurrences.{at}.id"))
}
