// Helpers for the tests that run the server.
import json
import server/scenarios { Reply, TestClient, anonymous, as_user }
import ./main
import ./passage { Speaker }
import ./regrouping { Join, Split }

pub fn with_server(scene: fn()) { scenarios.run(main.main, scene) }

pub fn sign_up(name: Str) -> TestClient {
  as_user(name).with_login(anonymous().post("/join", "name={name}&password={name}+password", :form))
}

// Returns the new film's path.
pub fn add_film(owner: TestClient, title: Str = "Sila") -> Text {
  "/films/" + owner.post("/films", json.object().put("title", title).finish()).text_at("id")
}

// Returns the member's id.
pub fn add_to_crew(owner: TestClient, film: Str, name: Str, role: Str) -> Text {
  owner.post("{film}/crew", json.object().put("name", name).put("role", role).finish())
    .text_at("id")
}

// An empty film with an owner and an elder, whose names begin with `name`.
pub data Team { owner: TestClient, elder: TestClient, elder_id: Text, film: Text }

pub fn Team.new(name: Str = "ann") -> Team {
  (owner, elder) = (sign_up(name), sign_up("{name}_elder"))
  film = add_film(owner, "Film by {name}")
  Team { owner, elder, elder_id: add_to_crew(owner, film, "{name}_elder", "elder"), film }
}

// Returns the new passage's path.
pub fn add_passage(
  client: TestClient,
  film: Str,
  start: Int,
  end: Int,
  speech: Str,
  translation: Str,
  speaker: Str = "",
) -> Text {
  passage = json.object()
    .put("start_ms", start)
    .put("end_ms", end)
    .put("speaker", speaker)
    .put("speech", speech)
    .put("translation", translation)
    .finish()
  "{film}/passages/"
    + client.post("{film}/passages", "\{\"passages\":[{passage}]}").text_at("passages.0.id")
}

pub fn save_translation(
  client: TestClient,
  passage: Str,
  revision: Int,
  translation: Str,
  shortened: Str? = none,
) -> Reply {
  var body = json.object().put("revision", revision).put("translation", translation)
  if shortened is some(text) { body = body.put("shortened", text) }
  client.put("{passage}/translation", body.finish())
}

pub fn split_passage(client: TestClient, passage: Str, at: Split) -> Reply {
  client.post("{passage}/split", json.encode(at))
}

pub fn id_in(path: Str) -> Str { path.cut_last('/').1 else panic("a path ends with an id") }

// Joins the passages at two paths, from their latest revisions.
pub fn join_passages(
  client: TestClient,
  first: Str,
  second: Str,
  speaker: Speaker? = none,
) -> Reply {
  asked = Join {
    revision: client.get(first).int_at("revision"),
    next: id_in(second),
    next_revision: client.get(second).int_at("revision"),
    speaker,
  }

  client.post("{first}/join", json.encode(asked))
}

pub fn respell_name(client: TestClient, film: Str, from: Str, to: Str) -> Reply {
  client.post("{film}/respell", json.object().put("from", from).put("to", to).finish())
}

// Returns the ids of the expression's occurrences.
pub fn doubt(client: TestClient, film: Str, expression: Str) -> List<Text> {
  reply = client.post("{film}/doubts", json.object().put("expression", expression).finish())
  List.filled_by(reply.int_at("occurrences.size"), at => reply.text_at("occurrences.{at}.id"))
}

// Returns the new sitting's path.
pub fn book_sitting(client: TestClient, film: Str, elder: Str, minutes: Int = 15) -> Text {
  body = json.object().put("elder", elder).put("minutes", minutes).finish()
  "{film}/sittings/" + client.post("{film}/sittings", body).text_at("id")
}

pub fn rule(client: TestClient, sitting: Str, meaning: Str, occurrences: [Text]) -> Reply {
  client.post(
    "{sitting}/rulings",
    json.object().put("meaning", meaning).put("occurrences", copy occurrences).finish(),
  )
}

// Adds three passages that each have the doubtful word "sila". Returns their paths, and the ids of
// its occurrences.
pub fn add_interview(owner: TestClient, film: Str, name: Str = "ann") -> (List<Text>, List<Text>) {
  passages = List.filled_by(3, at => {
    start = at * 5_000
    add_passage(owner, film, start, start + 3_000, "sila {name} {at}", "weather {name} {at}")
  })

  (passages, doubt(owner, film, "sila"))
}
