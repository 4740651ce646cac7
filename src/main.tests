// Tests of the whole server: who may use each route, and what's kept when something fails.
import json { Json }
import tasks
import server/access_test { Customer }
import server/request_search
import server/scenarios { anonymous, Reply, TestClient }
import server/two_worlds
import server/verbs { Verbs }
import ./clients {
  Team, add_film, add_interview, add_passage, add_to_crew, book_sitting, doubt, join_passages,
  respell_name, rule, save_translation, sign_up, split_passage, with_server,
}
import ./expressions { Place }
import ./limits { Limits }
import ./passage { Occurrence }
import ./regrouping { Split }

with scenarios

test "whatever fails, a ruling is saved whole or not at all, and a retry doesn't repeat it" {
  with_server(() => {
    Team { owner, elder, elder_id, film } = Team()
    (passages, occurrences) = add_interview(owner, film)
    sitting = book_sitting(owner, film, elder_id)
    keyed = elder.with_header("idempotency-key", "k")
    reply = simulate(() => rule(keyed, sitting, "wisdom", occurrences))

    saved = owner.get("{film}/rulings").int_at("rulings.size")
    if reply.end is :status(201) { expect saved == 1 }
    expect passages.all(passage => owner.get(passage).contains("wisdom") == (saved == 1))

    expect rule(keyed, sitting, "wisdom", occurrences).status() == 201
    expect owner.get("{film}/rulings").int_at("rulings.size") == 1
  })
}

// A collective with one film, which has been through each step once.
fn set_up_customer(name: Str) -> Customer {
  Team { owner, elder, elder_id, film } = Team(name)
  (passages, occurrences) = add_interview(owner, film, name)
  (translator, spare) = (sign_up("{name}_translator"), sign_up("{name}_spare"))
  _ = add_to_crew(owner, film, "{name}_translator", "translator")
  spare_id = add_to_crew(owner, film, "{name}_spare", "translator")
  limits = `"limits":{"min_duration_ms":1,"max_duration_ms":7000}`
  _ = owner.post("/films", "\{\"title\":\"Next by {name}\",{limits}}")

  // The access test patches any film with these fields, so they mustn't depend on its old limits.
  whole = json.object()
    .put("title", "Film by {name}")
    .put("shot_changes_ms", [3_000])
    .put("limits", Limits {})
  _ = owner.patch(film, whole.finish())
  _ = rule(elder, book_sitting(owner, film, elder_id, minutes: 2), "wisdom of {name}", [
    occurrences[0],
  ])
  _ = save_translation(translator, passages[0], 2, "wisdom of {name}")
  long = add_passage(translator, film, 20_000, 26_000, "ii {name}", "")
  _ = split_passage(translator, long, Split {
    revision: 1,
    until_ms: 23_000,
    resume_ms: 23_500,
    speech: "ii",
  })

  short = add_passage(translator, film, 30_000, 31_000, "ai {name}", "")
  _ = join_passages(
    translator,
    short,
    add_passage(translator, film, 31_000, 32_000, "ai", ""),
    "Ai {name}",
  )
  _ = add_passage(translator, film, 40_000, 43_000, "ii", "{name} went to Igloolik.")
  _ = respell_name(translator, film, "Igloolik", "Iglulik")
  Customer {
    people: [owner, translator, elder],
    refused: [
      (owner, "POST /films/:film/sittings/:id/rulings"),
      (translator, "POST /films/:film/sittings/:id/rulings"),
      (translator, "POST DELETE /films/:film/crew/*"),
      (translator, "DELETE /films/:film"),
      (elder, "POST PUT PATCH DELETE /films/:film/* except /films/:film/sittings/:id/*"),
    ],
    leavers: [(spare, owner.new_request("DELETE", "{film}/crew/{spare_id}", ""))],
  }
}

test "each route keeps collectives apart" {
  set_time_limit(5m)

  // An owner may add any member to a crew by name, since an elder may help several collectives.
  access_test.run(with_server, set_up_customer, [:shared_input("POST /films/:film/crew", "name")])
}

test "no sequence of requests breaks a rule" (seed: request_search.Seed) {
  request_search.run(with_server, seed, set_up_customer)
}

// The secret is made by the film's owner, who is given the paths of the film and of its sitting.
fn expect_hidden(make_secret: concurrent fn(TestClient, Str, Str) -> Reply) {
  two_worlds.run(with_server, worlds => {
    Team { owner, elder_id, film, .. } = Team()
    bo = sign_up("bo")
    _ = add_passage(owner, film, 1_000, 2_000, "sila", "")
    _ = doubt(owner, film, "sila")
    sitting = book_sitting(owner, film, elder_id)

    outsiders = [bo, anonymous()]
    _ = worlds.secretly(owner: owner, outsiders: outsiders, () => make_secret(owner, film, sitting))

    // These need several ids that agree, which the test can't find by itself.
    for outsider in outsiders {
      _ = outsider.post("{film}/sittings", json.object().put("elder", elder_id).finish())
      _ = outsider.post("{sitting}/close", "")
    }
  })
}

test "nobody outside the crew can tell what a film has" {
  set_time_limit(5m)
  expect_hidden((owner, film, sitting) => {
    _ = add_passage(owner, film, 0, 900, "nanuq", "")
    owner.post("{sitting}/close", "")  // So a doubt is waiting, and a booking could succeed.
  })
}

test "nobody outside the crew can tell whether a film exists" {
  set_time_limit(5m)
  expect_hidden((owner, film, _) => owner.delete(film))
}

data OldKey is Json { expression: Text }

// Marks the whole of a passage's speech, under a key that today's search would never make.
fn mark_under_old_key(
  caller: http.SignedIn<Text>,
  request: http.Request,
  film: Str,
  id: Str,
  key: OldKey,
) -> http.Response {
  database.write(request, caller, (state, tx) => {
    var marked = access.admit(state, tx, film, :translate).passage(state, id)
    place = Place { from: 0, to: marked.speech.size }
    occurrence = Occurrence { id: tx.new_id(), expression: key.expression, place, question: "" }
    marked.occurrences.push(occurrence)
    state.save_passage(film, id, marked)
    http.text(200, occurrence.id)
  })
}

fn add_routes_with_old_keys(edit router: http.Router<Text>) {
  add_routes(edit router)
  router.write("POST /films/:film/passages/:id/old_key", mark_under_old_key)
}

fn serve_with_old_keys() {
  with saved_state.Store = database.open() {
    http.serve(
      "127.0.0.1",
      8090,
      http.Config {},
      sign_in,
      http.coded_errors,
      add_routes_with_old_keys,
      store: database.upkeep(),
    )
  }
}

// The server, with one more route that stores occurrences as earlier versions did.
fn main_with_old_keys() -> u8 {
  serve_with_old_keys() catch _ { return 1 }
  0
}

// Adds a passage whose speech is marked under this key, and returns the occurrence's id.
fn add_old_occurrence(owner: TestClient, film: Str, speech: Str, expression: Str) -> Text {
  path = add_passage(owner, film, 0, 3_000, speech, "")
  owner.post("{path}/old_key", json.encode(OldKey { expression })).body
}

test "occurrences under an old spelling keep their ids and rulings, and can be withdrawn" {
  scenarios.run(main_with_old_keys, () => {
    Team { owner, elder, elder_id, film } = Team()
    ids = List.filled_by(2, _ => add_old_occurrence(owner, film, "ma’na", "ma’na"))
    expect rule(elder, book_sitting(owner, film, elder_id), "now", [ids[0]]).status() == 201
    stored = owner.get("{film}/passages").body

    expect doubt(owner, film, "ma'na") == ids
    expect owner.get("{film}/passages").body == stored
    again = owner.post("{film}/doubts", `{"expression":"ma'na","question":"Now?"}`)
    expect again.text_at("occurrences.0.ruling.meaning") == "now"
    expect again.text_at("occurrences.1.question") == "Now?"

    expect owner.delete("{film}/doubts?expression={"ma’na".percent_encode()}").status() == 204
    left = owner.get("{film}/doubts")
    expect left.int_at("doubts.size") == 1 and left.int_at("doubts.0.occurrences.size") == 1
    expect left.text_at("doubts.0.occurrences.0.id") == ids[0]
  })
}

test "words that were marked as one aren't marked again now that they're two" {
  scenarios.run(main_with_old_keys, () => {
    ann = sign_up("ann")
    film = add_film(ann)

    // A search within words gave these.
    ids = ["sila—una", "sila,sila"].map(speech => add_old_occurrence(ann, film, speech, "sila"))
    expect doubt(ann, film, "sila") == ids
    expect ann.get("{film}/doubts").int_at("doubts.0.occurrences.size") == 2
  })
}

test "whatever an occurrence is listed under withdraws it, even if that's no expression today" {
  scenarios.run(main_with_old_keys, () => {
    ann = sign_up("ann")
    film = add_film(ann)
    _ = add_old_occurrence(ann, film, "\u{2bc}\u{2bc}", "\u{2bc}\u{2bc}")

    // The last is over 400 bytes, which a key can be since İ is longer in lower case.
    listed = each("sila—una", "asij\u{ad}jiqtuq", "\u{2bc}", "i\u{307}".repeat(200))
    _ = add_old_occurrence(ann, film, listed, listed)
    expect ann.delete("{film}/doubts?expression={listed.percent_encode()}").status() == 204
    expect ann.get("{film}/doubts").int_at("doubts.size") == 1

    expect ann.delete("{film}/doubts?expression=%3F").text_at("field") == "expression"
    expect ann.delete("{film}/doubts?expression={"a".repeat(401)}").status() == 400
  })
}
