// Tests of the whole server: who may use each route, and what's kept when something fails.
import json
import server/access_test { Customer }
import server/request_search
import server/scenarios { anonymous, Reply, TestClient }
import server/two_worlds
import ./clients {
  Team, add_interview, add_passage, add_to_crew, book_sitting, doubt, join_passages, respell_name,
  rule, save_translation, sign_up, split_passage, with_server,
}
import ./limits { Limits }
import ./regrouping { Split }

with scenarios

test "whatever fails, a ruling is saved whole or not at all, and a retry doesn't repeat it" {
  with_server(() => {
    Team { owner, elder, elder_id, film } = Team()
    (passages, occurrences) = add_interview(owner, film)
    sitting = book_sitting(owner, film, elder_id)
    keyed = elder.with_header("idempotency-key", "k")
    reply = simulate(() => rule(keyed, sitting, "wisdom", occurrences))

    saved = owner.get("{film}/rulings").int_at("rulings.size")
    if reply.end is :status(201) { expect saved == 1 }
    expect passages.all(passage => owner.get(passage).contains("wisdom") == (saved == 1))

    expect rule(keyed, sitting, "wisdom", occurrences).status() == 201
    expect owner.get("{film}/rulings").int_at("rulings.size") == 1
  })
}

// A collective with one film, which has been through each step once.
fn set_up_customer(name: Str) -> Customer {
  Team { owner, elder, elder_id, film } = Team(name)
  (passages, occurrences) = add_interview(owner, film, name)
  (translator, spare) = (sign_up("{name}_translator"), sign_up("{name}_spare"))
  _ = add_to_crew(owner, film, "{name}_translator", "translator")
  spare_id = add_to_crew(owner, film, "{name}_spare", "translator")
  limits = `"limits":{"min_duration_ms":1,"max_duration_ms":7000}`
  _ = owner.post("/films", "\{\"title\":\"Next by {name}\",{limits}}")

  // The access test patches any film with these fields, so they mustn't depend on its old limits.
  whole = json.object()
    .put("title", "Film by {name}")
    .put("shot_changes_ms", [3_000])
    .put("limits", Limits {})
  _ = owner.patch(film, whole.finish())
  _ = rule(elder, book_sitting(owner, film, elder_id, minutes: 2), "wisdom of {name}", [
    occurrences[0],
  ])
  _ = save_translation(translator, passages[0], 2, "wisdom of {name}")
  long = add_passage(translator, film, 20_000, 26_000, "ii {name}", "")
  _ = split_passage(translator, long, Split {
    revision: 1,
    until_ms: 23_000,
    resume_ms: 23_500,
    speech: "ii",
  })

  short = add_passage(translator, film, 30_000, 31_000, "ai {name}", "")
  _ = join_passages(
    translator,
    short,
    add_passage(translator, film, 31_000, 32_000, "ai", ""),
    "Ai {name}",
  )
  _ = add_passage(translator, film, 40_000, 43_000, "ii", "{name} went to Igloolik.")
  _ = respell_name(translator, film, "Igloolik", "Iglulik")
  Customer {
    people: [owner, translator, elder],
    refused: [
      (owner, "POST /films/:film/sittings/:id/rulings"),
      (translator, "POST /films/:film/sittings/:id/rulings"),
      (translator, "POST DELETE /films/:film/crew/*"),
      (translator, "DELETE /films/:film"),
      (elder, "POST PUT PATCH DELETE /films/:film/* except /films/:film/sittings/:id/*"),
    ],
    leavers: [(spare, owner.new_request("DELETE", "{film}/crew/{spare_id}", ""))],
  }
}

test "each route keeps collectives apart" {
  set_time_limit(5m)

  // An owner may add any member to a crew by name, since an elder may help several collectives.
  access_test.run(with_server, set_up_customer, [:shared_input("POST /films/:film/crew", "name")])
}

test "no sequence of requests breaks a rule" (seed: request_search.Seed) {
  request_search.run(with_server, seed, set_up_customer)
}

// The secret is made by the film's owner, who is given the paths of the film and of its sitting.
fn expect_hidden(make_secret: concurrent fn(TestClient, Str, Str) -> Reply) {
  two_worlds.run(with_server, worlds => {
    Team { owner, elder_id, film, .. } = Team()
    bo = sign_up("bo")
    _ = add_passage(owner, film, 1_000, 2_000, "sila", "")
    _ = doubt(owner, film, "sila")
    sitting = book_sitting(owner, film, elder_id)

    outsiders = [bo, anonymous()]
    _ = worlds.secretly(owner: owner, outsiders: outsiders, () => make_secret(owner, film, sitting))

    // These need several ids that agree, which the test can't find by itself.
    for outsider in outsiders {
      _ = outsider.post("{film}/sittings", json.object().put("elder", elder_id).finish())
      _ = outsider.post("{sitting}/close", "")
    }
  })
}

test "nobody outside the crew can tell what a film has" {
  set_time_limit(5m)
  expect_hidden((owner, film, sitting) => {
    _ = add_passage(owner, film, 0, 900, "nanuq", "")
    owner.post("{sitting}/close", "")  // So a doubt is waiting, and a booking could succeed.
  })
}

test "nobody outside the crew can tell whether a film exists" {
  set_time_limit(5m)
  expect_hidden((owner, film, _) => owner.delete(film))
}
