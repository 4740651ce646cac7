import json
import tasks
import server/scenarios { kill, start, TestClient }
import ./clients {
  Team, add_film, add_passage, book_sitting, doubt, id_in, join_passages, rule, save_translation,
  sign_up, split_passage, with_server,
}
import ./regrouping { Join, Split }
import ./replies { columns, jobs, refusal_in, wordings }

with scenarios

test "passages are listed in the order of their times, and outlast a crash" {
  with_server(() => {
    ann = sign_up("ann")
    film = add_film(ann)
    first = add_passage(ann, film, 5_000, 6_000, "ii", "Yes.")
    _ = add_passage(ann, film, 1_000, 2_000, "aakka", "No.")
    kill()
    start([])
    expect ann.get("{film}/passages").text_at("passages.0.speech") == "aakka"

    expect ann.patch(first, `{"revision":1,"start_ms":0,"end_ms":900}`).text_at("translation")
      == "Yes."
    expect ann.get("{film}/passages").text_at("passages.0.speech") == "ii"
    expect ann.patch(first, `{"revision":2,"start_ms":900}`).status() == 400

    expect ann.delete("{first}?revision=2").status() == 204 and ann.get(first).status() == 404
  })
}

test "a batch with one bad passage saves nothing" {
  with_server(() => {
    ann = sign_up("ann")
    film = add_film(ann)
    good = `{"start_ms":0,"end_ms":900,"speech":"ii"}`
    bad = each(
      `{"start_ms":900,"end_ms":900,"speech":"ii"}`,
      `{"start_ms":-1,"end_ms":900,"speech":"ii"}`,
      `{"start_ms":0,"end_ms":900,"speech":"ii","translation":"a\u0000"}`,
    )

    expect ann.post("{film}/passages", "\{\"passages\":[{good},{bad}]}").status() == 400
    expect ann.get("{film}/passages").int_at("passages.size") == 0
  })
}

test "of two who reword a passage at once, one is told to read it again" {
  with_server(() => {
    ann = sign_up("ann")
    passage = add_passage(ann, add_film(ann), 0, 900, "ii", "")
    statuses = simulate(
      only: [],
      () => tasks.map_index(2, i => save_translation(ann, passage, 1, "Yes {i}").status()),
    )
    expect statuses.sorted() == [200, 409]
    expect ann.get(passage).text_at("translation")
      == if statuses[0] == 200 { "Yes 0" } else { "Yes 1" }
  })
}

test "a new translation doesn't keep the old one's short form" {
  with_server(() => {
    ann = sign_up("ann")
    passage = add_passage(ann, add_film(ann), 0, 900, "ii", "")
    expect save_translation(ann, passage, 1, "", "Yes.").status() == 400
    expect ann.put("{passage}/translation", `{"revision":1,"translation":"Yes","shortened":null}`)
        .status()
      == 400
    expect save_translation(ann, passage, 1, "Yes, it is so.", "Yes.").text_at("shortened")
      == "Yes."
    expect ann.put("{passage}/translation", `{"revision":2,"translation":"No."}`)
        .text_at("shortened")
      == ""
  })
}

const weather = "The weather is not at all what it used to be."

test "answering a ruling keeps the short form, until it's cleared or the translation changes" {
  with_server(() => {
    Team { owner, elder, elder_id, film } = Team()
    _ = owner.patch(film, `{"shot_changes_ms":[900,3200]}`)
    path = add_passage(owner, film, 1_000, 3_000, "sila", weather)
    _ = save_translation(owner, path, 1, weather, "The weather has changed.")
    ids = doubt(owner, film, "sila")
    _ = rule(elder, book_sitting(owner, film, elder_id), "The air", ids)

    expect save_translation(owner, path, 3, weather).int_at("revision") == 4
    if each(false, true) {
      kill()
      start([])
    }

    expect owner.get(path).text_at("shortened") == "The weather has changed."
    expect owner.get("{film}/tasks").json_at("is_finished") == "true"

    (saved, task) = if each(false, true) {
      (save_translation(owner, path, 4, weather, ""), "shorten|45|39")
    } else {
      (
        save_translation(owner, path, 4, "The world is not at all what it used to be."),
        "shorten|43|39",
      )
    }

    expect saved.text_at("shortened") == ""
    expect columns(owner.get("{film}/tasks"), "tasks", ["job", "characters", "room_for"]) == [task]
  })
}

// The first three differ only in what's hard to see.
const translations: List<Text> = ["We left.", "We left. ", "We le\u{ad}ft.", "We went."]
const short_forms: List<Text> = ["", " ", "Left.", "Went."]

type Choice = Int where 0 <= it <= 3

// With no `translation`, it sends the one that's stored.
data Save { translation: Choice?, shortened: Choice?, is_stale: Bool }
type Saves = List<Save> where it.size <= 8

test "a short form changes only if a save sends one, or changes the translation" (saves: Saves) {
  with_server(() => {
    ann = sign_up("ann")
    film = add_film(ann)
    path = add_passage(ann, film, 0, 4_000, "ii", "")
    var revision = 2, translation = translations[0], shortened = short_forms[2]
    _ = save_translation(ann, path, 1, translation, shortened)
    for save in saves {
      sent = if save.translation is some(at) { translations[at] } else { translation }
      short_form = save.shortened.map(at => short_forms[at])
      if save.is_stale {
        expect refusal_in(save_translation(ann, path, revision - 1, sent, short_form))
          == "409 stale_revision"
      } else {
        expect save_translation(ann, path, revision, sent, short_form).status() == 200
        if sent != translation { shortened = "" }
        if short_form is some(text) { shortened = text }
        (revision, translation) = (revision + 1, sent)
      }

      expect wordings(ann.get("{film}/passages")) == ["{revision}|{translation}|{shortened}"]
    }
  })
}

test "a correction or a deletion from before a join is refused, and erases nothing" {
  with_server(() => {
    Team { owner, elder, film, .. } = Team()
    bo = sign_up("bo")
    path = add_passage(owner, film, 0, 2_000, "sila una", "")
    whole = join_passages(owner, path, add_passage(owner, film, 2_000, 4_000, "siku nanuq", ""))
    expect whole.int_at("revision") == 2

    expect refusal_in(owner.delete("{path}?revision=1")) == "409 stale_revision"
    for query in ["", "?revision=", "?revision=x", "?revision=2.5"] {
      expect owner.delete("{path}{query}").status() == 400
    }

    for change in [`"speech":"Sila una."`, `"speaker":"A"`, `"start_ms":1`, `"end_ms":2100`] {
      expect refusal_in(owner.patch(path, "\{\"revision\":1,{change}}")) == "409 stale_revision"
      for revision in ["", `"revision":"x",`, `"revision":2.5,`, `"revision":null,`] {
        expect owner.patch(path, "\{{revision}{change}}").status() == 400
      }
    }

    for (client, status) in [(elder, 403), (bo, 404)] {
      for revision in ["1", "2", "null"] {
        expect client.patch(path, "\{\"revision\":{revision},\"speech\":\"ii\"}").status() == status
        expect client.delete("{path}?revision={revision}").status() == status
      }
    }

    expect owner.get(path).body == whole.body
    corrected = owner.patch(path, `{"revision":2,"speech":"Sila una, siku nanuq."}`)
    expect corrected.int_at("revision") == 3
    expect corrected.text_at("speech") == "Sila una, siku nanuq."
    expect owner.delete("{path}?revision=3").status() == 204 and owner.get(path).status() == 404
  })
}

test "a correction or a deletion from before a ruling is stale, whatever else is wrong with it" {
  with_server(() => {
    Team { owner, elder, elder_id, film } = Team()
    path = add_passage(owner, film, 0, 4_000, "una sila", "The weather.")
    ids = doubt(owner, film, "sila")
    _ = rule(elder, book_sitting(owner, film, elder_id), "The air", ids)
    expect refusal_in(owner.patch(path, `{"revision":1,"speech":"siku"}`)) == "409 stale_revision"
    expect refusal_in(owner.patch(path, `{"revision":2,"speech":"siku"}`)) == "409 speech_is_marked"

    // The passage might have ended later when it was read.
    expect refusal_in(owner.patch(path, `{"revision":1,"start_ms":4000}`)) == "409 stale_revision"
    expect refusal_in(owner.patch(path, `{"revision":2,"start_ms":4000}`)) == "400 bad_request"

    expect refusal_in(owner.delete("{path}?revision=1")) == "409 stale_revision"
    expect jobs(owner, film) == ["review|una sila"]
    expect owner.delete("{path}?revision=2").status() == 204
  })
}

// Each way to change a passage that someone has read.
type Write = delete | save | speech | speaker | time | split | join_next | join_previous

// Adds three passages, and returns their ids.
fn add_three(ann: TestClient, film: Str) -> List<Text> {
  List.filled_by(3, at => {
    copy id_in(add_passage(ann, film, at * 4_000, at * 4_000 + 4_000, "sila una", "The air."))
  })
}

// Changes the second of those passages, from this revision of it.
fn Write.send(self, ann: TestClient, film: Str, ids: [Text], revision: Int) -> scenarios.Reply {
  (path, read) = ("{film}/passages/{ids[1]}", json.object().put("revision", revision))
  match self {
    :delete => ann.delete("{path}?revision={revision}")
    :save => save_translation(ann, path, revision, "The sky.")
    :speech => ann.patch(path, read.put("speech", "siku una").finish())
    :speaker => ann.patch(path, read.put("speaker", "A").finish())
    :time => ann.patch(path, read.put("start_ms", 7_000).finish())
    :split => split_passage(ann, path, Split {
      revision,
      until_ms: 6_000,
      speech: "sila",
      translation: "The",
    })
    :join_next =>
      ann.post("{path}/join", json.encode(Join { revision, next: ids[2], next_revision: 1 }))
    :join_previous => {
      asked = Join { revision: 1, next: ids[1], next_revision: revision }
      ann.post("{film}/passages/{ids[0]}/join", json.encode(asked))
    }
  }
}

test "however a passage has changed, no request from its old revision changes anything" {
  with_server(() => {
    ann = sign_up("ann")
    film = add_film(ann)
    ids = add_three(ann, film)
    first = each(Write.all)
    expect first.send(ann, film, ids, 1).end is :status(200 | 201 | 204)

    saved = ann.get("{film}/passages").body
    for late in Write.all {
      reply = late.send(ann, film, ids, 1)
      expect ann.get("{film}/passages").body == saved
      is_gone = first is :delete | :join_previous or first is :join_next and late is :join_next
      expect refusal_in(reply) == if is_gone { "404 not_found" } else { "409 stale_revision" }
    }
  })
}

test "of any two changes at once from the same revision, just one is made" {
  with_server(() => {
    ann = sign_up("ann")
    film = add_film(ann)
    ids = add_three(ann, film)
    writes = [each(Write.delete, Write.speech), each(Write.all)]
    statuses = simulate(
      only: [],
      () => tasks.map_index(2, at => writes[at].send(ann, film, ids, 1).status()),
    )
    expect statuses.count(status => status is 200 | 201 | 204) == 1
    expect statuses.count(status => status is 404 | 409) == 1
  })
}
