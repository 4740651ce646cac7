import json
import tasks
import server/scenarios { kill, start, TestClient }
import ./clients {
  Team, add_film, add_passage, book_sitting, doubt, id_in, join_passages, rule, save_translation,
  sign_up, split_passage, with_server,
}
import ./replies { columns, jobs, refusal_in, timed_flags, wordings }

with scenarios

test "passages are listed in the order of their times, and outlast a crash" {
  with_server(() => {
    ann = sign_up("ann")
    film = add_film(ann)
    first = add_passage(ann, film, 5_000, 6_000, "ii", "Yes.")
    _ = add_passage(ann, film, 1_000, 2_000, "aakka", "No.")
    kill()
    start([])
    expect ann.get("{film}/passages").text_at("passages.0.speech") == "aakka"

    expect ann.patch(first, `{"revision":1,"start_ms":0,"end_ms":900}`).text_at("translation")
      == "Yes."
    expect ann.get("{film}/passages").text_at("passages.0.speech") == "ii"
    expect ann.patch(first, `{"revision":2,"start_ms":900}`).status() == 400

    expect ann.delete("{first}?revision=2").status() == 204 and ann.get(first).status() == 404
  })
}

test "a batch with one bad passage saves nothing" {
  with_server(() => {
    ann = sign_up("ann")
    film = add_film(ann)
    good = `{"start_ms":0,"end_ms":900,"speech":"ii"}`
    bad = each(
      `{"start_ms":900,"end_ms":900,"speech":"ii"}`,
      `{"start_ms":-1,"end_ms":900,"speech":"ii"}`,
      `{"start_ms":0,"end_ms":900,"speech":"ii","translation":"a\u0000"}`,
    )

    expect ann.post("{film}/passages", "\{\"passages\":[{good},{bad}]}").status() == 400
    expect ann.get("{film}/passages").int_at("passages.size") == 0
  })
}

test "of two who reword a passage at once, one is told to read it again" {
  with_server(() => {
    ann = sign_up("ann")
    passage = add_passage(ann, add_film(ann), 0, 900, "ii", "")
    statuses = simulate(
      only: [],
      () => tasks.map_index(2, i => save_translation(ann, passage, 1, "Yes {i}").status()),
    )
    expect statuses.sorted() == [200, 409]
    expect ann.get(passage).text_at("translation")
      == if statuses[0] == 200 { "Yes 0" } else { "Yes 1" }
  })
}

test "a new translation doesn't keep the old one's short form" {
  with_server(() => {
    ann = sign_up("ann")
    passage = add_passage(ann, add_film(ann), 0, 900, "ii", "")
    expect save_translation(ann, passage, 1, "", "Yes.").status() == 400
    expect ann.put("{passage}/translation", `{"revision":1,"translation":"Yes","shortened":null}`)
        .status()
      == 400
    expect save_translation(ann, passage, 1, "Yes, it is so.", "Yes.").text_at("shortened")
      == "Yes."
    expect ann.put("{passage}/translation", `{"revision":2,"translation":"No."}`)
        .text_at("shortened")
      == ""
  })
}

const weather = "The weather is not at all what it used to be."

test "answering a ruling keeps the short form, until it's cleared or the translation changes" {
  with_server(() => {
    Team { owner, elder, elder_id, film } = Team()
    _ = owner.patch(film, `{"shot_changes_ms":[900,3200]}`)
    path = add_passage(owner, film, 1_000, 3_000, "sila", weather)
    _ = save_translation(owner, path, 1, weather, "The weather has changed.")
    ids = doubt(owner, film, "sila")
    _ = rule(elder, book_sitting(owner, film, elder_id), "The air", ids)

    expect save_translation(owner, path, 3, weather).int_at("revision") == 4
    if each(false, true) {
      kill()
      start([])
    }

    expect owner.get(path).text_at("shortened") == "The weather has changed."
    expect owner.get("{film}/tasks").json_at("is_finished") == "true"

    (saved, task) = if each(false, true) {
      (save_translation(owner, path, 4, weather, ""), "shorten|45|39")
    } else {
      (
        save_translation(owner, path, 4, "The world is not at all what it used to be."),
        "shorten|43|39",
      )
    }

    expect saved.text_at("shortened") == ""
    expect columns(owner.get("{film}/tasks"), "tasks", ["job", "characters", "room_for"]) == [task]
  })
}

// The first three differ only in what's hard to see.
const translations: List<Text> = ["We left.", "We left. ", "We le\u{ad}ft.", "We went."]
const short_forms: List<Text> = ["", " ", "Left.", "Went."]

type Choice = Int where 0 <= it <= 3

// With no `translation`, it sends the one that's stored.
data Save { translation: Choice?, shortened: Choice?, is_stale: Bool }
type Saves = List<Save> where it.size <= 8

test "a short form changes only if a save sends one, or changes the translation" (saves: Saves) {
  with_server(() => {
    ann = sign_up("ann")
    film = add_film(ann)
    path = add_passage(ann, film, 0, 4_000, "ii", "")
    var revision = 2, translation = translations[0], shortened = short_forms[2]
    _ = save_translation(ann, path, 1, translation, shortened)
    for save in saves {
      sent = if save.translation is some(at) { translations[at] } else { translation }
      short_form = save.shortened.map(at => short_forms[at])
      if save.is_stale {
        expect refusal_in(save_translation(ann, path, revision - 1, sent, short_form))
          == "409 stale_revision"
      } else {
        expect save_translation(ann, path, revision, sent, short_form).status() == 200
        if sent != translation { shortened = "" }
        if short_form is some(text) { shortened = text }
        (revision, translation) = (revision + 1, sent)
      }

      expect wordings(ann.get("{film}/passages")) == ["{revision}|{translation}|{shortened}"]
    }
  })
}

const dogs = "We went out with the dogs in the spring, and stayed until the ice broke up."

// Adds a long answer, and a question that interrupts it. Returns their paths.
fn add_interruption(owner: TestClient, film: Str) -> (Text, Text) {
  answer = add_passage(owner, film, 0, 12_000, "sila qimmiit...sila siku", dogs, "A")
  (answer, add_passage(owner, film, 6_000, 7_000, "Ilaa?", "Really?", "Q"))
}

const around_question = Split {
  revision: 1,
  until_ms: 5_800,
  resume_ms: 7_200,
  speech: "sila qimmiit...",
  translation: "We went out with the dogs in the spring,",
}

test "splitting an answer around a question finishes the film, and isn't repeated" {
  with_server(() => {
    Team { owner, film, .. } = Team()
    (answer, _) = add_interruption(owner, film)
    expect jobs(owner, film) == ["untangle|Ilaa?"]

    keyed = owner.with_header("idempotency-key", "k")
    parts = split_passage(keyed, answer, around_question)
    expect parts.status() == 201 and parts.text_at("passages.0.id") == id_in(answer)
    expect columns(parts, "passages", [
      "start_ms", "end_ms", "revision", "speaker", "speech", "translation",
    ])
      == [
        "0|5800|2|A|sila qimmiit...|We went out with the dogs in the spring,",
        "7200|12000|1|A|sila siku|and stayed until the ice broke up.",
      ]

    expect timed_flags(owner, film) == ["0|5800|[]", "6000|7000|[]", "7200|12000|[]"]
    expect owner.get("{film}/tasks").json_at("is_finished") == "true"

    expect split_passage(keyed, answer, around_question).body == parts.body
    expect refusal_in(split_passage(owner, answer, around_question)) == "409 stale_revision"
    expect owner.get("{film}/passages").int_at("passages.size") == 3
  })
}

test "a settled ruling goes with its words into the second part" {
  with_server(() => {
    Team { owner, elder, elder_id, film } = Team()
    (answer, _) = add_interruption(owner, film)
    _ = owner.post("{film}/doubts", `{"expression":"sila","question":"Air?"}`)
    ids = doubt(owner, film, "sila")
    sitting = book_sitting(owner, film, elder_id)
    ruling = rule(elder, sitting, "wisdom", [ids[1]]).text_at("id")
    expect refusal_in(split_passage(owner, answer, Split { ..around_question, revision: 2 }))
      == "409 awaits_review"

    _ = save_translation(owner, answer, 2, dogs)
    _ = owner.post("{sitting}/close", "")
    parts = split_passage(owner, answer, Split { ..around_question, revision: 3 })
    fields: List<Str> = ["id", "question", "before", "words", "after", "awaits_review"]
    expect columns(parts, "passages.0.occurrences", fields)
      == ["{ids[0]}|Air?||sila| qimmiit...|false"]
    expect columns(parts, "passages.1.occurrences", fields) == ["{ids[1]}|Air?||sila| siku|false"]
    expect not parts.json_at("passages.0").contains("ruling")
    expect columns(parts, "passages.1.occurrences", ["ruling.id", "ruling.meaning"])
      == ["{ruling}|wisdom"]
    expect timed_flags(owner, film) == [`0|5800|["in_doubt"]`, "6000|7000|[]", "7200|12000|[]"]

    shown = elder.get(sitting)
    expect columns(shown, "topics.0.contexts", ["occurrence"])
      == columns(parts, "passages", ["occurrences.0"])
    expect doubt(owner, film, "sila") == ids
  })
}

test "an open sitting follows a split, and its ruling reopens only the part that has the words" {
  with_server(() => {
    Team { owner, elder, elder_id, film } = Team()
    (answer, question) = add_interruption(owner, film)
    ids = doubt(owner, film, "sila")
    sitting = book_sitting(owner, film, elder_id)
    second =
      "{film}/passages/" + split_passage(owner, answer, around_question).text_at("passages.1.id")

    shown = elder.get(sitting)
    expect columns(shown, "topics.0.contexts", ["occurrence.id", "passage.speech"])
      == ["{ids[0]}|sila qimmiit...", "{ids[1]}|sila siku"]
    expect shown.int_at("estimated_seconds") == 120
    expect shown.text_at("topics.0.contexts.1.previous.speech") == "Ilaa?"
    expect refusal_in(owner.post("{film}/sittings", json.object().put("elder", elder_id).finish()))
      == "409 nothing_to_ask"

    expect rule(elder, sitting, "wisdom", [ids[1]]).status() == 201
    expect jobs(owner, film) == ["review|sila siku", "ask_elder|sila qimmiit..."]
    expect refusal_in(join_passages(owner, question, second)) == "409 awaits_review"
  })
}

test "a split that's refused names what's wrong, and changes nothing" {
  with_server(() => {
    Team { owner, elder, film, .. } = Team()
    (answer, _) = add_interruption(owner, film)
    _ = doubt(owner, film, "qimmiit sila")
    before = owner.get("{film}/passages").body
    wrong: List<(Text, Split)> = [
      ("speech", Split { ..around_question, speech: "sila qimm" }),
      ("speech", Split { ..around_question, speech: "sila qimmiit." }),
      ("speech", Split { ..around_question, speech: "Sila" }),
      ("speech", Split { ..around_question, speech: "sila qimmiit...sila siku" }),
      ("speech", Split { ..around_question, speech: "sila\u{0}" }),
      ("translation", Split { ..around_question, translation: "" }),
      (
        "translation",
        Split { ..around_question, translation: "We went out with the dogs in the spring" },
      ),
      ("shortened", Split { ..around_question, shortened: "We went" }),
      ("until_ms", Split { ..around_question, until_ms: 0 }),
      ("until_ms", Split { ..around_question, until_ms: -1 }),
      ("resume_ms", Split { ..around_question, resume_ms: 5_799 }),
      ("resume_ms", Split { ..around_question, resume_ms: 12_000 }),
    ]

    for (field, at) in wrong {
      reply = split_passage(owner, answer, at)
      expect refusal_in(reply) == "400 bad_split" and reply.text_at("message").starts_with(field)
    }

    expect refusal_in(
      owner.post("{answer}/split", `{"revision":1,"until_ms":5800,"speech":"sila"}`)
    ) == "400 bad_split"
    expect refusal_in(split_passage(owner, answer, around_question)) == "409 splits_occurrence"
    expect split_passage(elder, answer, around_question).status() == 403
    expect split_passage(sign_up("bo"), answer, around_question).status() == 404
    expect split_passage(owner, "{film}/passages/none", around_question).status() == 404
    expect owner.get("{film}/passages").body == before
  })
}

const good_year = "That was a very good year for hunting seals."

// Adds three passages, of which the second is too brief to read, and returns their paths.
fn add_seal_talk(ann: TestClient, film: Str) -> (Text, Text, Text) {
  first = add_passage(ann, film, 0, 3_000, "Nattiqsiuqtugut", good_year, "A")
  _ = save_translation(ann, first, 1, good_year, "It was a good year for seals.")
  second = add_passage(ann, film, 3_050, 3_400, "Ii", "Yes.", "A")
  (first, second, add_passage(ann, film, 3_450, 6_000, "Arraagu?", "And the next year?", "Q"))
}

test "joining a brief passage to its neighbor finishes the film, and a split undoes that" {
  with_server(() => {
    ann = sign_up("ann")
    film = add_film(ann)
    (first, second, _) = add_seal_talk(ann, film)
    fields: List<Str> = ["start_ms", "end_ms", "lines", "flags"]
    at_first = columns(ann.get("{film}/subtitles"), "subtitles", fields)
    expect jobs(ann, film) == ["retime|Ii"]

    whole = join_passages(ann, first, second)
    expect whole.status() == 200 and whole.body == ann.get(first).body
    expect whole.int_at("revision") == 3 and whole.text_at("speaker") == "A"
    expect whole.int_at("start_ms") == 0 and whole.int_at("end_ms") == 3_400
    expect whole.text_at("speech") == "Nattiqsiuqtugut Ii"
    expect whole.text_at("translation") == "{good_year} Yes."
    expect whole.text_at("shortened") == "It was a good year for seals. Yes."
    expect timed_flags(ann, film) == ["0|3370|[]", "3450|6000|[]"]
    expect ann.get("{film}/tasks").json_at("is_finished") == "true"
    expect ann.get(second).status() == 404

    parts = split_passage(ann, first, Split {
      revision: 3,
      until_ms: 3_000,
      resume_ms: 3_050,
      speech: "Nattiqsiuqtugut",
      translation: good_year,
      shortened: "It was a good year for seals.",
    })

    expect columns(parts, "passages", ["translation", "shortened"])[1] == "Yes.|Yes."
    expect columns(ann.get("{film}/subtitles"), "subtitles", fields) == at_first
  })
}

test "only neighbors are joined, and two speakers only under one name" {
  with_server(() => {
    Team { owner, elder, film, .. } = Team()
    (first, second, third) = add_seal_talk(owner, film)
    elsewhere = add_passage(owner, add_film(owner), 3_010, 3_020, "Ii", "Yes.", "A")
    before = owner.get("{film}/passages").body

    for (one, other) in [(first, third), (first, first), (second, first), (third, first)] {
      expect refusal_in(join_passages(owner, one, other)) == "409 not_next"
    }

    expect refusal_in(join_passages(owner, second, third)) == "409 different_speakers"
    expect join_passages(owner, first, elsewhere).status() == 404
    expect join_passages(elder, first, second).status() == 403
    stale = json.encode(Join { revision: 2, next: id_in(second), next_revision: 2 })
    expect refusal_in(owner.post("{first}/join", stale)) == "409 stale_revision"
    expect sign_up("bo").post("{first}/join", stale).status() == 404
    expect owner.get("{film}/passages").body == before

    expect join_passages(owner, second, third, "A and Q").text_at("speaker") == "A and Q"
  })
}

test "two passages are joined if both are translated or neither is, and end at the later end" {
  with_server(() => {
    ann = sign_up("ann")
    film = add_film(ann)
    (first, second) = each(("Yes.", ""), ("", "Yes."), ("", ""))
    reply = join_passages(
      ann,
      add_passage(ann, film, 0, 9_000, "ii", first),
      add_passage(ann, film, 2_000, 3_000, "ai", second),
    )
    if first != second {
      expect refusal_in(reply) == "409 half_translated"
    } else {
      expect reply.int_at("start_ms") == 0 and reply.int_at("end_ms") == 9_000
      expect jobs(ann, film) == ["translate|ii ai"]
    }
  })
}

test "a joined speech may have 4,000 bytes" {
  with_server(() => {
    ann = sign_up("ann")
    film = add_film(ann)
    first = add_passage(ann, film, 0, 900, "a".repeat(2_000), "")
    second = add_passage(ann, film, 1_000, 1_900, "a".repeat(2_000), "")
    expect refusal_in(join_passages(ann, first, second)) == "409 too_long"

    _ = ann.patch(
      second,
      json.object().put("revision", 1).put("speech", "a".repeat(1_999)).finish(),
    )
    expect join_passages(ann, first, second).text_at("speech").size == 4_000
  })
}

test "a join that would pass the film's quota of doubts is refused" {
  with_server(() => {
    ann = sign_up("ann")
    film = add_film(ann)
    first = add_passage(ann, film, 0, 900, "a ".repeat(1_000), "")
    second = add_passage(ann, film, 1_000, 1_900, "b".repeat(2_000), "")
    _ = ann.post("{film}/doubts", `{"expression":"a"}`)
    asked = json.encode(Join { revision: 1, next: id_in(second), next_revision: 1 })
    expect refusal_in(ann.post("{first}/join", asked)) == "409 too_many_doubts"
    expect ann.get(second).status() == 200
  })
}

test "whatever fails, a split or a join is saved whole or not at all, and a retry doesn't repeat it" {
  with_server(() => {
    Team { owner, film, .. } = Team()
    (answer, question) = add_interruption(owner, film)
    ids = doubt(owner, film, "sila")
    speeches = columns(owner.get("{film}/passages"), "passages", ["speech"])
    (route, body, wanted): (Str, Text, List<Text>) = if each(false, true) {
      ("split", json.encode(around_question), ["sila qimmiit...", "Ilaa?", "sila siku"])
    } else {
      asked = Join { revision: 1, next: id_in(question), next_revision: 1, speaker: "A and Q" }
      ("join", json.encode(asked), ["sila qimmiit...sila siku Ilaa?"])
    }

    keyed = owner.with_header("idempotency-key", "k")
    reply = simulate(() => keyed.post("{answer}/{route}", body))
    saved = columns(owner.get("{film}/passages"), "passages", ["speech"])
    expect saved == wanted or saved == speeches and reply.end is not :status(200 | 201)

    expect keyed.post("{answer}/{route}", body).status() == if route == "split" { 201 } else { 200 }
    expect columns(owner.get("{film}/passages"), "passages", ["speech"]) == wanted
    expect columns(owner.get("{film}/doubts"), "doubts.0.occurrences", ["id"]) == ids
  })
}

test "of two joins at once that share a passage, only one is made" {
  with_server(() => {
    ann = sign_up("ann")
    film = add_film(ann)
    paths = List.filled_by(3, at => add_passage(ann, film, at, at + 1, "{at}", ""))
    statuses = simulate(only: [], () => tasks.map_index(2, at => {
      asked = Join { revision: 1, next: id_in(paths[at + 1]), next_revision: 1 }
      ann.post("{paths[at]}/join", json.encode(asked)).status()
    }))

    speeches = columns(ann.get("{film}/passages"), "passages", ["speech"])
    expect statuses == [200, 404] and speeches == ["0 1", "2"]
      or statuses == [409, 200] and speeches == ["0", "1 2"]
  })
}

test "a ruling that comes at the same time as a split reaches just its own words" {
  with_server(() => {
    Team { owner, elder, elder_id, film } = Team()
    (answer, _) = add_interruption(owner, film)
    ids = doubt(owner, film, "sila")
    sitting = book_sitting(owner, film, elder_id)
    statuses = simulate(only: [], () => tasks.map_index(2, at => {
      if at == 0 {
        rule(elder, sitting, "wisdom", [ids[1]]).status()
      } else {
        split_passage(owner, answer, around_question).status()
      }
    }))

    reopened = jobs(owner, film)[0]
    expect statuses == [201, 201] and reopened == "review|sila siku"
      or statuses == [201, 409] and reopened == "review|sila qimmiit...sila siku"
    expect columns(elder.get(sitting), "topics.0.contexts", ["occurrence.awaits_review"])
      == ["false", "true"]
  })
}

test "a correction or a deletion from before a join is refused, and erases nothing" {
  with_server(() => {
    Team { owner, elder, film, .. } = Team()
    bo = sign_up("bo")
    path = add_passage(owner, film, 0, 2_000, "sila una", "")
    whole = join_passages(owner, path, add_passage(owner, film, 2_000, 4_000, "siku nanuq", ""))
    expect whole.int_at("revision") == 2

    expect refusal_in(owner.delete("{path}?revision=1")) == "409 stale_revision"
    for query in ["", "?revision=", "?revision=x", "?revision=2.5"] {
      expect owner.delete("{path}{query}").status() == 400
    }

    for change in [`"speech":"Sila una."`, `"speaker":"A"`, `"start_ms":1`, `"end_ms":2100`] {
      expect refusal_in(owner.patch(path, "\{\"revision\":1,{change}}")) == "409 stale_revision"
      for revision in ["", `"revision":"x",`, `"revision":2.5,`, `"revision":null,`] {
        expect owner.patch(path, "\{{revision}{change}}").status() == 400
      }
    }

    for (client, status) in [(elder, 403), (bo, 404)] {
      for revision in ["1", "2", "null"] {
        expect client.patch(path, "\{\"revision\":{revision},\"speech\":\"ii\"}").status() == status
        expect client.delete("{path}?revision={revision}").status() == status
      }
    }

    expect owner.get(path).body == whole.body
    corrected = owner.patch(path, `{"revision":2,"speech":"Sila una, siku nanuq."}`)
    expect corrected.int_at("revision") == 3
    expect corrected.text_at("speech") == "Sila una, siku nanuq."
    expect owner.delete("{path}?revision=3").status() == 204 and owner.get(path).status() == 404
  })
}

test "a correction or a deletion from before a ruling is stale, whatever else is wrong with it" {
  with_server(() => {
    Team { owner, elder, elder_id, film } = Team()
    path = add_passage(owner, film, 0, 4_000, "una sila", "The weather.")
    ids = doubt(owner, film, "sila")
    _ = rule(elder, book_sitting(owner, film, elder_id), "The air", ids)
    expect refusal_in(owner.patch(path, `{"revision":1,"speech":"siku"}`)) == "409 stale_revision"
    expect refusal_in(owner.patch(path, `{"revision":2,"speech":"siku"}`)) == "409 speech_is_marked"

    // The passage might have ended later when it was read.
    expect refusal_in(owner.patch(path, `{"revision":1,"start_ms":4000}`)) == "409 stale_revision"
    expect refusal_in(owner.patch(path, `{"revision":2,"start_ms":4000}`)) == "400 bad_request"

    expect refusal_in(owner.delete("{path}?revision=1")) == "409 stale_revision"
    expect jobs(owner, film) == ["review|una sila"]
    expect owner.delete("{path}?revision=2").status() == 204
  })
}

// Each way to change a passage that someone has read.
type Write = delete | save | speech | speaker | time | split | join_next | join_previous

// Adds three passages, and returns their ids.
fn add_three(ann: TestClient, film: Str) -> List<Text> {
  List.filled_by(3, at => {
    copy id_in(add_passage(ann, film, at * 4_000, at * 4_000 + 4_000, "sila una", "The air."))
  })
}

// Changes the second of those passages, from this revision of it.
fn Write.send(self, ann: TestClient, film: Str, ids: [Text], revision: Int) -> scenarios.Reply {
  (path, read) = ("{film}/passages/{ids[1]}", json.object().put("revision", revision))
  match self {
    :delete => ann.delete("{path}?revision={revision}")
    :save => save_translation(ann, path, revision, "The sky.")
    :speech => ann.patch(path, read.put("speech", "siku una").finish())
    :speaker => ann.patch(path, read.put("speaker", "A").finish())
    :time => ann.patch(path, read.put("start_ms", 7_000).finish())
    :split => split_passage(ann, path, Split {
      revision,
      until_ms: 6_000,
      speech: "sila",
      translation: "The",
    })
    :join_next =>
      ann.post("{path}/join", json.encode(Join { revision, next: ids[2], next_revision: 1 }))
    :join_previous => {
      asked = Join { revision: 1, next: ids[1], next_revision: revision }
      ann.post("{film}/passages/{ids[0]}/join", json.encode(asked))
    }
  }
}

test "however a passage has changed, no request from its old revision changes anything" {
  with_server(() => {
    ann = sign_up("ann")
    film = add_film(ann)
    ids = add_three(ann, film)
    first = each(Write.all)
    expect first.send(ann, film, ids, 1).end is :status(200 | 201 | 204)

    saved = ann.get("{film}/passages").body
    for late in Write.all {
      reply = late.send(ann, film, ids, 1)
      expect ann.get("{film}/passages").body == saved
      is_gone = first is :delete | :join_previous or first is :join_next and late is :join_next
      expect refusal_in(reply) == if is_gone { "404 not_found" } else { "409 stale_revision" }
    }
  })
}

test "of any two changes at once from the same revision, just one is made" {
  with_server(() => {
    ann = sign_up("ann")
    film = add_film(ann)
    ids = add_three(ann, film)
    writes = [each(Write.delete, Write.speech), each(Write.all)]
    statuses = simulate(
      only: [],
      () => tasks.map_index(2, at => writes[at].send(ann, film, ids, 1).status()),
    )
    expect statuses.count(status => status is 200 | 201 | 204) == 1
    expect statuses.count(status => status is 404 | 409) == 1
  })
}

type Gap = Int where 1 <= it <= 4
type Word = Int where 0 <= it <= 4

// `regroup` joins the passages on each side of that gap between words, or splits the one across it.
type Step = regroup(Gap) | rule_on(Word) | settle(Word)
type Steps = List<Step> where it.size <= 12

// A slow model of a film of five words, each of which is an occurrence of `sila`.
data Model {
  starts: List<Int> = [0],  // the first word of each passage
  meanings: List<Text> = List.filled(5, ""),
  awaiting: Set<Int> = Set(),
}

const spoken: List<Text> = ["Sila...", "sila,", "sila”—", "SILA?", "sila"]

fn Model.passage_of(self, word: Int) -> Int { @starts.count(first => first <= word) - 1 }

fn Model.words_in(self, passage: Int) -> List<Int> {
  List.filled_by(5, word => word).filter(word => @passage_of(word) == passage)
}

fn Model.is_reopened(self, word: Int) -> Bool {
  @words_in(@passage_of(word)).any(each => @awaiting.has(each))
}

fn translated(words: [Int]) -> Text { words.map(word => "w{word}").join(" ") }

test "after any splits, joins and rulings, each word has its own occurrence and ruling" (
  steps: Steps,
) {
  with_server(() => {
    Team { owner, elder, elder_id, film } = Team()
    _ = add_passage(owner, film, 0, 10_000, spoken.join(""), translated([0, 1, 2, 3, 4]))
    ids = doubt(owner, film, "sila")
    sitting = book_sitting(owner, film, elder_id)
    var model = Model {}
    for number, step in steps {
      listed = owner.get("{film}/passages")
      paths = columns(listed, "passages", ["id"]).map(id => "{film}/passages/{id}")
      match step {
        :regroup(gap) => {
          at = model.passage_of(gap - 1)
          is_join = model.starts.has(gap)
          reply = if is_join {
            join_passages(owner, paths[at], paths[at + 1])
          } else {
            split_passage(owner, paths[at], Split {
              revision: listed.int_at("passages.{at}.revision"),
              until_ms: gap * 2_000,
              speech: listed.text_at("passages.{at}.occurrences.{gap - model.starts[at]}.before"),
              translation: translated(model.words_in(at).filter(word => word < gap)),
            })
          }

          if model.is_reopened(gap - 1) or model.is_reopened(gap) {
            expect refusal_in(reply) == "409 awaits_review"
          } else if is_join {
            _ = model.starts.remove(at + 1)
          } else {
            model.starts.insert(at + 1, gap)
          }
        }
        :rule_on(word) => {
          expect rule(elder, sitting, "meaning {number}", [ids[word]]).status() == 201
          model.meanings[word] = "meaning {number}"
          model.awaiting.add(word)
        }
        :settle(word) => {
          at = model.passage_of(word)
          revision = listed.int_at("passages.{at}.revision")
          _ = save_translation(owner, paths[at], revision, translated(model.words_in(at)))
          model.awaiting = model.awaiting.difference(Set.of(model.words_in(at)))
        }
      }
    }

    expect owner.get("{film}/passages").int_at("passages.size") == model.starts.size
    expect doubt(owner, film, "sila") == ids
    shown = json.parse(elder.get(sitting).body)
    for word in 0..5 {
      context = shown.at("topics").item(0).at("contexts").item(word)
      (occurrence, words) = (context.at("occurrence"), model.words_in(model.passage_of(word)))
      expect occurrence.at("id").text() == ids[word]
        and occurrence.at("words").text() == spoken[word]
      expect occurrence.at("before").text().replace(" ", "") == spoken[words[0]..word].join("")
      expect occurrence.at("after").text().replace(" ", "")
        == spoken[word + 1..words[0] + words.size].join("")
      expect (occurrence.at("ruling").at("meaning").opt_text() else "") == model.meanings[word]
      expect occurrence.at("awaits_review").bool() == model.awaiting.has(word)
      expect context.at("passage").at("translation").text() == translated(words)
    }
  })
}
