import json
import tasks
import server/scenarios { TestClient }
import ./clients {
  Team, add_film, add_passage, book_sitting, doubt, id_in, join_passages, rule, save_translation,
  sign_up, split_passage, with_server,
}
import ./replies { columns, jobs, refusal_in, timed_flags }

with scenarios

const dogs = "We went out with the dogs in the spring, and stayed until the ice broke up."

// Adds a long answer, and a question that interrupts it. Returns their paths.
fn add_interruption(owner: TestClient, film: Str) -> (Text, Text) {
  answer = add_passage(owner, film, 0, 12_000, "sila qimmiit...sila siku", dogs, "A")
  (answer, add_passage(owner, film, 6_000, 7_000, "Ilaa?", "Really?", "Q"))
}

const around_question = Split {
  revision: 1,
  until_ms: 5_800,
  resume_ms: 7_200,
  speech: "sila qimmiit...",
  translation: "We went out with the dogs in the spring,",
}

test "splitting an answer around a question finishes the film, and isn't repeated" {
  with_server(() => {
    Team { owner, film, .. } = Team()
    (answer, _) = add_interruption(owner, film)
    expect jobs(owner, film) == ["untangle|Ilaa?"]

    keyed = owner.with_header("idempotency-key", "k")
    parts = split_passage(keyed, answer, around_question)
    expect parts.status() == 201 and parts.text_at("passages.0.id") == id_in(answer)
    expect columns(parts, "passages", [
      "start_ms", "end_ms", "revision", "speaker", "speech", "translation",
    ])
      == [
        "0|5800|2|A|sila qimmiit...|We went out with the dogs in the spring,",
        "7200|12000|1|A|sila siku|and stayed until the ice broke up.",
      ]

    expect timed_flags(owner, film) == ["0|5800|[]", "6000|7000|[]", "7200|12000|[]"]
    expect owner.get("{film}/tasks").json_at("is_finished") == "true"

    expect split_passage(keyed, answer, around_question).body == parts.body
    expect refusal_in(split_passage(owner, answer, around_question)) == "409 stale_revision"
    expect owner.get("{film}/passages").int_at("passages.size") == 3
  })
}

test "a settled ruling goes with its words into the second part" {
  with_server(() => {
    Team { owner, elder, elder_id, film } = Team()
    (answer, _) = add_interruption(owner, film)
    _ = owner.post("{film}/doubts", `{"expression":"sila","question":"Air?"}`)
    ids = doubt(owner, film, "sila")
    sitting = book_sitting(owner, film, elder_id)
    ruling = rule(elder, sitting, "wisdom", [ids[1]]).text_at("id")
    expect refusal_in(split_passage(owner, answer, Split { ..around_question, revision: 2 }))
      == "409 awaits_review"

    _ = save_translation(owner, answer, 2, dogs)
    _ = owner.post("{sitting}/close", "")
    parts = split_passage(owner, answer, Split { ..around_question, revision: 3 })
    fields: List<Str> = ["id", "question", "before", "words", "after", "awaits_review"]
    expect columns(parts, "passages.0.occurrences", fields)
      == ["{ids[0]}|Air?||sila| qimmiit...|false"]
    expect columns(parts, "passages.1.occurrences", fields) == ["{ids[1]}|Air?||sila| siku|false"]
    expect not parts.json_at("passages.0").contains("ruling")
    expect columns(parts, "passages.1.occurrences", ["ruling.id", "ruling.meaning"])
      == ["{ruling}|wisdom"]
    expect timed_flags(owner, film) == [`0|5800|["in_doubt"]`, "6000|7000|[]", "7200|12000|[]"]

    shown = elder.get(sitting)
    expect columns(shown, "topics.0.contexts", ["occurrence"])
      == columns(parts, "passages", ["occurrences.0"])
    expect doubt(owner, film, "sila") == ids
  })
}

test "an open sitting follows a split, and its ruling reopens only the part that has the words" {
  with_server(() => {
    Team { owner, elder, elder_id, film } = Team()
    (answer, question) = add_interruption(owner, film)
    ids = doubt(owner, film, "sila")
    sitting = book_sitting(owner, film, elder_id)
    second =
      "{film}/passages/" + split_passage(owner, answer, around_question).text_at("passages.1.id")

    shown = elder.get(sitting)
    expect columns(shown, "topics.0.contexts", ["occurrence.id", "passage.speech"])
      == ["{ids[0]}|sila qimmiit...", "{ids[1]}|sila siku"]
    expect shown.int_at("estimated_seconds") == 120
    expect shown.text_at("topics.0.contexts.1.previous.speech") == "Ilaa?"
    expect refusal_in(owner.post("{film}/sittings", json.object().put("elder", elder_id).finish()))
      == "409 nothing_to_ask"

    expect rule(elder, sitting, "wisdom", [ids[1]]).status() == 201
    expect jobs(owner, film) == ["review|sila siku", "ask_elder|sila qimmiit..."]
    expect refusal_in(join_passages(owner, question, second)) == "409 awaits_review"
  })
}

test "a split that's refused names what's wrong, and changes nothing" {
  with_server(() => {
    Team { owner, elder, film, .. } = Team()
    (answer, _) = add_interruption(owner, film)
    _ = doubt(owner, film, "qimmiit sila")
    before = owner.get("{film}/passages").body
    wrong: List<(Text, Split)> = [
      ("speech", Split { ..around_question, speech: "sila qimm" }),
      ("speech", Split { ..around_question, speech: "sila qimmiit." }),
      ("speech", Split { ..around_question, speech: "Sila" }),
      ("speech", Split { ..around_question, speech: "sila qimmiit...sila siku" }),
      ("speech", Split { ..around_question, speech: "sila\u{0}" }),
      ("translation", Split { ..around_question, translation: "" }),
      (
        "translation",
        Split { ..around_question, translation: "We went out with the dogs in the spring" },
      ),
      ("shortened", Split { ..around_question, shortened: "We went" }),
      ("until_ms", Split { ..around_question, until_ms: 0 }),
      ("until_ms", Split { ..around_question, until_ms: -1 }),
      ("resume_ms", Split { ..around_question, resume_ms: 5_799 }),
      ("resume_ms", Split { ..around_question, resume_ms: 12_000 }),
    ]

    for (field, at) in wrong {
      reply = split_passage(owner, answer, at)
      expect refusal_in(reply) == "400 bad_split" and reply.text_at("message").starts_with(field)
    }

    expect refusal_in(
      owner.post("{answer}/split", `{"revision":1,"until_ms":5800,"speech":"sila"}`)
    ) == "400 bad_split"
    expect refusal_in(split_passage(owner, answer, around_question)) == "409 splits_occurrence"
    expect split_passage(elder, answer, around_question).status() == 403
    expect split_passage(sign_up("bo"), answer, around_question).status() == 404
    expect split_passage(owner, "{film}/passages/none", around_question).status() == 404
    expect owner.get("{film}/passages").body == before
  })
}

const good_year = "That was a very good year for hunting seals."

// Adds three passages, of which the second is too brief to read, and returns their paths.
fn add_seal_talk(ann: TestClient, film: Str) -> (Text, Text, Text) {
  first = add_passage(ann, film, 0, 3_000, "Nattiqsiuqtugut", good_year, "A")
  _ = save_translation(ann, first, 1, good_year, "It was a good year for seals.")
  second = add_passage(ann, film, 3_050, 3_400, "Ii", "Yes.", "A")
  (first, second, add_passage(ann, film, 3_450, 6_000, "Arraagu?", "And the next year?", "Q"))
}

test "joining a brief passage to its neighbor finishes the film, and a split undoes that" {
  with_server(() => {
    ann = sign_up("ann")
    film = add_film(ann)
    (first, second, _) = add_seal_talk(ann, film)
    fields: List<Str> = ["start_ms", "end_ms", "lines", "flags"]
    at_first = columns(ann.get("{film}/subtitles"), "subtitles", fields)
    expect jobs(ann, film) == ["retime|Ii"]

    whole = join_passages(ann, first, second)
    expect whole.status() == 200 and whole.body == ann.get(first).body
    expect whole.int_at("revision") == 3 and whole.text_at("speaker") == "A"
    expect whole.int_at("start_ms") == 0 and whole.int_at("end_ms") == 3_400
    expect whole.text_at("speech") == "Nattiqsiuqtugut Ii"
    expect whole.text_at("translation") == "{good_year} Yes."
    expect whole.text_at("shortened") == "It was a good year for seals. Yes."
    expect timed_flags(ann, film) == ["0|3370|[]", "3450|6000|[]"]
    expect ann.get("{film}/tasks").json_at("is_finished") == "true"
    expect ann.get(second).status() == 404

    parts = split_passage(ann, first, Split {
      revision: 3,
      until_ms: 3_000,
      resume_ms: 3_050,
      speech: "Nattiqsiuqtugut",
      translation: good_year,
      shortened: "It was a good year for seals.",
    })

    expect columns(parts, "passages", ["translation", "shortened"])[1] == "Yes.|Yes."
    expect columns(ann.get("{film}/subtitles"), "subtitles", fields) == at_first
  })
}

test "only neighbors are joined, and two speakers only under one name" {
  with_server(() => {
    Team { owner, elder, film, .. } = Team()
    (first, second, third) = add_seal_talk(owner, film)
    elsewhere = add_passage(owner, add_film(owner), 3_010, 3_020, "Ii", "Yes.", "A")
    before = owner.get("{film}/passages").body

    for (one, other) in [(first, third), (first, first), (second, first), (third, first)] {
      expect refusal_in(join_passages(owner, one, other)) == "409 not_next"
    }

    expect refusal_in(join_passages(owner, second, third)) == "409 different_speakers"
    expect join_passages(owner, first, elsewhere).status() == 404
    expect join_passages(elder, first, second).status() == 403
    stale = json.encode(Join { revision: 2, next: id_in(second), next_revision: 2 })
    expect refusal_in(owner.post("{first}/join", stale)) == "409 stale_revision"
    expect sign_up("bo").post("{first}/join", stale).status() == 404
    expect owner.get("{film}/passages").body == before

    expect join_passages(owner, second, third, "A and Q").text_at("speaker") == "A and Q"
  })
}

test "two passages are joined if both are translated or neither is, and end at the later end" {
  with_server(() => {
    ann = sign_up("ann")
    film = add_film(ann)
    (first, second) = each(("Yes.", ""), ("", "Yes."), ("", ""))
    reply = join_passages(
      ann,
      add_passage(ann, film, 0, 9_000, "ii", first),
      add_passage(ann, film, 2_000, 3_000, "ai", second),
    )
    if first != second {
      expect refusal_in(reply) == "409 half_translated"
    } else {
      expect reply.int_at("start_ms") == 0 and reply.int_at("end_ms") == 9_000
      expect jobs(ann, film) == ["translate|ii ai"]
    }
  })
}

test "a joined speech may have 4,000 bytes" {
  with_server(() => {
    ann = sign_up("ann")
    film = add_film(ann)
    first = add_passage(ann, film, 0, 900, "a".repeat(2_000), "")
    second = add_passage(ann, film, 1_000, 1_900, "a".repeat(2_000), "")
    refused = join_passages(ann, first, second)
    expect refusal_in(refused) == "409 too_long" and refused.contains("a joined text")

    _ = ann.patch(
      second,
      json.object().put("revision", 1).put("speech", "a".repeat(1_999)).finish(),
    )
    expect join_passages(ann, first, second).text_at("speech").size == 4_000
  })
}

test "a join that would pass the film's quota of doubts is refused" {
  with_server(() => {
    ann = sign_up("ann")
    film = add_film(ann)
    first = add_passage(ann, film, 0, 900, "a ".repeat(1_000), "")
    second = add_passage(ann, film, 1_000, 1_900, "b".repeat(2_000), "")
    _ = ann.post("{film}/doubts", `{"expression":"a"}`)
    asked = json.encode(Join { revision: 1, next: id_in(second), next_revision: 1 })
    expect refusal_in(ann.post("{first}/join", asked)) == "409 too_many_doubts"
    expect ann.get(second).status() == 200
  })
}

test "whatever fails, a split or a join is saved whole or not at all, and a retry doesn't repeat it" {
  with_server(() => {
    Team { owner, film, .. } = Team()
    (answer, question) = add_interruption(owner, film)
    ids = doubt(owner, film, "sila")
    speeches = columns(owner.get("{film}/passages"), "passages", ["speech"])
    (route, body, wanted): (Str, Text, List<Text>) = if each(false, true) {
      ("split", json.encode(around_question), ["sila qimmiit...", "Ilaa?", "sila siku"])
    } else {
      asked = Join { revision: 1, next: id_in(question), next_revision: 1, speaker: "A and Q" }
      ("join", json.encode(asked), ["sila qimmiit...sila siku Ilaa?"])
    }

    keyed = owner.with_header("idempotency-key", "k")
    reply = simulate(() => keyed.post("{answer}/{route}", body))
    saved = columns(owner.get("{film}/passages"), "passages", ["speech"])
    expect saved == wanted or saved == speeches and reply.end is not :status(200 | 201)

    expect keyed.post("{answer}/{route}", body).status() == if route == "split" { 201 } else { 200 }
    expect columns(owner.get("{film}/passages"), "passages", ["speech"]) == wanted
    expect columns(owner.get("{film}/doubts"), "doubts.0.occurrences", ["id"]) == ids
  })
}

test "of two joins at once that share a passage, only one is made" {
  with_server(() => {
    ann = sign_up("ann")
    film = add_film(ann)
    paths = List.filled_by(3, at => add_passage(ann, film, at, at + 1, "{at}", ""))
    statuses = simulate(only: [], () => tasks.map_index(2, at => {
      asked = Join { revision: 1, next: id_in(paths[at + 1]), next_revision: 1 }
      ann.post("{paths[at]}/join", json.encode(asked)).status()
    }))

    speeches = columns(ann.get("{film}/passages"), "passages", ["speech"])
    expect statuses == [200, 404] and speeches == ["0 1", "2"]
      or statuses == [409, 200] and speeches == ["0", "1 2"]
  })
}

test "a ruling that comes at the same time as a split reaches just its own words" {
  with_server(() => {
    Team { owner, elder, elder_id, film } = Team()
    (answer, _) = add_interruption(owner, film)
    ids = doubt(owner, film, "sila")
    sitting = book_sitting(owner, film, elder_id)
    statuses = simulate(only: [], () => tasks.map_index(2, at => {
      if at == 0 {
        rule(elder, sitting, "wisdom", [ids[1]]).status()
      } else {
        split_passage(owner, answer, around_question).status()
      }
    }))

    reopened = jobs(owner, film)[0]
    expect statuses == [201, 201] and reopened == "review|sila siku"
      or statuses == [201, 409] and reopened == "review|sila qimmiit...sila siku"
    expect columns(elder.get(sitting), "topics.0.contexts", ["occurrence.awaits_review"])
      == ["false", "true"]
  })
}

type Gap = Int where 1 <= it <= 4
type Word = Int where 0 <= it <= 4

// `regroup` joins the passages on each side of that gap between words, or splits the one across it.
type Step = regroup(Gap) | rule_on(Word) | settle(Word)
type Steps = List<Step> where it.size <= 12

// A slow model of a film of five words, each of which is an occurrence of `sila`.
data Model {
  starts: List<Int> = [0],  // the first word of each passage
  meanings: List<Text> = List.filled(5, ""),
  awaiting: Set<Int> = Set(),
}

const spoken: List<Text> = ["Sila...", "sila,", "sila”—", "SILA?", "sila"]

fn Model.passage_of(self, word: Int) -> Int { @starts.count(first => first <= word) - 1 }

fn Model.words_in(self, passage: Int) -> List<Int> {
  List.filled_by(5, word => word).filter(word => @passage_of(word) == passage)
}

fn Model.is_reopened(self, word: Int) -> Bool {
  @words_in(@passage_of(word)).any(each => @awaiting.has(each))
}

fn translated(words: [Int]) -> Text { words.map(word => "w{word}").join(" ") }

test "after any splits, joins and rulings, each word has its own occurrence and ruling" (
  steps: Steps,
) {
  with_server(() => {
    Team { owner, elder, elder_id, film } = Team()
    _ = add_passage(owner, film, 0, 10_000, spoken.join(""), translated([0, 1, 2, 3, 4]))
    ids = doubt(owner, film, "sila")
    sitting = book_sitting(owner, film, elder_id)
    var model = Model {}
    for number, step in steps {
      listed = owner.get("{film}/passages")
      paths = columns(listed, "passages", ["id"]).map(id => "{film}/passages/{id}")
      match step {
        :regroup(gap) => {
          at = model.passage_of(gap - 1)
          is_join = model.starts.has(gap)
          reply = if is_join {
            join_passages(owner, paths[at], paths[at + 1])
          } else {
            split_passage(owner, paths[at], Split {
              revision: listed.int_at("passages.{at}.revision"),
              until_ms: gap * 2_000,
              speech: listed.text_at("passages.{at}.occurrences.{gap - model.starts[at]}.before"),
              translation: translated(model.words_in(at).filter(word => word < gap)),
            })
          }

          if model.is_reopened(gap - 1) or model.is_reopened(gap) {
            expect refusal_in(reply) == "409 awaits_review"
          } else if is_join {
            _ = model.starts.remove(at + 1)
          } else {
            model.starts.insert(at + 1, gap)
          }
        }
        :rule_on(word) => {
          expect rule(elder, sitting, "meaning {number}", [ids[word]]).status() == 201
          model.meanings[word] = "meaning {number}"
          model.awaiting.add(word)
        }
        :settle(word) => {
          at = model.passage_of(word)
          revision = listed.int_at("passages.{at}.revision")
          _ = save_translation(owner, paths[at], revision, translated(model.words_in(at)))
          model.awaiting = model.awaiting.difference(Set.of(model.words_in(at)))
        }
      }
    }

    expect owner.get("{film}/passages").int_at("passages.size") == model.starts.size
    expect doubt(owner, film, "sila") == ids
    shown = json.parse(elder.get(sitting).body)
    for word in 0..5 {
      context = shown.at("topics").item(0).at("contexts").item(word)
      (occurrence, words) = (context.at("occurrence"), model.words_in(model.passage_of(word)))
      expect occurrence.at("id").text() == ids[word]
        and occurrence.at("words").text() == spoken[word]
      expect occurrence.at("before").text().replace(" ", "") == spoken[words[0]..word].join("")
      expect occurrence.at("after").text().replace(" ", "")
        == spoken[word + 1..words[0] + words.size].join("")
      expect (occurrence.at("ruling").at("meaning").opt_text() else "") == model.meanings[word]
      expect occurrence.at("awaits_review").bool() == model.awaiting.has(word)
      expect context.at("passage").at("translation").text() == translated(words)
    }
  })
}
