import tasks
import server/scenarios
import ./clients {
  Team, add_interview, add_passage, add_to_crew, book_sitting, doubt, rule, save_translation,
  sign_up, with_server,
}
import ./replies { columns }

with scenarios

test "a ruling reopens the passages that the elder selected, and touches nothing else" {
  with_server(() => {
    Team { owner, elder, elder_id, film } = Team()
    (passages, occurrences) = add_interview(owner, film)
    sitting = book_sitting(owner, film, elder_id)
    untouched = owner.get(passages[1]).body
    expect rule(elder, sitting, "wisdom", [occurrences[0], occurrences[2]]).status() == 201
    expect owner.get(passages[1]).body == untouched

    reopened = owner.get("{film}/tasks")
    expect reopened.text_at("tasks.0.job") == "review"
      and reopened.text_at("tasks.1.job") == "review"
    expect reopened.text_at("tasks.0.passage.occurrences.0.ruling.meaning") == "wisdom"
    expect reopened.text_at("tasks.0.passage.translation") == "weather ann 0"
    expect owner.get("{film}/subtitles").json_at("subtitles.0.flags") == `["reopened"]`

    // Only what's left unanswered comes to the next sitting.
    _ = elder.post("{sitting}/close", "")
    second = book_sitting(owner, film, elder_id)
    expect elder.get(second).int_at("topics.0.contexts.size") == 1
    expect rule(elder, second, "weather", [occurrences[1]]).status() == 201

    for passage in passages {
      expect save_translation(owner, passage, 2, "As the elder said").status() == 200
    }

    expect owner.get("{film}/tasks").json_at("is_finished") == "true"
    expect owner.get("{film}/rulings").int_at("rulings.size") == 2
  })
}

test "two occurrences in one passage are ruled on apart, and a later one inherits nothing" {
  with_server(() => {
    Team { owner, elder, elder_id, film } = Team()
    _ = add_interview(owner, film)
    twice = add_passage(owner, film, 20_000, 23_000, "siku siku", "ice")
    ids = doubt(owner, film, "siku")
    expect rule(elder, book_sitting(owner, film, elder_id), "sea ice", [ids[1]]).status() == 201
    expect not owner.get(twice).json_at("occurrences.0").contains("sea ice")
    expect owner.get(twice).text_at("occurrences.1.ruling.meaning") == "sea ice"

    later = add_passage(owner, film, 30_000, 33_000, "siku", "ice")
    expect doubt(owner, film, "siku").size == 3 and not owner.get(later).contains("sea ice")
  })
}

test "a bad selection changes nothing" {
  with_server(() => {
    Team { owner, elder, elder_id, film } = Team()
    (passages, occurrences) = add_interview(owner, film)
    other_word = doubt(owner, film, "0")[0]
    sitting = book_sitting(owner, film, elder_id)
    unseen = doubt(owner, film, "1")[0]
    _ = owner.delete("{passages[2]}?revision=1")
    _ = owner.delete("{passages[1]}/occurrences/{occurrences[1]}")
    before = owner.get("{film}/passages").body

    expect rule(elder, sitting, "wisdom", []).status() == 400
    expect rule(elder, sitting, " ", [occurrences[0]]).status() == 400
    expect rule(elder, sitting, "wisdom", [unseen]).status() == 400
    expect rule(elder, sitting, "wisdom", [occurrences[0], other_word]).status() == 400
    expect rule(elder, sitting, "wisdom", [occurrences[0], occurrences[1]]).status() == 409
    expect rule(elder, sitting, "wisdom", [occurrences[0], occurrences[2]]).status() == 409
    expect owner.get("{film}/passages").body == before
  })
}

test "only a sitting's elder rules, and may think again while it's open" {
  with_server(() => {
    Team { owner, elder, elder_id, film } = Team()
    (passages, occurrences) = add_interview(owner, film)
    other = sign_up("uqi")
    _ = add_to_crew(owner, film, "uqi", "elder")
    sitting = book_sitting(owner, film, elder_id)
    expect rule(owner, sitting, "air", occurrences).status() == 403
    expect rule(other, sitting, "air", occurrences).status() == 403

    expect rule(elder, sitting, "air", occurrences).status() == 201
    expect save_translation(owner, passages[0], 2, "Air").status() == 200
    expect rule(elder, sitting, "wisdom", [occurrences[0]]).status() == 201
    expect owner.get(passages[0]).json_at("occurrences.0.awaits_review") == "true"
    expect owner.get(passages[1]).text_at("occurrences.0.ruling.meaning") == "air"

    _ = owner.post("{sitting}/close", "")
    expect rule(elder, sitting, "sky", occurrences).status() == 409
  })
}

test "a ruling can't be lost unseen, even to a save that comes at the same time" {
  with_server(() => {
    Team { owner, elder, elder_id, film } = Team()
    (passages, occurrences) = add_interview(owner, film)
    sitting = book_sitting(owner, film, elder_id)
    _ = simulate(only: [], () => tasks.map_index(2, at => {
      if at == 0 {
        rule(elder, sitting, "wisdom", occurrences)
      } else {
        save_translation(owner, passages[0], 1, "Sky")
      }
    }))

    expect owner.delete("{passages[0]}/occurrences/{occurrences[0]}").status() == 409
    expect owner.delete("{film}/doubts?expression=sila").status() == 204
    expect owner.get(passages[0]).json_at("occurrences.0.awaits_review") == "true"
  })
}

test "nothing but saving its translation settles a reopened passage" {
  with_server(() => {
    Team { owner, elder, elder_id, film } = Team()
    (passages, occurrences) = add_interview(owner, film)
    other_word = doubt(owner, film, "0")[0]
    _ = rule(elder, book_sitting(owner, film, elder_id), "wisdom", [occurrences[0]])

    expect owner.patch(passages[0], `{"revision":2,"end_ms":3500}`).status() == 200
    expect owner.patch(passages[0], `{"revision":3}`).status() == 200
    expect owner.post("{film}/doubts", `{"expression":"sila","question":"Air?"}`).status() == 200
    expect owner.delete("{passages[0]}/occurrences/{other_word}").status() == 200
    expect owner.delete("{film}/doubts?expression=sila").status() == 204
    expect save_translation(elder, passages[0], 4, "Wisdom").status() == 403
    expect owner.get("{film}/tasks").text_at("tasks.0.job") == "review"

    expect save_translation(owner, passages[0], 4, "Wisdom").status() == 200
    expect owner.get("{film}/tasks").json_at("is_finished") == "true"
  })
}

test "a film's rulings are listed 100 at a time, oldest first" {
  with_server(() => {
    Team { owner, elder, elder_id, film } = Team()
    (_, occurrences) = add_interview(owner, film)
    sitting = book_sitting(owner, film, elder_id)
    meanings = List.filled_by(101, at => "meaning {at}")
    for meaning in meanings { _ = rule(elder, sitting, meaning, [occurrences[0]]) }

    first = owner.get("{film}/rulings")
    expect columns(first, "rulings", ["meaning"]) == meanings[..100]
    last = owner.get("{film}/rulings?from={first.text_at("next").percent_encode()}")
    expect columns(last, "rulings", ["meaning"]) == meanings[100..]
    expect not last.body.contains(`"next"`)
  })
}
