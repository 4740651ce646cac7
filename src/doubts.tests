import server/scenarios { TestClient }
import ./clients {
  Team, add_film, add_passage, book_sitting, doubt, rule, save_translation, sign_up, with_server,
}
import ./replies { columns, jobs }

with scenarios

// Returns the path of a new film, which has a passage for each speech.
fn film_saying(owner: TestClient, speeches: [Str]) -> Text {
  film = add_film(owner)
  for at, speech in speeches {
    _ = add_passage(owner, film, at * 4_000, at * 4_000 + 3_000, speech, "")
  }

  film
}

// The speech of each occurrence in one of a film's groups, with its words in brackets.
fn marked(client: TestClient, film: Str, group: Int = 0) -> List<Text> {
  reply = client.get("{film}/doubts")
  List.filled_by(reply.int_at("doubts.{group}.occurrences.size"), at => {
    path = "doubts.{group}.occurrences.{at}"
    words = reply.text_at("{path}.words")
    reply.text_at("{path}.before") + "[{words}]" + reply.text_at("{path}.after")
  })
}

test "the occurrences of an expression are grouped, each in its context and only once" {
  with_server(() => {
    ann = sign_up("ann")
    film = add_film(ann)
    _ = add_passage(ann, film, 0, 3_000, "Sila piujuq, sila", "Fine weather")
    _ = add_passage(ann, film, 4_000, 7_000, "siku silami", "Ice outside")
    first = doubt(ann, film, "SILA")
    expect first.size == 2 and doubt(ann, film, "sila") == first
    _ = doubt(ann, film, "siku")
    _ = ann.post("{film}/doubts", `{"expression":"sila","within_words":true,"question":"Air?"}`)

    groups = ann.get("{film}/doubts")
    expect groups.int_at("doubts.size") == 2 and groups.int_at("doubts.0.occurrences.size") == 3
    expect groups.text_at("doubts.0.occurrences.0.question") == "Air?"
    expect groups.text_at("doubts.0.occurrences.1.before") == "Sila piujuq, "
    expect groups.text_at("doubts.0.occurrences.2.words") == "silami"
    expect ann.get("{film}/tasks").text_at("tasks.0.job") == "ask_elder"
    expect ann.get("{film}/subtitles").json_at("subtitles.0.flags") == `["in_doubt"]`

    expect ann.delete("{film}/doubts?expression=Sila").status() == 204
    expect ann.get("{film}/doubts").text_at("doubts.0.expression") == "siku"
  })
}

test "a doubt can be about some passages alone, and has to be in their speech" {
  with_server(() => {
    ann = sign_up("ann")
    film = add_film(ann)
    _ = add_passage(ann, film, 0, 3_000, "sila", "")
    id = add_passage(ann, film, 4_000, 7_000, "sila", "").trim_prefix("{film}/passages/")
    body = json.object().put("expression", "sila").put("passages", [id, id]).finish()
    expect ann.post("{film}/doubts", body).int_at("occurrences.size") == 1
    expect ann.post("{film}/doubts", `{"expression":"sila","passages":["x"]}`).status() == 404
    expect ann.post("{film}/doubts", `{"expression":"nanuq"}`).status() == 409
    expect ann.post("{film}/doubts", `{"expression":"?"}`).status() == 400
  })
}

test "a byte-order mark or a soft hyphen doesn't hide an occurrence" {
  with_server(() => {
    ann = sign_up("ann")
    film = add_film(ann)
    _ = add_passage(ann, film, 0, 3_000, "\u{feff}Asijjiqtuq sila", "")
    _ = add_passage(ann, film, 4_000, 7_000, "sila asij\u{ad}jiqtuq", "")
    _ = add_passage(ann, film, 8_000, 9_000, "asijjiqtuq", "")
    expect doubt(ann, film, "asijjiqtuq").size == 3
  })
}

test "a word is found where only a hesitation or a comma parts it from the next" {
  with_server(() => {
    ann = sign_up("ann")
    film = film_saying(ann, [
      "Sila asijjiqtuq", "sila—una", "Taimaak...sila", "sila,sila", "silami", "sila-mut",
    ])
    ids = doubt(ann, film, "sila")
    expect doubt(ann, film, "sila") == ids
    expect marked(ann, film)
      == ["[Sila] asijjiqtuq", "[sila—]una", "Taimaak...[sila]", "[sila,]sila", "sila,[sila]"]
  })
}

test "a hesitation parts an expression's words as a space does" {
  with_server(() => {
    ann = sign_up("ann")
    film = film_saying(ann, ["sila una", "sila--una", "sila…una", "sila-una", "ᓯᓚ᙮ᐅᓇ"])
    ids = doubt(ann, film, "sila—una")
    expect marked(ann, film) == ["[sila una]", "[sila--una]", "[sila…una]"]
    expect doubt(ann, film, "sila una") == ids

    _ = doubt(ann, film, "ᓯᓚ")
    expect marked(ann, film, group: 1) == ["[ᓯᓚ᙮]ᐅᓇ"]
  })
}

test "two occurrences with no space between them are ruled on apart" {
  with_server(() => {
    Team { owner, elder, elder_id, film } = Team()
    passage = add_passage(owner, film, 0, 3_000, "sila,sila", "The weather, the world")
    ids = doubt(owner, film, "sila")
    expect rule(elder, book_sitting(owner, film, elder_id), "wisdom", [ids[1]]).status() == 201

    ruled = owner.get(passage)
    expect not ruled.json_at("occurrences.0").contains("ruling")
    expect ruled.text_at("occurrences.1.before") == "sila,"
    expect ruled.text_at("occurrences.1.ruling.meaning") == "wisdom"
    expect owner.get("{film}/subtitles").json_at("subtitles.0.flags") == `["in_doubt","reopened"]`
  })
}

test "each keyboard's apostrophe is the same, and is shown as it was typed" {
  with_server(() => {
    ann = sign_up("ann")
    film = film_saying(ann, ["Ma'na", "ma’na", "ma\u{2bc}na", "mana"])
    _ = doubt(ann, film, "ma’na")
    expect marked(ann, film) == ["[Ma'na]", "[ma’na]", "[ma\u{2bc}na]"]
    expect ann.get("{film}/doubts").int_at("doubts.size") == 1

    expect ann.delete("{film}/doubts?expression=ma'na").status() == 204
    expect ann.get("{film}/doubts").int_at("doubts.size") == 0
  })
}

test "an ampersand at the start of an expression is part of it" {
  with_server(() => {
    ann = sign_up("ann")
    film = film_saying(ann, ["taku&uni", "tunik"])
    reply = ann.post("{film}/doubts", `{"expression":"&uni","within_words":true}`)
    expect marked(ann, film) == ["[taku&uni]"]
    expect reply.text_at("expression") == "&uni"
  })
}

test "a withdrawal's ampersand is part of its expression, if it's sent as %26" {
  with_server(() => {
    ann = sign_up("ann")
    film = film_saying(ann, ["ak ak&aq"])
    _ = doubt(ann, film, "ak")
    _ = doubt(ann, film, "ak&aq")
    expect ann.delete("{film}/doubts?expression=ak%26aq").status() == 204
    expect columns(ann.get("{film}/doubts"), "doubts", ["expression"]) == ["ak"]
    expect marked(ann, film) == ["[ak] ak&aq"]
  })
}

test "marked speech can't change under its occurrences" {
  with_server(() => {
    ann = sign_up("ann")
    film = add_film(ann)
    passage = add_passage(ann, film, 0, 3_000, "sila", "")
    id = doubt(ann, film, "sila")[0]
    expect ann.patch(passage, `{"revision":1,"speech":"siku"}`).status() == 409
    expect ann.patch(passage, `{"revision":1,"end_ms":3500}`).status() == 200
    expect ann.delete("{passage}/occurrences/{id}").status() == 200
    expect ann.patch(passage, `{"revision":2,"speech":"siku"}`).status() == 200
  })
}

test "speech that's corrected after a ruling is asked about afresh, and the ruling stays listed" {
  with_server(() => {
    Team { owner, elder, elder_id, film } = Team()
    path = add_passage(owner, film, 0, 4_000, "sila", "Weather.")
    ids = doubt(owner, film, "sila")
    sitting = book_sitting(owner, film, elder_id)
    ruling = rule(elder, sitting, "The air", ids).body
    expect save_translation(owner, path, 2, "Weather.").int_at("revision") == 3
    expect owner.delete("{path}/occurrences/{ids[0]}").int_at("revision") == 3
    expect owner.patch(path, `{"revision":3,"speech":"Sila."}`).int_at("revision") == 4

    again = doubt(owner, film, "sila")
    expect again.size == 1 and again != ids
    expect not owner.get(path).json_at("occurrences.0").contains("ruling")
    expect jobs(owner, film) == ["ask_elder|Sila."]
    expect owner.get("{film}/rulings").json_at("rulings") == "[{ruling}]"
    expect owner.get(sitting).int_at("topics.size") == 0
    expect owner.get(sitting).int_at("estimated_seconds") == 0
  })
}

test "a search that would mark too much marks nothing" {
  with_server(() => {
    ann = sign_up("ann")
    film = add_film(ann)
    _ = add_passage(ann, film, 0, 3_000, "ii ".repeat(1_000), "")
    _ = add_passage(ann, film, 0, 3_000, "ii ".repeat(1_000), "")
    expect ann.post("{film}/doubts", `{"expression":"ii"}`).text_at("error") == "too_many_doubts"
    expect ann.get("{film}/doubts").int_at("doubts.size") == 0
  })
}
