import tasks
import server/scenarios { kill, start, TestClient }
import ./clients {
  Team, add_film, add_passage, add_to_crew, book_sitting, respell_name, rule, save_translation,
  sign_up, with_server,
}
import ./replies { columns, jobs, refusal_in, timed_flags, wordings }

with scenarios

// Adds three passages, last first, of which two name Igloolik. Returns their paths in the film's
// order.
fn add_journey(ann: TestClient, film: Str) -> List<Text> {
  thin_ice = "Igloolik's ice was thin, so we left Igloolik."
  third = add_passage(ann, film, 10_000, 16_000, "siku", thin_ice)
  _ = save_translation(ann, third, 1, thin_ice, "We left Igloolik.")
  second = add_passage(ann, film, 5_000, 9_000, "ikkii", "It was cold.")
  [add_passage(ann, film, 0, 4_000, "ii", "We went to Igloolik."), second, third]
}

const respelled_journey: List<Text> = [
  "2|We went to Iglulik.|",
  "1|It was cold.|",
  "3|Iglulik's ice was thin, so we left Iglulik.|We left Iglulik.",
]

test "a name is respelled in every translation and short form, and that outlasts a crash" {
  with_server(() => {
    ann = sign_up("ann")
    film = add_film(ann)
    paths = add_journey(ann, film)
    reply = respell_name(ann, film, "Igloolik", "Iglulik")
    expect reply.status() == 200 and reply.int_at("replaced") == 4
    expect reply.json_at("passages") == "[{ann.get(paths[0]).body},{ann.get(paths[2]).body}]"

    if each(false, true) {
      kill()
      start([])
    }

    expect wordings(ann.get("{film}/passages")) == respelled_journey
    expect columns(ann.get("{film}/subtitles"), "subtitles", ["lines"])
      == [`["We went to Iglulik."]`, `["It was cold."]`, `["We left Iglulik."]`]
    expect refusal_in(save_translation(ann, paths[0], 1, "We went.")) == "409 stale_revision"

    again = respell_name(ann, film, "Igloolik", "Iglulik")
    expect again.status() == 200 and again.body == `{"replaced":0,"passages":[]}`
    expect wordings(ann.get("{film}/passages")) == respelled_journey
  })
}

test "a translator's respelling isn't repeated under the same key" {
  with_server(() => {
    (ann, bo) = (sign_up("ann"), sign_up("bo"))
    film = add_film(ann)
    _ = add_to_crew(ann, film, "bo", "translator")
    _ = add_passage(ann, film, 0, 4_000, "ii", "Kunuk met Kunuk.")
    keyed = bo.with_header("idempotency-key", "k")
    reply = respell_name(keyed, film, "Kunuk", "Mr. Kunuk")
    expect reply.int_at("replaced") == 2
    expect respell_name(keyed, film, "Kunuk", "Mr. Kunuk").body == reply.body
    expect wordings(ann.get("{film}/passages")) == ["2|Mr. Kunuk met Mr. Kunuk.|"]
  })
}

test "a longer spelling may need shortening, until it's respelled back" {
  with_server(() => {
    ann = sign_up("ann")
    film = add_film(ann)
    _ = ann.patch(film, `{"shot_changes_ms":[1400]}`)
    _ = add_passage(ann, film, 0, 1_400, "ii", "We went to Pond Inlet.")
    expect ann.get("{film}/tasks").json_at("is_finished") == "true"

    _ = respell_name(ann, film, "Pond Inlet", "Mittimatalik")
    expect timed_flags(ann, film) == [`0|1400|["too_fast"]`]
    expect columns(ann.get("{film}/tasks"), "tasks", ["job", "characters", "room_for"])
      == ["shorten|24|23"]

    _ = respell_name(ann, film, "Mittimatalik", "Pond Inlet")
    expect ann.get("{film}/tasks").json_at("is_finished") == "true"
  })
}

// Adds a passage that names its speaker, and has a doubt. Returns its path and the occurrence's id.
fn add_doubt_about_kunuk(owner: TestClient, film: Str) -> (Text, Text) {
  path = add_passage(owner, film, 0, 4_000, "Kunuk sila", "Kunuk knows the weather.", "Kunuk")
  marked = owner.post("{film}/doubts", `{"expression":"sila","question":"What did Kunuk mean?"}`)
  (path, marked.text_at("occurrences.0.id"))
}

test "a respelling leaves the speaker, the speech and the doubts, and a sitting shows it" {
  with_server(() => {
    Team { owner, elder, elder_id, film } = Team()
    (path, _) = add_doubt_about_kunuk(owner, film)
    sitting = book_sitting(owner, film, elder_id)
    occurrence = owner.get(path).json_at("occurrences.0")
    expect respell_name(owner, film, "Kunuk", "Kunnuk").int_at("replaced") == 1
    expect columns(owner.get("{film}/passages"), "passages", ["speaker", "speech", "occurrences"])
      == ["Kunuk|Kunuk sila|[{occurrence}]"]
    expect columns(elder.get(sitting), "topics.0.contexts", ["occurrence", "passage.translation"])
      == ["{occurrence}|Kunnuk knows the weather."]
  })
}

test "a reopened passage is respelled, but stays reopened until its translation is saved" {
  with_server(() => {
    Team { owner, elder, elder_id, film } = Team()
    (path, id) = add_doubt_about_kunuk(owner, film)
    sitting = book_sitting(owner, film, elder_id)
    _ = rule(elder, sitting, "Kunuk meant the world", [id])
    (occurrences, rulings) =
      (owner.get(path).json_at("occurrences"), owner.get("{film}/rulings").body)

    expect wordings(respell_name(owner, film, "Kunuk", "Kunnuk"))
      == ["3|Kunnuk knows the weather.|"]
    expect owner.get(path).json_at("occurrences") == occurrences
    expect owner.get("{film}/rulings").body == rulings
    expect jobs(owner, film) == ["review|Kunuk sila"]
    expect timed_flags(owner, film) == [`0|4000|["reopened"]`]

    expect save_translation(owner, path, 3, "Kunnuk knows the world.").status() == 200
    expect owner.get("{film}/tasks").json_at("is_finished") == "true"
  })
}

test "if one text would be too long, no passage is respelled" {
  with_server(() => {
    ann = sign_up("ann")
    film = add_film(ann)
    _ = add_passage(ann, film, 0, 900, "ii", "Bay")
    _ = add_passage(ann, film, 1_000, 1_900, "ii", "a".repeat(3_996) + " Bay")
    before = ann.get("{film}/passages").body
    refused = respell_name(ann, film, "Bay", "Cove")
    expect refusal_in(refused) == "409 too_long" and refused.contains("a respelled text")
    expect ann.get("{film}/passages").body == before
    expect respell_name(ann, film, "Bay", "Cay").int_at("replaced") == 2
  })
}

test "a respelling that's refused changes nothing, and none reaches another film" {
  with_server(() => {
    Team { owner, elder, film, .. } = Team()
    other_film = add_film(owner)
    _ = add_journey(owner, film)
    _ = add_journey(owner, other_film)
    before = wordings(owner.get("{film}/passages"))

    wrong: List<Text> = ["", "...", "Igloolik ", "Pond\nInlet", "a".repeat(201), "Igloolik"]
    for text in wrong {
      expect respell_name(owner, film, text, "Igloolik").status() == 400
      expect respell_name(owner, film, "Igloolik", text).status() == 400
    }

    expect respell_name(elder, film, "Igloolik", "Iglulik").status() == 403
    expect respell_name(sign_up("bo"), film, "Igloolik", "Iglulik").status() == 404
    expect wordings(owner.get("{film}/passages")) == before

    expect respell_name(owner, film, "Igloolik", "Iglulik").int_at("replaced") == 4
    expect wordings(owner.get("{other_film}/passages")) == before
  })
}

test "whatever fails, a respelling is saved whole or not at all, and a retry doesn't repeat it" {
  with_server(() => {
    ann = sign_up("ann")
    film = add_film(ann)
    _ = add_journey(ann, film)
    before = wordings(ann.get("{film}/passages"))
    wanted = respelled_journey.map(wording => wording.replace("Iglulik", "Old Igloolik"))

    keyed = ann.with_header("idempotency-key", "k")
    reply = simulate(() => respell_name(keyed, film, "Igloolik", "Old Igloolik"))
    saved = wordings(ann.get("{film}/passages"))
    expect saved == wanted or saved == before and reply.end is not :status(200)

    expect respell_name(keyed, film, "Igloolik", "Old Igloolik").int_at("replaced") == 4
    expect wordings(ann.get("{film}/passages")) == wanted
  })
}

test "a translation that's saved at the same time as a respelling is respelled or refused" {
  with_server(() => {
    Team { owner, elder_id, film, .. } = Team()
    (path, _) = add_doubt_about_kunuk(owner, film)
    _ = book_sitting(owner, film, elder_id)
    statuses = simulate(only: [], () => tasks.map_index(2, at => {
      if at == 0 {
        respell_name(owner, film, "Kunuk", "Kunnuk").status()
      } else {
        save_translation(owner, path, 1, "Ask Kunuk.").status()
      }
    }))

    saved = wordings(owner.get("{film}/passages"))
    expect statuses == [200, 200] and saved == ["3|Ask Kunnuk.|"]
      or statuses == [200, 409] and saved == ["2|Kunnuk knows the weather.|"]
  })
}

test "two respellings and a ruling at once are all kept, and the ruling awaits review" {
  with_server(() => {
    Team { owner, elder, elder_id, film } = Team()
    (_, id) = add_doubt_about_kunuk(owner, film)
    sitting = book_sitting(owner, film, elder_id)
    statuses = simulate(only: [], () => tasks.map_index(3, at => match at {
      0 => respell_name(owner, film, "Kunuk", "Kunnuk").status()
      1 => respell_name(owner, film, "weather", "Weather").status()
      else => rule(elder, sitting, "The world", [id]).status()
    }))

    expect statuses == [200, 200, 201]
    expect wordings(owner.get("{film}/passages")) == ["4|Kunnuk knows the Weather.|"]
    expect jobs(owner, film) == ["review|Kunuk sila"]
  })
}
