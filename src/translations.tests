import tasks
import server/scenarios { kill, start }
import ./clients {
  Team, add_film, add_passage, book_sitting, doubt, rule, save_translation, sign_up, with_server,
}
import ./replies { columns, refusal_in, wordings }

with scenarios

test "of two who reword a passage at once, one is told to read it again" {
  with_server(() => {
    ann = sign_up("ann")
    passage = add_passage(ann, add_film(ann), 0, 900, "ii", "")
    statuses = simulate(
      only: [],
      () => tasks.map_index(2, i => save_translation(ann, passage, 1, "Yes {i}").status()),
    )
    expect statuses.sorted() == [200, 409]
    expect ann.get(passage).text_at("translation")
      == if statuses[0] == 200 { "Yes 0" } else { "Yes 1" }
  })
}

test "a new translation doesn't keep the old one's short form" {
  with_server(() => {
    ann = sign_up("ann")
    passage = add_passage(ann, add_film(ann), 0, 900, "ii", "")
    expect save_translation(ann, passage, 1, "", "Yes.").status() == 400
    expect ann.put("{passage}/translation", `{"revision":1,"translation":"Yes","shortened":null}`)
        .status()
      == 400
    expect save_translation(ann, passage, 1, "Yes, it is so.", "Yes.").text_at("shortened")
      == "Yes."
    expect ann.put("{passage}/translation", `{"revision":2,"translation":"No."}`)
        .text_at("shortened")
      == ""
  })
}

const weather = "The weather is not at all what it used to be."

test "answering a ruling keeps the short form, until it's cleared or the translation changes" {
  with_server(() => {
    Team { owner, elder, elder_id, film } = Team()
    _ = owner.patch(film, `{"shot_changes_ms":[900,3200]}`)
    path = add_passage(owner, film, 1_000, 3_000, "sila", weather)
    _ = save_translation(owner, path, 1, weather, "The weather has changed.")
    ids = doubt(owner, film, "sila")
    _ = rule(elder, book_sitting(owner, film, elder_id), "The air", ids)

    expect save_translation(owner, path, 3, weather).int_at("revision") == 4
    if each(false, true) {
      kill()
      start([])
    }

    expect owner.get(path).text_at("shortened") == "The weather has changed."
    expect owner.get("{film}/tasks").json_at("is_finished") == "true"

    (saved, task) = if each(false, true) {
      (save_translation(owner, path, 4, weather, ""), "shorten|45|39")
    } else {
      (
        save_translation(owner, path, 4, "The world is not at all what it used to be."),
        "shorten|43|39",
      )
    }

    expect saved.text_at("shortened") == ""
    expect columns(owner.get("{film}/tasks"), "tasks", ["job", "characters", "room_for"]) == [task]
  })
}

// The first three differ only in what's hard to see.
const translations: List<Text> = ["We left.", "We left. ", "We le\u{ad}ft.", "We went."]
const short_forms: List<Text> = ["", " ", "Left.", "Went."]

type Choice = Int where 0 <= it <= 3

// With no `translation`, it sends the one that's stored.
data Save { translation: Choice?, shortened: Choice?, is_stale: Bool }
type Saves = List<Save> where it.size <= 8

test "a short form changes only if a save sends one, or changes the translation" (saves: Saves) {
  with_server(() => {
    ann = sign_up("ann")
    film = add_film(ann)
    path = add_passage(ann, film, 0, 4_000, "ii", "")
    var revision = 2, translation = translations[0], shortened = short_forms[2]
    _ = save_translation(ann, path, 1, translation, shortened)
    for save in saves {
      sent = if save.translation is some(at) { translations[at] } else { translation }
      short_form = save.shortened.map(at => short_forms[at])
      if save.is_stale {
        expect refusal_in(save_translation(ann, path, revision - 1, sent, short_form))
          == "409 stale_revision"
      } else {
        expect save_translation(ann, path, revision, sent, short_form).status() == 200
        if sent != translation { shortened = "" }
        if short_form is some(text) { shortened = text }
        (revision, translation) = (revision + 1, sent)
      }

      expect wordings(ann.get("{film}/passages")) == ["{revision}|{translation}|{shortened}"]
    }
  })
}
