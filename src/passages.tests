import server/scenarios { kill, start }
import ./clients {
  Team, add_film, add_passage, book_sitting, doubt, join_passages, rule, sign_up, with_server,
}
import ./replies { jobs, refusal_in }

with scenarios

test "passages are listed in the order of their times, and outlast a crash" {
  with_server(() => {
    ann = sign_up("ann")
    film = add_film(ann)
    first = add_passage(ann, film, 5_000, 6_000, "ii", "Yes.")
    _ = add_passage(ann, film, 1_000, 2_000, "aakka", "No.")
    kill()
    start([])
    expect ann.get("{film}/passages").text_at("passages.0.speech") == "aakka"

    expect ann.patch(first, `{"revision":1,"start_ms":0,"end_ms":900}`).text_at("translation")
      == "Yes."
    expect ann.get("{film}/passages").text_at("passages.0.speech") == "ii"
    expect ann.patch(first, `{"revision":2,"start_ms":900}`).status() == 400

    expect ann.delete("{first}?revision=2").status() == 204 and ann.get(first).status() == 404
  })
}

test "a batch with one bad passage saves nothing" {
  with_server(() => {
    ann = sign_up("ann")
    film = add_film(ann)
    good = `{"start_ms":0,"end_ms":900,"speech":"ii"}`
    bad = each(
      `{"start_ms":900,"end_ms":900,"speech":"ii"}`,
      `{"start_ms":-1,"end_ms":900,"speech":"ii"}`,
      `{"start_ms":0,"end_ms":900,"speech":"ii","translation":"a\u0000"}`,
    )

    expect ann.post("{film}/passages", "\{\"passages\":[{good},{bad}]}").status() == 400
    expect ann.get("{film}/passages").int_at("passages.size") == 0
  })
}

test "a correction or a deletion from before a join is refused, and erases nothing" {
  with_server(() => {
    Team { owner, elder, film, .. } = Team()
    bo = sign_up("bo")
    path = add_passage(owner, film, 0, 2_000, "sila una", "")
    whole = join_passages(owner, path, add_passage(owner, film, 2_000, 4_000, "siku nanuq", ""))
    expect whole.int_at("revision") == 2

    expect refusal_in(owner.delete("{path}?revision=1")) == "409 stale_revision"
    for query in ["", "?revision=", "?revision=x", "?revision=2.5"] {
      expect owner.delete("{path}{query}").status() == 400
    }

    for change in [`"speech":"Sila una."`, `"speaker":"A"`, `"start_ms":1`, `"end_ms":2100`] {
      expect refusal_in(owner.patch(path, "\{\"revision\":1,{change}}")) == "409 stale_revision"
      for revision in ["", `"revision":"x",`, `"revision":2.5,`, `"revision":null,`] {
        expect owner.patch(path, "\{{revision}{change}}").status() == 400
      }
    }

    for (client, status) in [(elder, 403), (bo, 404)] {
      for revision in ["1", "2", "null"] {
        expect client.patch(path, "\{\"revision\":{revision},\"speech\":\"ii\"}").status() == status
        expect client.delete("{path}?revision={revision}").status() == status
      }
    }

    expect owner.get(path).body == whole.body
    corrected = owner.patch(path, `{"revision":2,"speech":"Sila una, siku nanuq."}`)
    expect corrected.int_at("revision") == 3
    expect corrected.text_at("speech") == "Sila una, siku nanuq."
    expect owner.delete("{path}?revision=3").status() == 204 and owner.get(path).status() == 404
  })
}

test "a correction or a deletion from before a ruling is stale, whatever else is wrong with it" {
  with_server(() => {
    Team { owner, elder, elder_id, film } = Team()
    path = add_passage(owner, film, 0, 4_000, "una sila", "The weather.")
    ids = doubt(owner, film, "sila")
    _ = rule(elder, book_sitting(owner, film, elder_id), "The air", ids)
    expect refusal_in(owner.patch(path, `{"revision":1,"speech":"siku"}`)) == "409 stale_revision"
    expect refusal_in(owner.patch(path, `{"revision":2,"speech":"siku"}`)) == "409 speech_is_marked"

    // The passage might have ended later when it was read.
    expect refusal_in(owner.patch(path, `{"revision":1,"start_ms":4000}`)) == "409 stale_revision"
    expect refusal_in(owner.patch(path, `{"revision":2,"start_ms":4000}`)) == "400 bad_request"

    expect refusal_in(owner.delete("{path}?revision=1")) == "409 stale_revision"
    expect jobs(owner, film) == ["review|una sila"]
    expect owner.delete("{path}?revision=2").status() == 204
  })
}
