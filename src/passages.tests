import tasks
import server/scenarios { kill, start }
import ./clients { add_film, add_passage, reword, sign_up, with_server }

with scenarios

test "passages are listed in the order of their times, and outlast a crash" {
  with_server(() => {
    ann = sign_up("ann")
    film = add_film(ann)
    first = add_passage(ann, film, 5_000, 6_000, "ii", "Yes.")
    _ = add_passage(ann, film, 1_000, 2_000, "aakka", "No.")
    kill()
    start([])
    expect ann.get("{film}/passages").text_at("passages.0.speech") == "aakka"

    expect ann.patch(first, `{"start_ms":0,"end_ms":900}`).text_at("translation") == "Yes."
    expect ann.get("{film}/passages").text_at("passages.0.speech") == "ii"
    expect ann.patch(first, `{"start_ms":900}`).status() == 400

    expect ann.delete(first).status() == 204 and ann.get(first).status() == 404
  })
}

test "a batch with one bad passage saves nothing" {
  with_server(() => {
    ann = sign_up("ann")
    film = add_film(ann)
    good = `{"start_ms":0,"end_ms":900,"speech":"ii"}`
    bad = each(
      `{"start_ms":900,"end_ms":900,"speech":"ii"}`,
      `{"start_ms":-1,"end_ms":900,"speech":"ii"}`,
      `{"start_ms":0,"end_ms":900,"speech":"ii","translation":"a\u0000"}`,
    )

    expect ann.post("{film}/passages", "\{\"passages\":[{good},{bad}]}").status() == 400
    expect ann.get("{film}/passages").int_at("passages.size") == 0
  })
}

test "of two who reword a passage at once, one is told to read it again" {
  with_server(() => {
    ann = sign_up("ann")
    passage = add_passage(ann, add_film(ann), 0, 900, "ii", "")
    statuses =
      simulate(only: [], () => tasks.map_index(2, i => reword(ann, passage, 1, "Yes {i}").status()))
    expect statuses.sorted() == [200, 409]
    expect ann.get(passage).text_at("translation")
      == if statuses[0] == 200 { "Yes 0" } else { "Yes 1" }
  })
}

test "a new translation doesn't keep the old one's short form" {
  with_server(() => {
    ann = sign_up("ann")
    passage = add_passage(ann, add_film(ann), 0, 900, "ii", "")
    expect reword(ann, passage, 1, "", "Yes.").status() == 400
    expect reword(ann, passage, 1, "Yes, it is so.", "Yes.").text_at("shortened") == "Yes."
    expect ann.put("{passage}/translation", `{"revision":2,"translation":"No."}`)
        .text_at("shortened")
      == ""
  })
}
