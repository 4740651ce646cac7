import server/scenarios
import ./clients { add_film, add_to_crew, id_in, sign_up, with_server }
import ./replies { columns }

with scenarios

test "a film takes the usual limit wherever none is given" {
  with_server(() => {
    film = sign_up("ann").post("/films", `{"title":"Sila","limits":{"line_length":37}}`)
    expect film.status() == 201
    expect film.int_at("limits.line_length") == 37 and film.int_at("limits.max_lines") == 2
  })
}

test "limits that nothing could meet are refused" {
  with_server(() => {
    limits = each(`{"line_length":0}`, `{"characters_per_second":0}`, `{"min_duration_ms":8000}`)
    expect sign_up("ann").post("/films", "\{\"title\":\"Sila\",\"limits\":{limits}}").status()
      == 400
  })
}

test "a change keeps what it doesn't mention, and sorts the shot changes" {
  with_server(() => {
    ann = sign_up("ann")
    film = add_film(ann)
    expect ann.patch(film, `{"limits":{"max_lines":1},"shot_changes_ms":[900,40,900]}`).status()
      == 200
    expect ann.patch(film, `{"limits":{"line_length":30}}`).status() == 200
    expect ann.patch(film, `{"limits":{"max_duration_ms":999}}`).status() == 400
    expect ann.patch(film, `{"shot_changes_ms":[-1]}`).status() == 400

    saved = ann.get(film)
    expect saved.int_at("limits.max_lines") == 1 and saved.int_at("limits.line_length") == 30
    expect saved.json_at("shot_changes_ms") == "[40,900]" and saved.text_at("title") == "Sila"
  })
}

test "a film is listed and shown only to its crew, until it's deleted" {
  with_server(() => {
    (ann, bo) = (sign_up("ann"), sign_up("bo"))
    film = add_film(ann)
    expect ann.get("/films").text_at("films.0.role") == "owner"
    expect bo.get("/films").int_at("films.size") == 0
    expect bo.get(film).status() == 404 and bo.delete(film).status() == 404
    expect bo.patch(film, `{"title":"Mine"}`).status() == 404

    expect ann.delete(film).status() == 204
    expect ann.get(film).status() == 404 and ann.get("/films").int_at("films.size") == 0
  })
}

test "a member owns at most 100 films" {
  with_server(() => {
    ann = sign_up("ann")
    for _ in 0..100 { _ = add_film(ann) }

    expect ann.post("/films", `{"title":"One more"}`).status() == 409
  })
}

test "an elder's films are listed 100 at a time, whoever owns them" {
  with_server(() => {
    (owners, uqi) = ([sign_up("ann"), sign_up("bo")], sign_up("uqi"))
    var ids = List<Text>()
    for at in 0..101 {
      film = add_film(owners[at % 2])
      _ = add_to_crew(owners[at % 2], film, "uqi", "elder")
      ids.push(id_in(film))
    }

    first = uqi.get("/films")
    last = uqi.get("/films?from={first.text_at("next").percent_encode()}")
    expect first.int_at("films.size") == 100 and not last.body.contains(`"next"`)
    expect (columns(first, "films", ["id"]) + columns(last, "films", ["id"])).sorted()
      == ids.sorted()
  })
}
