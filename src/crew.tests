import server/scenarios
import ./clients { add_film, add_to_crew, sign_up, with_server }

with scenarios

test "a translator may edit a film, an elder may read it, and only its owner manages it" {
  with_server(() => {
    (ann, bo, uqi) = (sign_up("ann"), sign_up("bo"), sign_up("uqi"))
    film = add_film(ann)
    _ = add_to_crew(ann, film, "bo", "translator")
    elder = add_to_crew(ann, film, "uqi", "elder")

    expect uqi.get("{film}/crew").int_at("crew.size") == 3
    expect bo.patch(film, `{"title":"Siku"}`).status() == 200
    expect uqi.patch(film, `{"title":"Nuna"}`).status() == 403
    expect bo.delete(film).status() == 403 and bo.delete("{film}/crew/{elder}").status() == 403
    expect bo.post("{film}/crew", `{"name":"bo","role":"elder"}`).status() == 403
  })
}

test "someone who leaves or is removed loses the film" {
  with_server(() => {
    (ann, bo) = (sign_up("ann"), sign_up("bo"))
    film = add_film(ann)
    id = add_to_crew(ann, film, "bo", "translator")
    remover = if each(true, false) { ann } else { bo }
    expect remover.delete("{film}/crew/{id}").status() == 204
    expect bo.get(film).status() == 404 and bo.get("/films").int_at("films.size") == 0
  })
}

test "a film always has its one owner" {
  with_server(() => {
    (ann, _) = (sign_up("ann"), sign_up("bo"))
    film = add_film(ann)
    id = ann.get("{film}/crew").text_at("crew.0.id")
    expect ann.delete("{film}/crew/{id}").status() == 409
    expect ann.post("{film}/crew", `{"name":"ann","role":"elder"}`).status() == 409
    expect ann.post("{film}/crew", `{"name":"bo","role":"owner"}`).status() == 400
    expect ann.post("{film}/crew", `{"name":"cy","role":"elder"}`).status() == 400
  })
}
