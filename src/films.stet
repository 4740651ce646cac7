// The routes for films.
import json { Json }
import server/http { Created, Reply, Request, Response, SignedIn }
import server/private_rows { Private }
import server/verbs { Verbs }
import ./limits { Limits }
import ./state { database, Film, Title }

pub fn add_routes(edit router: http.Router<Text>) { router.write("POST /films", create) }

data NewFilm is Json { title: Title, limits: Limits = Limits {} }
data FilmView is Json { id: Text, title: Text, limits: Limits }

fn create(caller: SignedIn<Text>, request: Request, new: NewFilm) -> Response {
  database.write(request, caller, (state, tx) => {
    id = tx.new_id()
    state.films.insert(id, Private(tx.user_id, Film { title: new.title, limits: new.limits }))
    Created(FilmView { id, title: new.title, limits: new.limits }).respond()
  })
}
