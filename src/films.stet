// The routes for films, with their reading limits and shot changes.
import json { Json }
import server/http { Created, Reply, Request, Response, SignedIn }
import server/private_rows { Private }
import server/verbs { Verbs }
import ./access
import ./limits { Limits }
import ./state { database, Film, Role, ShotChanges, Title }

pub fn add_routes(edit router: http.Router<Text>) {
  router.read("GET /films", list)
  router.read("GET /films/:film", show)
  router.write("DELETE /films/:film", delete)
  router.with(http.Options { max_body: 500_000 }, group => {
    group.write("POST /films", create)
    group.write("PATCH /films/:film", change)
  })
}

data FilmInput is Json {
  title: Title,
  limits: Limits = Limits {},
  shot_changes_ms: ShotChanges = [],
}

fn FilmInput.to_film(self) -> Film {
  var shot_changes = @shot_changes_ms.sorted()
  shot_changes.dedup()
  Film { title: @title, limits: @limits, shot_changes }
}

data FilmView is Json { id: Text, title: Text, limits: Limits, shot_changes_ms: ShotChanges }

fn FilmView.new(id: Str, film: Film) -> FilmView {
  FilmView { id, title: film.title, limits: film.limits, shot_changes_ms: film.shot_changes }
}

fn create(caller: SignedIn<Text>, request: Request, input: FilmInput) -> Response {
  database.write(request, caller, (state, tx) => {
    (id, film) = (tx.new_id(), input.to_film())
    state.films.insert(id, Private(id, film))
    state.crew.insert((id, tx.user_id), :owner)
    Created(FilmView(id, film)).respond()
  })
}

data Wanted is http.Query { from: Text = "" }
data FilmSummary { id: Text, title: Text, role: Role }
data FilmPage is Json { films: List<FilmSummary>, next: Text? }

fn list(caller: SignedIn<Text>, request: Request, wanted: Wanted) -> FilmPage {
  database.read(request, state => {
    seats = state.crew.all_with_key(it => it.member, caller.id)
    page = seats.page(wanted.from, 100, ((id, _), role) => {
      FilmSummary { id, title: access.admit_to_see(state, caller, id).film(state).title, role }
    })

    FilmPage { films: page.items, next: page.next }
  })
}

fn show(caller: SignedIn<Text>, request: Request, film: Str) -> FilmView {
  database.read(
    request,
    state => FilmView(film, access.admit_to_see(state, caller, film).film(state)),
  )
}

fn change(
  caller: SignedIn<Text>,
  request: Request,
  film: Str,
  patch: http.Patch<FilmInput>,
) -> Response {
  database.write(request, caller, (state, tx) => {
    Film { title, limits, shot_changes } = access.admit(state, tx, film, :translate).film(state)
    changed = patch.applied_to(FilmInput { title, limits, shot_changes_ms: shot_changes }).to_film()
    state.films.put(film, Private(film, changed))
    http.json_of(200, FilmView(film, changed))
  })
}

fn delete(caller: SignedIn<Text>, request: Request, film: Str) -> Response {
  database.write(request, caller, (state, tx) => {
    _ = access.admit(state, tx, film, :manage)
    state.remove_film(film)
    http.empty(204)
  })
}
