// The routes for a film's crew: its owner, its translators and its elders.
import error
import json { Json }
import server/http { Created, Reply, Request, Response, SignedIn }
import server/verbs { Verbs }
import ./access { Viewer }
import ./state { database, Role, Sitting, State }

pub fn add_routes(edit router: http.Router<Text>) {
  router.read("GET /films/:film/crew", list)
  router.write("POST /films/:film/crew", add)
  router.write("DELETE /films/:film/crew/:member", remove)
}

data Seat is Json { id: Text, name: Text, role: Role }
data CrewView is Json { crew: List<Seat> }

fn list(caller: SignedIn<Text>, request: Request, film: Str) -> CrewView {
  seats = database.read(request, state => {
    _ = access.admit_to_see(state, caller, film)
    state.crew.all().under(film).to_list()
  })

  accounts = database.members()
  crew = seats.map((((_, id), role)) => {
    account = accounts.get(id) else panic("accounts are never removed")
    Seat { id, name: account.name, role }
  })

  CrewView { crew }
}

data NewSeat is Json { name: Text, role: Role } where role != :owner, "a film has only one owner"

fn add(caller: SignedIn<Text>, request: Request, film: Str, new: NewSeat) -> Response {
  database.write(request, caller, (state, tx) => {
    _ = access.admit(state, tx, film, :manage)
    member = tx.members.by_name(new.name)
      else fail error.bad_request("nobody has that name", code: "unknown_member")
    if state.role(film, member.id) is not none {
      fail error.conflict("they're already in the crew", code: "already_in_crew")
    }

    state.crew.insert((film, member.id), new.role)
    Created(Seat { id: member.id, name: member.name, role: new.role }).respond()
  })
}

// Nobody else can answer at an elder's sitting, so it would hold its doubts back.
fn close_sittings_of(edit state: State, viewer: Viewer, elder: Str) {
  claim closes_only(old state, state, viewer, elder)

  spec before = state
  for (id, sitting) in viewer.sittings(state) {
    invariant closes_only(before, state, viewer, elder)

    if sitting.elder == elder and sitting.is_open {
      state.save_sitting(viewer.film_id(), id, Sitting { ..sitting, is_open: false })
    }
  }
}

spec fn closes_only(before: State, after: State, viewer: Viewer, elder: Str) -> Bool {
  every key: (Text, Text) {
    identical(after.sittings.row(key), before.sittings.row(key))
      or key.0 == viewer.film_id()
        and viewer.stored_sitting(before, key.1) is some(was)
        and viewer.stored_sitting(after, key.1) is some(now)
        and was.elder == elder
        and now == Sitting { ..was, is_open: false }
  }
}

fn remove(caller: SignedIn<Text>, request: Request, film: Str, member: Str) -> Response {
  database.write(request, caller, (state, tx) => {
    viewer = access.admit_to_remove(state, tx, film, member)
    if error.found(state.role(film, member)) is :owner {
      fail error.conflict("a film's owner can't leave it", code: "is_owner")
    }

    close_sittings_of(edit state, viewer, member)
    state.crew.remove((film, member))
    tx.withhold_stored_responses(member)
    http.empty(204)
  })
}
