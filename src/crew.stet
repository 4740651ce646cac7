// The routes for a film's crew: its owner, its translators and its elders.
import error
import json { Json }
import server/http { Created, Reply, Request, Response, SignedIn }
import server/verbs { Verbs }
import ./access
import ./state { database, Role, Sitting }

pub fn add_routes(edit router: http.Router<Text>) {
  router.read("GET /films/:film/crew", list)
  router.write("POST /films/:film/crew", add)
  router.write("DELETE /films/:film/crew/:member", remove)
}

data Seat is Json { id: Text, name: Text, role: Role }
data CrewView is Json { crew: List<Seat> }

fn list(caller: SignedIn<Text>, request: Request, film: Str) -> CrewView {
  seats = database.read(request, state => {
    _ = access.admit_to_see(state, caller, film)
    state.crew.all().under(film).to_list()
  })

  accounts = database.members()
  crew = seats.map((((_, id), role)) => {
    account = accounts.get(id) else panic("accounts are never removed")
    Seat { id, name: account.name, role }
  })

  CrewView { crew }
}

data NewSeat is Json { name: Text, role: Role } where role != :owner, "a film has only one owner"

fn add(caller: SignedIn<Text>, request: Request, film: Str, new: NewSeat) -> Response {
  database.write(request, caller, (state, tx) => {
    _ = access.admit(state, tx, film, :manage)
    member = tx.members.by_name(new.name)
      else fail error.bad_request("nobody has that name", code: "unknown_member")
    if state.role(film, member.id) is not none {
      fail error.conflict("they're already in the crew", code: "already_in_crew")
    }

    state.crew.insert((film, member.id), new.role)
    Created(Seat { id: member.id, name: member.name, role: new.role }).respond()
  })
}

fn remove(caller: SignedIn<Text>, request: Request, film: Str, member: Str) -> Response {
  database.write(request, caller, (state, tx) => {
    viewer = access.admit_to_remove(state, tx, film, member)
    if error.found(state.role(film, member)) is :owner {
      fail error.conflict("a film's owner can't leave it", code: "is_owner")
    }

    // Nobody else can answer at an elder's sitting, so it would hold its doubts back.
    for (id, sitting) in viewer.sittings(state) {
      if sitting.elder == member and sitting.is_open {
        state.save_sitting(film, id, Sitting { ..sitting, is_open: false })
      }
    }

    state.crew.remove((film, member))
    tx.withhold_stored_responses(member)
    http.empty(204)
  })
}
