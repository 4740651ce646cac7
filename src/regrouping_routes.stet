// The routes that split a passage in two, and join two into one.
import server/http { Created, Reply, Request, Response, SignedIn }
import server/verbs { Verbs }
import ./access { Viewer }
import ./passage { Passage }
import ./quotas
import ./refusals { error_for, Refusal }
import ./regrouping { Join, Split }
import ./state { database, State }
import ./views { PassageList, PassageView }

pub fn add_routes(edit router: http.Router<Text>) {
  router.write("POST /films/:film/passages/:id/split", split)
  router.write("POST /films/:film/passages/:id/join", join)
}

fn split_stored(
  edit state: State,
  viewer: Viewer,
  id: Str,
  at: Split,
  second_id: Str,
) -> PassageList {
  claim if succeeds { viewer.sees_divided(old state, state, id, second_id) }
  claim if succeeds {
    is_revised(old state, state, viewer, id) and viewer.stored_passage(state, second_id) is not none
  }

  (first, second) = regrouping.split(viewer.passage(state, id), at) catch Refusal(refusal) {
    fail error_for(refusal)
  }

  state.save_passage(viewer.film_id(), id, first)
  state.add_passage(viewer.film_id(), second_id, second)

  // These steps keep the proof quick.
  prove viewer.stored_passage(state, id) == some(first)
  prove viewer.stored_passage(state, second_id) == some(second)
  PassageList { passages: [PassageView(id, first), PassageView(second_id, second)] }
}

// The passage wasn't reopened, and its revision has risen.
spec fn is_revised(before: State, after: State, viewer: Viewer, id: Str) -> Bool {
  viewer.stored_passage(before, id) is some(was)
    and viewer.stored_passage(after, id) is some(now)
    and now.revision > was.revision
    and not was.is_reopened()
}

fn split(caller: SignedIn<Text>, request: Request, film: Str, id: Str, at: Split) -> Response {
  database.write(request, caller, (state, tx) => {
    viewer = access.admit(state, tx, film, :translate)
    Created(split_stored(edit state, viewer, id, at, tx.new_id())).respond()
  })
}

fn is_next(state: State, viewer: Viewer, id: Str, next: Str) -> Bool {
  claim not result or id != next

  script = viewer.script(state)
  any at in 1..script.size { script[at - 1].0 == id and script[at].0 == next }
}

fn join_stored(edit state: State, viewer: Viewer, id: Str, asked: Join) -> Passage {
  claim if succeeds { viewer.sees_divided(state, old state, id, asked.next) }
  claim if succeeds { is_revised(old state, state, viewer, id) }

  (first, second) = (viewer.passage(state, id), viewer.passage(state, asked.next))
  whole = regrouping.join(
    first,
    second,
    asked,
    is_next(state, viewer, id, asked.next),
  ) catch refusal {
    fail error_for(refusal)
  }

  state.save_passage(viewer.film_id(), id, whole)
  state.passages.remove((viewer.film_id(), asked.next))
  prove viewer.stored_passage(state, id) == some(whole)
  whole
}

fn join(caller: SignedIn<Text>, request: Request, film: Str, id: Str, asked: Join) -> Response {
  database.write(request, caller, (state, tx) => {
    whole = join_stored(edit state, access.admit(state, tx, film, :translate), id, asked)

    // Each occurrence is counted with its passage's speech, which is longer now.
    quotas.check_doubts(state, film)
    http.json_of(200, PassageView(id, whole))
  })
}
