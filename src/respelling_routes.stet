// The route that respells a name throughout a film.
import json { Json }
import server/http { Request, Response, SignedIn }
import server/verbs { Verbs }
import ./access { Viewer }
import ./passage { Passage }
import ./quotas
import ./refusals { error_for }
import ./respelling { is_respelled, Respelling }
import ./state { database, State }
import ./views { PassageView }

pub fn add_routes(edit router: http.Router<Text>) {
  // This goes through the whole script.
  router.with(http.Options { cpu: 3s }, group => group.write("POST /films/:film/respell", respell))
}

data Respelled is Json { replaced: Int, passages: List<PassageView> }

spec fn is_now_respelled(
  state: State,
  viewer: Viewer,
  id: Str,
  was: Passage,
  asked: Respelling,
) -> Bool {
  viewer.stored_passage(state, id) is some(now) and is_respelled(was, now, asked)
}

fn respell_stored(edit state: State, viewer: Viewer, asked: Respelling) -> Respelled {
  // Nothing else is changed, and none of the film's passages is missed.
  claim viewer.edits_passages(old state, state, (was, now) => is_respelled(was, now, asked))
  claim if succeeds {
    every id: Text {
      if viewer.stored_passage(old state, id) is some(was) {
        is_now_respelled(state, viewer, id, was, asked)
      }
    }
  }

  script = viewer.script(state)
  respelled = script.map(((_, found)) => respelling.respell(found, asked)) catch refusal {
    fail error_for(refusal)
  }

  var done = Respelled { replaced: 0, passages: [] }
  spec before = state
  for at, (id, _) in script {
    invariant viewer.edits_passages(before, state, (was, now) => is_respelled(was, now, asked))
    invariant every i in 0..script.size {
      viewer.stored_passage(state, script[i].0)
        == some(if i < at { respelled[i].0 } else { script[i].1 })
    }

    (passage, places) = respelled[at]
    if places == 0 { continue }

    prove viewer.stored_passage(before, id) is some(was) and is_respelled(was, passage, asked)
    state.save_passage(viewer.film_id(), id, passage)
    prove viewer.stored_passage(state, id) == some(passage)
    done.replaced += places
    done.passages.push(PassageView(id, passage))

    // The store's rule would refuse this too, but only after a long name had filled the memory.
    quotas.check_text(state, viewer.film_id())
  }

  done
}

fn respell(caller: SignedIn<Text>, request: Request, film: Str, asked: Respelling) -> Response {
  database.write(request, caller, (state, tx) => {
    viewer = access.admit(state, tx, film, :translate)
    http.json_of(200, respell_stored(edit state, viewer, asked))
  })
}
