// The routes that add, show, correct and delete a film's passages.
import error
import json { Json }
import server/http { Created, Reply, Request, Response, SignedIn }
import server/verbs { Verbs }
import ./access { Viewer }
import ./passage { Passage, Prose, Speaker }
import ./refusals { error_for, Refusal }
import ./state { database, Millis, State }
import ./timing { Span }
import ./views { PassageList, PassageView }

pub fn add_routes(edit router: http.Router<Text>) {
  router.read("GET /films/:film/passages", list)
  router.read("GET /films/:film/passages/:id", show)
  router.write("PATCH /films/:film/passages/:id", correct)
  router.write("DELETE /films/:film/passages/:id", delete)
  router.write("DELETE /films/:film/passages/:id/occurrences/:occurrence", withdraw)
  router.with(http.Options { max_body: 8_000_000, cpu: 2s }, group => {
    group.write("POST /films/:film/passages", add)
  })
}

data NewPassage {
  start_ms: Millis,
  end_ms: Millis,
  speaker: Speaker = "",
  speech: Prose,
  translation: Prose = "",
} where start_ms < end_ms, "must end after it starts"

type Batch = List<NewPassage> where it.size <= 10_000
data NewPassages is Json { passages: Batch }

spec fn adds_only_unmarked(before: State, after: State, viewer: Viewer) -> Bool {
  every key: (Text, Text) {
    identical(after.passages.row(key), before.passages.row(key))
      or key.0 == viewer.film_id()
        and before.passages.row(key) is none
        and viewer.stored_passage(after, key.1) is some(added)
        and added.occurrences.size == 0
  }
}

fn add(caller: SignedIn<Text>, request: Request, film: Str, new: NewPassages) -> Response {
  database.write(request, caller, (state, tx) => {
    viewer = access.admit(state, tx, film, :translate)
    var added = List<PassageView>()
    spec before = state
    for NewPassage { start_ms, end_ms, speaker, speech, translation } in new.passages {
      invariant adds_only_unmarked(before, state, viewer)

      id = tx.new_id()
      passage = Passage {
        time: Span { start: start_ms, end: end_ms },
        speaker,
        speech,
        translation,
      }

      state.add_passage(film, id, passage)
      added.push(PassageView(id, passage))
    }

    prove adds_only_unmarked(before, state, viewer)
    Created(PassageList { passages: added }).respond()
  })
}

fn list(caller: SignedIn<Text>, request: Request, film: Str) -> PassageList {
  database.read(request, state => {
    script = access.admit_to_see(state, caller, film).script(state)
    PassageList { passages: script.map(((id, passage)) => PassageView(id, passage)) }
  })
}

fn show(caller: SignedIn<Text>, request: Request, film: Str, id: Str) -> PassageView {
  database.read(request, state => {
    PassageView(id, access.admit_to_see(state, caller, film).passage(state, id))
  })
}

// Changes one passage for a translator, and responds with it.
pub fn update(
  caller: SignedIn<Text>,
  request: Request,
  film: Str,
  id: Str,
  change: fn(edit Passage) fails error.Error | Refusal,
) -> Response {
  database.write(request, caller, (state, tx) => {
    var passage = access.admit(state, tx, film, :translate).passage(state, id)
    change(edit passage) catch Refusal(refusal) { fail error_for(refusal) }
    state.save_passage(film, id, passage)
    http.json_of(200, PassageView(id, passage))
  })
}

// What's left out stays as it is.
data Correction {
  revision: Int,
  start_ms: Millis? = none,
  end_ms: Millis? = none,
  speaker: Speaker? = none,
  speech: Prose? = none,
}

Correction is Json { null_is_none = false }

fn correct(
  caller: SignedIn<Text>,
  request: Request,
  film: Str,
  id: Str,
  patch: http.Later<Correction>,
) -> Response {
  update(caller, request, film, id, passage => {
    new = patch.read()
    passage.correct(
      new.revision,
      new.start_ms else passage.time.start,
      new.end_ms else passage.time.end,
      new.speaker else passage.speaker,
      new.speech else passage.speech,
    )
  })
}

fn withdraw(
  caller: SignedIn<Text>,
  request: Request,
  film: Str,
  id: Str,
  occurrence: Str,
) -> Response {
  update(caller, request, film, id, passage => passage.withdraw(occurrence))
}

fn delete_stored(edit state: State, viewer: Viewer, id: Str, revision: Int) {
  claim if succeeds { viewer.stored_passage(old state, id)?.revision == revision }
  claim if fails { identical(state, old state) }

  if revision != viewer.passage(state, id).revision { fail error_for(:stale_revision) }
  state.passages.remove((viewer.film_id(), id))
}

data Seen is http.Query { revision: Int }

fn delete(
  caller: SignedIn<Text>,
  request: Request,
  film: Str,
  id: Str,
  seen: http.Later<Seen>,
) -> Response {
  database.write(request, caller, (state, tx) => {
    viewer = access.admit(state, tx, film, :translate)
    delete_stored(edit state, viewer, id, seen.read().revision)
    http.empty(204)
  })
}
