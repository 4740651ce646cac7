// The routes for an elder's rulings.
import error
import json { Json }
import server/http { Created, Reply, Request, Response, SignedIn }
import server/private_rows { Private }
import server/verbs { Verbs }
import ./access { Viewer }
import ./agenda { Spot, Topic }
import ./changes
import ./passage { Answer, is_only_answered, Meaning }
import ./state { database, Ruling, Sitting, State }

pub fn add_routes(edit router: http.Router<Text>) {
  router.read("GET /films/:film/rulings", list)
  router.write("POST /films/:film/sittings/:id/rulings", give)
}

// There's no way to say "everywhere", so a ruling can't reach what the elder hasn't seen.
type Selection = List<Text> where not it.is_empty(), "must have an occurrence"
data NewRuling is Json { meaning: Meaning, occurrences: Selection }

data RulingView is Json {
  id: Text,
  sitting: Text,
  elder: Text,
  expression: Text,
  meaning: Text,
  occurrences: List<Text>,
}

fn RulingView.new(id: Str, ruling: Ruling) -> RulingView {
  Ruling { sitting, elder, expression, meaning, occurrences } = ruling
  RulingView { id, sitting, elder, expression, meaning, occurrences }
}

// The topic that has all of the selected occurrences.
fn topic_of(sitting: Sitting, selected: Set<Text>) -> Topic {
  claim if succeeds {
    sitting.topics.has(result) and every id in selected {
      any spot in result.spots { spot.occurrence == id }
    }
  }

  sitting.topics.first_where(
    topic => selected.all(id => topic.spots.any(spot => spot.occurrence == id))
  )
    else fail error.bad_request(
      "select occurrences of one expression in this sitting",
      code: "bad_selection",
    )
}

// Gives the answer to the occurrence at each spot that's selected.
fn answer_selected(
  edit state: State,
  viewer: Viewer,
  spots: [Spot],
  selected: Set<Text>,
  answer: Answer,
) {
  claim if succeeds { reaches_selected(state, viewer, spots, selected, answer) }
  claim reaches_no_others(old state, state, viewer, selected, answer)

  spec before = state
  for at, spot in spots {
    invariant reaches_selected(state, viewer, spots[..at], selected, answer)
    invariant reaches_no_others(before, state, viewer, selected, answer)

    if not selected.has(spot.occurrence) { continue }
    (id, found) = viewer.passage_with(state, spot.occurrence) else fail withdrawn()
    var passage = copy found
    if not passage.take_answer(spot.occurrence, answer) { fail withdrawn() }
    prove is_only_answered(found, passage, selected, answer)
    prove viewer.stored_passage(before, id) is some(was)
      and is_only_answered(was, found, selected, answer)
    prove viewer.stored_passage(before, id) is some(was)
      and is_only_answered(was, passage, selected, answer)
    state.save_passage(viewer.film_id(), id, passage)
  }
}

spec fn reaches_selected(
  state: State,
  viewer: Viewer,
  spots: [Spot],
  selected: Set<Text>,
  answer: Answer,
) -> Bool {
  every spot in spots {
    if selected.has(spot.occurrence) { viewer.sees_answered(state, spot.occurrence, answer) }
  }
}

spec fn reaches_no_others(
  before: State,
  after: State,
  viewer: Viewer,
  selected: Set<Text>,
  answer: Answer,
) -> Bool {
  viewer.edits_passages(before, after, (was, now) => is_only_answered(was, now, selected, answer))
}

fn give(caller: SignedIn<Text>, request: Request, film: Str, id: Str, new: NewRuling) -> Response {
  selected = Set.of(new.occurrences)
  database.write(request, caller, (state, tx) => {
    viewer = access.admit_to_rule(state, tx, film, id)
    sitting = viewer.sitting(state, id)
    if not sitting.is_open {
      fail error.conflict("the sitting is over", code: "sitting_closed")
    }

    topic = topic_of(sitting, selected)
    answer = Answer { id: tx.new_id(), meaning: new.meaning }
    spec before = state
    answer_selected(edit state, viewer, topic.spots, selected, answer)

    ruling = Ruling {
      sitting: id,
      elder: tx.user_id,
      expression: topic.expression,
      meaning: new.meaning,
      occurrences: selected.keys(),
    }

    state.rulings.insert((film, answer.id), Private(film, ruling))
    prove every each in ruling.occurrences { selected.has(each) }
    prove every each in selected { ruling.occurrences.has(each) }
    prove viewer.sees_reached(state, sitting, answer.id, ruling)
    prove viewer.edits_passages(
      before,
      state,
      (was, now) => changes.answers_only(ruling.occurrences, answer, was.occurrences, now),
    )
    Created(RulingView(answer.id, ruling)).respond()
  })
}

fn withdrawn() -> error.Error {
  error.conflict("an occurrence has been withdrawn, so read the sitting again", code: "withdrawn")
}

data Wanted is http.Query { from: Text = "" }
data RulingPage is Json { rulings: List<RulingView>, next: Text? }

fn list(caller: SignedIn<Text>, request: Request, film: Str, wanted: Wanted) -> RulingPage {
  database.read(request, state => {
    viewer = access.admit_to_see(state, caller, film)
    rows = state.rulings.all().under(film)
    page = rows.page(wanted.from, 100, ((_, id), stored) => RulingView(id, viewer.open(stored)))
    RulingPage { rulings: page.items, next: page.next }
  })
}
