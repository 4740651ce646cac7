// The routes for an elder's rulings.
import error
import json { Json }
import server/http { Created, Reply, Request, Response, SignedIn }
import server/private_rows { Private }
import server/verbs { Verbs }
import ./access
import ./agenda { Topic }
import ./passage { Answer, Meaning }
import ./state { database, Ruling, Sitting }

pub fn add_routes(edit router: http.Router<Text>) {
  router.read("GET /films/:film/rulings", list)
  router.write("POST /films/:film/sittings/:id/rulings", give)
}

// There's no way to say "everywhere", so a ruling can't reach what the elder hasn't seen.
type Selection = List<Text> where not it.is_empty(), "must have an occurrence"
data NewRuling is Json { meaning: Meaning, occurrences: Selection }

data RulingView is Json {
  id: Text,
  sitting: Text,
  elder: Text,
  expression: Text,
  meaning: Text,
  occurrences: List<Text>,
}

fn RulingView.new(id: Str, ruling: Ruling) -> RulingView {
  Ruling { sitting, elder, expression, meaning, occurrences } = ruling
  RulingView { id, sitting, elder, expression, meaning, occurrences }
}

// The topic that has all of the selected occurrences.
fn topic_of(sitting: Sitting, selected: Set<Text>) -> Topic {
  sitting.topics.first_where(
    topic => topic.spots.count(spot => selected.has(spot.occurrence)) == selected.size
  )
    else fail error.bad_request(
      "select occurrences of one expression in this sitting",
      code: "bad_selection",
    )
}

fn give(caller: SignedIn<Text>, request: Request, film: Str, id: Str, new: NewRuling) -> Response {
  selected = Set.of(new.occurrences)
  database.write(request, caller, (state, tx) => {
    viewer = access.admit_to_rule(state, tx, film, id)
    sitting = viewer.sitting(state, id)
    if not sitting.is_open {
      fail error.conflict("the sitting is over", code: "sitting_closed")
    }

    topic = topic_of(sitting, selected)
    answer = Answer { id: tx.new_id(), meaning: new.meaning }
    for spot in topic.spots {
      if not selected.has(spot.occurrence) { continue }
      var passage = viewer.find_passage(state, spot.passage) else fail withdrawn()
      if not passage.take_answer(spot.occurrence, answer) { fail withdrawn() }
      state.save_passage(film, spot.passage, passage)
    }

    ruling = Ruling {
      sitting: id,
      elder: tx.user_id,
      expression: topic.expression,
      meaning: new.meaning,
      occurrences: selected.keys(),
    }

    state.rulings.insert((film, answer.id), Private(film, ruling))
    Created(RulingView(answer.id, ruling)).respond()
  })
}

fn withdrawn() -> error.Error {
  error.conflict("an occurrence has been withdrawn, so read the sitting again", code: "withdrawn")
}

data Wanted is http.Query { from: Text = "" }
data RulingPage is Json { rulings: List<RulingView>, next: Text? }

fn list(caller: SignedIn<Text>, request: Request, film: Str, wanted: Wanted) -> RulingPage {
  database.read(request, state => {
    viewer = access.admit_to_see(state, caller, film)
    rows = state.rulings.all().under(film)
    page = rows.page(wanted.from, 100, ((_, id), stored) => RulingView(id, viewer.open(stored)))
    RulingPage { rulings: page.items, next: page.next }
  })
}
