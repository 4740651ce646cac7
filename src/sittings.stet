// The routes for sittings, in which an elder is shown doubtful expressions in their contexts.
import error
import json { Json }
import server/http { Created, Reply, Request, Response, SignedIn }
import server/verbs { Verbs }
import ./access { Viewer }
import ./agenda { Minutes, Spot, Topic, Waiting }
import ./passage { Passage }
import ./state { database, Sitting, State }
import ./views { OccurrenceView }

pub fn add_routes(edit router: http.Router<Text>) {
  router.read("GET /films/:film/sittings", list)
  router.read("GET /films/:film/sittings/:id", show)
  router.write("POST /films/:film/sittings", book)
  router.write("POST /films/:film/sittings/:id/close", close)
}

data Excerpt { start_ms: Int, end_ms: Int, speaker: Text, speech: Text, translation: Text }

fn Excerpt.new(passage: Passage) -> Excerpt {
  Passage { time, speaker, speech, translation, .. } = passage
  Excerpt { start_ms: time.start, end_ms: time.end, speaker, speech, translation }
}

// An occurrence, the passage that has it, and what's said just before and after.
data Context { occurrence: OccurrenceView, previous: Excerpt?, passage: Excerpt, next: Excerpt? }

data TopicView { expression: Text, contexts: List<Context> }

data SittingView is Json {
  id: Text,
  elder: Text,
  is_open: Bool,
  estimated_seconds: Int,
  topics: List<TopicView>,
}

// For each occurrence's id, where in the script the passage is that has it now.
fn occurrence_positions(script: [(Text, Passage)]) -> Map<Text, Int> {
  var positions = Map<Text, Int>()
  for at, (_, passage) in script {
    for occurrence in passage.occurrences { positions[occurrence.id] = at }
  }

  positions
}

// A sitting is stored as it was booked, so this leaves out what has since been withdrawn.
fn topics_left(sitting: Sitting, marked: Map<Text, Int>) -> List<Topic> {
  sitting.topics.filter_map(topic => {
    spots = topic.spots.filter(spot => marked.has(spot.occurrence))
    if spots.is_empty() { none } else { Topic { expression: topic.expression, spots } }
  })
}

fn SittingView.new(state: State, viewer: Viewer, id: Str, sitting: Sitting) -> SittingView {
  script = viewer.script(state)
  positions = occurrence_positions(script)
  left = topics_left(sitting, positions)
  topics = left.map(topic => {
    contexts = topic.spots.map(spot => {
      at = positions.get(spot.occurrence) else panic("only what's marked is left")
      (passage_id, passage) = script[at]
      occurrence = passage.occurrences.first_where(each => each.id == spot.occurrence)
        else panic("that's where it was found")
      Context {
        occurrence: OccurrenceView(passage_id, passage, occurrence),
        previous: script.get(at - 1).map(each => Excerpt(each.1)),
        passage: Excerpt(passage),
        next: script.get(at + 1).map(each => Excerpt(each.1)),
      }
    })

    TopicView { expression: topic.expression, contexts }
  })

  estimated_seconds = left.sum(topic => topic.seconds())
  SittingView { id, elder: sitting.elder, is_open: sitting.is_open, estimated_seconds, topics }
}

// The occurrences that need an elder and aren't in an open sitting, in the film's order.
fn waiting_for(state: State, viewer: Viewer, elder: Str) -> List<Waiting> {
  var booked = Set<Text>(), shown = Set<Text>()
  for (_, sitting) in viewer.sittings(state) {
    ids = sitting.topics.flat_map(topic => topic.spots.map(spot => spot.occurrence))
    if sitting.is_open { booked.extend(ids) }
    if sitting.elder == elder { shown.extend(ids) }
  }

  var waiting = List<Waiting>()
  for (_, passage) in viewer.script(state) {
    for occurrence in passage.occurrences {
      if occurrence.answer is not none or booked.has(occurrence.id) { continue }
      spot = Spot { occurrence: occurrence.id }
      waiting.push(Waiting {
        expression: occurrence.expression,
        spot,
        was_shown: shown.has(occurrence.id),
      })
    }
  }

  waiting
}

data Booking is Json { elder: Text, minutes: Minutes = 15 }

fn book(caller: SignedIn<Text>, request: Request, film: Str, booking: Booking) -> Response {
  database.write(request, caller, (state, tx) => {
    viewer = access.admit(state, tx, film, :translate)
    if state.role(film, booking.elder) != :elder {
      fail error.bad_request("that isn't the id of one of this film's elders", code: "not_an_elder")
    }

    topics = agenda.plan(waiting_for(state, viewer, booking.elder), booking.minutes)
    if topics.is_empty() {
      fail error.conflict("no doubts are waiting", code: "nothing_to_ask")
    }

    (id, sitting) = (tx.new_id(), Sitting { elder: booking.elder, topics })
    state.add_sitting(film, id, sitting)
    Created(SittingView(state, viewer, id, sitting)).respond()
  })
}

fn show(caller: SignedIn<Text>, request: Request, film: Str, id: Str) -> SittingView {
  database.read(request, state => {
    viewer = access.admit_to_see(state, caller, film)
    SittingView(state, viewer, id, viewer.sitting(state, id))
  })
}

data SittingSummary { id: Text, elder: Text, is_open: Bool, expressions: List<Text> }
data SittingList is Json { sittings: List<SittingSummary> }

fn list(caller: SignedIn<Text>, request: Request, film: Str) -> SittingList {
  database.read(request, state => {
    viewer = access.admit_to_see(state, caller, film)
    marked = occurrence_positions(viewer.script(state))
    sittings = viewer.sittings(state).map(((id, sitting)) => {
      expressions = topics_left(sitting, marked).map(topic => topic.expression)
      SittingSummary { id, elder: sitting.elder, is_open: sitting.is_open, expressions }
    })

    SittingList { sittings }
  })
}

// What's left unanswered then waits for another sitting.
fn close(caller: SignedIn<Text>, request: Request, film: Str, id: Str) -> Response {
  database.write(request, caller, (state, tx) => {
    sitting = access.sitting_to_close(state, tx, film, id)
    state.save_sitting(film, id, Sitting { ..sitting, is_open: false })
    http.empty(204)
  })
}
