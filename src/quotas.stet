// How much a member may own, and a film may hold. The quotas are checked on every change, and
// unlike the store's other rules they aren't proved, since an honest request can go over one.
import error
import server/saved_state { Tx }
import ./state { State }

const max_films = 100  // that a member owns
const max_crew = 200
const max_passages = 10_000
const max_text_bytes = 2_000_000
const max_doubts_bytes = 4_000_000
const max_sittings = 1_000
const max_rulings = 10_000

const script_too_long: Literal = "A film may have 10,000 passages, and 2 MB of text."

// Refuses a change that goes over a quota. `State.rules` calls this.
pub fn guard(before: State, after: State, edit tx: Tx) {
  tx.guard_rule(
    "a film has at most 10,000 rulings",
    rulings_fit(before, after),
    message: "The film has too many rulings.",
  )

  tx.guard_rule("a film's script has a limit", scripts_fit(before, after), message: script_too_long)

  // This has no message, because each route that could break it calls `check_doubts`.
  tx.guard_rule("a film's doubts have a limit", doubts_fit(before, after))
  tx.guard_rule(
    "a film has at most 1,000 sittings",
    sittings_fit(before, after),
    message: "The film has too many sittings.",
  )

  tx.guard_rule(
    "a crew has at most 200 members",
    crews_fit(before, after),
    message: "The crew is full.",
  )

  tx.guard_rule(
    "a member owns at most 100 films",
    films_fit(after, tx.user_id),
    message: "You have too many films.",
  )
}

// For a route that has to stop partway through a change, before that fills the memory.
pub fn check_text(state: State, film: Str) {
  if not has_room_for_text(state, film) { fail error.conflict("{script_too_long}") }
}

pub fn check_doubts(state: State, film: Str) {
  if not has_room_for_doubts(state, film) {
    fail error.conflict("the film would have too many doubts", code: "too_many_doubts")
  }
}

fn has_room_for_text(state: State, film: Str) -> Bool {
  state.passages.sum_by(it => it.text_size, film) <= max_text_bytes
}

fn has_room_for_doubts(state: State, film: Str) -> Bool {
  state.passages.sum_by(it => it.doubts_size, film) <= max_doubts_bytes
}

fn rulings_fit(before: State, after: State) -> Bool {
  after.rulings.all_changes(before.rulings, ((film, _), _, _) => {
    after.rulings.count_under(film) <= max_rulings
  })
}

fn scripts_fit(before: State, after: State) -> Bool {
  after.passages.all_changes(before.passages, ((film, _), _, _) => {
    after.passages.count_under(film) <= max_passages and has_room_for_text(after, film)
  })
}

fn doubts_fit(before: State, after: State) -> Bool {
  after.passages.all_changes(before.passages, ((film, _), _, _) => has_room_for_doubts(after, film))
}

fn sittings_fit(before: State, after: State) -> Bool {
  after.sittings.all_changes(before.sittings, ((film, _), _, _) => {
    after.sittings.count_under(film) <= max_sittings
  })
}

fn crews_fit(before: State, after: State) -> Bool {
  after.crew.all_changes(before.crew, ((film, _), _, _) => after.crew.count_under(film) <= max_crew)
}

fn films_fit(after: State, member: Str) -> Bool {
  after.crew.count_by(it => it.owner, member) <= max_films
}
