// Who may do what. Handlers look inside a film's rows only through these functions.
import error
import server/http { SignedIn }
import server/private_rows { Private, Reader }
import server/saved_state { Tx }
import ./passage { Answer, Passage }
import ./state { Film, only_divides, Role, Ruling, Sitting, State }

pub type Action = see | translate | rule | manage

table may(role: Role, action: Action) -> Bool {
  _                     | :see       => true
  :owner or :translator | :translate => true
  :elder                | :rule      => true
  :owner                | :manage    => true
  _                     | _          => false
}

// A member of a film's crew, who is asking about that film.
pub check Viewer { reader: Reader }

// Outsiders get 404, as if the film didn't exist.
fn admit_member(state: State, member: Str, film: Str, action: Action) -> Viewer {
  claim succeeds == (state.role(film, member) is some(role) and may(role, action))
  claim if succeeds { result.reader.owner == film }
  claim if state.role(film, member) is none {
    fails refusal and identical(refusal, error.not_found())
  }

  role = error.found(state.role(film, member))
  if not may(role, action) {
    fail error.forbidden("your role doesn't allow that", code: "not_allowed")
  }

  Viewer { reader: private_rows.read_as(film) }
}

pub fn admit_to_see(state: State, caller: SignedIn<Text>, film: Str) -> Viewer {
  admit_member(state, caller.id, film, :see)
}

// This admits the member that the change is made for, who is the one that `State.rules` judges.
pub fn admit(state: State, tx: Tx, film: Str, action: Action) -> Viewer {
  admit_member(state, tx.user_id, film, action)
}

// Anyone may leave a crew, but only the owner may remove someone else.
pub fn admit_to_remove(state: State, tx: Tx, film: Str, member: Str) -> Viewer {
  admit(state, tx, film, if member == tx.user_id { :see } else { :manage })
}

pub fn Viewer.film_id(self) -> Str { @reader.owner }

pub fn Viewer.open<T: Copy + Owned>(self, stored: Private<T>) -> T {
  stored.read(@reader) else panic("a film owns the rows under its id")
}

pub fn Viewer.film(self, state: State) -> Film {
  @open(state.films.get(@film_id()) else panic("a crew has a film"))
}

pub spec fn Viewer.stored_passage(self, state: State, id: Str) -> Passage? {
  (try state.passages.row((@film_id(), id))).read(@reader)
}

pub spec fn Viewer.stored_sitting(self, state: State, id: Str) -> Sitting? {
  (try state.sittings.row((@film_id(), id))).read(@reader)
}

pub spec fn Viewer.sees_reached(
  self,
  state: State,
  sitting: Sitting,
  id: Str,
  ruling: Ruling,
) -> Bool {
  state.is_reached(@reader, sitting, id, ruling)
}

pub spec fn Viewer.sees_answered(self, state: State, occurrence: Str, answer: Answer) -> Bool {
  state.is_answered(@reader, occurrence, answer)
}

pub spec fn Viewer.sees_divided(self, whole: State, parts: State, first: Str, second: Str) -> Bool {
  only_divides(whole, parts, @reader, first, second)
}

// Only this film's passages differ, and each differs in a way that's allowed.
pub spec fn Viewer.edits_passages(
  self,
  before: State,
  after: State,
  is_allowed: fn(Passage, Passage) -> Bool,
) -> Bool {
  every key: (Text, Text) {
    identical(after.passages.row(key), before.passages.row(key))
      or key.0 == @film_id()
        and @stored_passage(before, key.1) is some(was)
        and @stored_passage(after, key.1) is some(now)
        and is_allowed(was, now)
  }
}

fn Viewer.find_passage(self, state: State, id: Str) -> Passage? {
  @open(try state.passages.get((@film_id(), id)))
}

// The passage that has this occurrence now, and its id.
pub fn Viewer.passage_with(self, state: State, occurrence: Str) -> (Text, Passage)? {
  claim if result is some((id, passage)) { @stored_passage(state, id) == some(passage) }

  ((_, id), _) = try state.passages.find(it => it.occurrence, (@film_id(), occurrence))
  (id, @find_passage(state, id) else panic("a film's index leads to its own passages"))
}

pub fn Viewer.passage(self, state: State, id: Str) -> Passage {
  claim if succeeds { @stored_passage(state, id) == some(result) }

  error.found(@find_passage(state, id))
}

// The film's passages and their ids, in the order in which they're spoken.
pub fn Viewer.script(self, state: State) -> List<(Text, Passage)> {
  claim every (id, passage) in result { @stored_passage(state, id) == some(passage) }
  claim every id: Text {
    if @stored_passage(state, id) is some(passage) { result.has((id, passage)) }
  }

  claim every j in 0..result.size {
    every i in 0..j {
      result[i].0 != result[j].0 and result[i].1.time.start <= result[j].1.time.start
    }
  }

  var script = List<(Text, Passage)>()
  for row in state.passages.all().under(@film_id()) {
    // The script has just the rows that have been walked, each once.
    invariant every (id, passage) in script { @stored_passage(state, id) == some(passage) }
    invariant every id: Text {
      if @stored_passage(state, id) is some(passage) {
        script.has((id, passage)) or _rest.rows_left().has((@film_id(), id))
      }
    }

    invariant every (id, _) in script { not _rest.rows_left().has((@film_id(), id)) }
    invariant every j in 0..script.size {
      every i in 0..j { script[i].0 != script[j].0 }
    }

    script.push((row.key().1, @open(row.value())))
  }

  script.sort_by(((_, passage)) => (passage.time.start, passage.time.end))
  script
}

pub fn Viewer.sitting(self, state: State, id: Str) -> Sitting {
  @open(error.found(state.sittings.get((@film_id(), id))))
}

// The film's sittings and their ids, oldest first.
pub fn Viewer.sittings(self, state: State) -> List<(Text, Sitting)> {
  claim every (id, sitting) in result { @stored_sitting(state, id) == some(sitting) }

  state.sittings.all().under(@film_id()).to_list().map((((_, id), stored)) => (id, @open(stored)))
}

// A sitting is closed by its own elder, or by anyone who may book one.
pub fn sitting_to_close(state: State, tx: Tx, film: Str, id: Str) -> Sitting {
  sitting = admit(state, tx, film, :see).sitting(state, id)
  if sitting.elder != tx.user_id { _ = admit(state, tx, film, :translate) }
  sitting
}

// Only the elder whose sitting it is may answer in it.
pub fn admit_to_rule(state: State, tx: Tx, film: Str, sitting: Str) -> Viewer {
  viewer = admit(state, tx, film, :rule)
  if viewer.sitting(state, sitting).elder != tx.user_id {
    fail error.forbidden("that's another elder's sitting", code: "not_allowed")
  }

  viewer
}
