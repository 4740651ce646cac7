// These tests break the rules in `State.rules` on purpose. The routes never do, so nothing else
// would notice if one were weakened or removed.
import ./expressions { Place }
import ./passage { Answer, Occurrence }
import ./timing { Span }

const film = Film { title: "Sila", limits: Limits {}, shot_changes: [] }
const sitting = Sitting { elder: "uqi", topics: [] }

fn marked_passage() -> Passage {
  occurrences = List.filled_by(2, at => {
    Occurrence {
      id: "o{at}",
      expression: "ii",
      place: Place { from: at * 3, to: at * 3 + 2 },
      question: "",
    }
  })

  Passage {
    time: Span { start: 0, end: 900 },
    speaker: "",
    speech: "ii ii",
    translation: "Yes",
    occurrences,
  }
}

// The same, once the earlier ruling has reached its second occurrence.
fn reopened_passage() -> Passage {
  var reopened = marked_passage()
  _ = reopened.take_answer("o1", Answer { id: "earlier", meaning: "yes" })
  reopened
}

// Whether the rules let a member make this edit, to a film that Ann owns, Bo translates and Uqi is
// the elder of.
fn is_allowed(member: Str, make_edit: fn(edit State)) -> Bool {
  var before = State {}
  before.films.put("f", Private("f", film))
  before.crew.put(("f", "ann"), :owner)
  before.crew.put(("f", "bo"), :translator)
  before.crew.put(("f", "uqi"), :elder)
  before.save_passage("f", "p", marked_passage())
  before.save_passage("f", "reopened", reopened_passage())
  add_ruling(edit before, "earlier", "o1")

  var after = copy before, tx = saved_state.fake_tx(member, Moment.epoch())
  make_edit(edit after)
  saved_state.run_rules(before, after, edit tx)
  tx.broken_rule is none
}

fn add_ruling(edit state: State, id: Str, selected: Str) {
  ruling = Ruling {
    sitting: "s",
    elder: "uqi",
    expression: "ii",
    meaning: "yes",
    occurrences: [selected],
  }

  state.rulings.put(("f", id), Private("f", ruling))
}

fn rule_on(
  edit state: State,
  selected: Str,
  answered: Size,
  awaits_review: Bool = true,
  revision: Int = 2,
) {
  add_ruling(edit state, "r", selected)
  var changed = marked_passage()
  changed.occurrences[answered].answer = Answer { id: "r", meaning: "yes" }
  changed.occurrences[answered].awaits_review = awaits_review
  changed.revision = revision
  state.save_passage("f", "p", changed)
}

fn may_change_reopened(member: Str, make_edit: fn(edit Passage)) -> Bool {
  var changed = reopened_passage()
  make_edit(edit changed)
  is_allowed(member, state => state.save_passage("f", "reopened", changed))
}

test "only a translator settles a reopened passage, and only by saving its translation" {
  member = each("ann", "bo", "uqi")
  expect may_change_reopened(member, it => it.translate(2, "Yes", "") catch _ {})
    == (member != "uqi")
  expect not may_change_reopened(member, it => it.occurrences[1].awaits_review = false)
  expect not may_change_reopened(member, it => {
    it.occurrences[1].awaits_review = false
    it.correct(Span { start: 0, end: 950 }, "", "ii ii") catch _ {}
  })

  expect not may_change_reopened(member, it => {
    _ = it.occurrences.pop()
    it.revision += 1
  })
}

test "an answer raises the revision, which never falls" {
  expect not may_change_reopened("ann", it => it.revision -= 1)
  expect not is_allowed("uqi", state => rule_on(edit state, "o0", 0, revision: 1))
}

test "an occurrence gets only a ruling that selected it, and is then reopened" {
  expect is_allowed("uqi", state => rule_on(edit state, "o0", 0))
  expect not is_allowed("uqi", state => rule_on(edit state, "o0", 1))
  expect not is_allowed("uqi", state => rule_on(edit state, "o0", 0, awaits_review: false))
}

test "a ruling is given by an elder, and stays as long as its film" {
  expect not is_allowed("ann", state => rule_on(edit state, "o0", 0))
  expect not is_allowed("uqi", state => add_ruling(edit state, "earlier", "o0"))
  expect not is_allowed("ann", state => state.rulings.remove(("f", "earlier")))
  expect is_allowed("ann", state => state.remove_film("f"))
}

test "only the owner or a translator changes a film or its text" {
  member = each("ann", "bo", "uqi", "stranger")
  may_edit = member is "ann" | "bo"
  expect is_allowed(member, state => state.films.put("f", Private("f", Film {
    ..film,
    title: "Siku",
  }))) == may_edit

  expect is_allowed(member, state => state.save_passage("f", "p", Passage {
    ..marked_passage(),
    translation: "No",
  })) == may_edit

  expect is_allowed(member, state => state.passages.remove(("f", "p"))) == may_edit
}

test "only the crew changes a sitting, and only the owner chooses the crew" {
  member = each("ann", "bo", "stranger")
  expect is_allowed(member, state => state.save_sitting("f", "s", sitting))
    == (member != "stranger")
  expect is_allowed(member, state => state.crew.put(("f", "stranger"), :elder)) == (member == "ann")
  expect is_allowed(member, state => state.crew.remove(("f", "bo"))) == (member != "stranger")
}

test "a film's quotas hold, and can be reached" {
  over = each(0, 1)
  plain = Passage { ..marked_passage(), occurrences: [] }
  expect is_allowed(
    "ann",
    state => for at in 2..10_000 + over { state.save_passage("f", "{at}", plain) },
  ) == (over == 0)
  long = Passage { ..plain, translation: "a".repeat(3_995) }
  expect is_allowed(
    "ann",
    state => for at in 1..500 + over { state.save_passage("f", "{at}", long) },
  ) == (over == 0)
  expect is_allowed(
    "ann",
    state => for at in 0..1_000 + over { state.save_sitting("f", "{at}", sitting) },
  ) == (over == 0)
  expect is_allowed(
    "uqi",
    state => for at in 1..10_000 + over { add_ruling(edit state, "{at}", "o0") },
  ) == (over == 0)
  expect is_allowed(
    "ann",
    state => for at in 3..200 + over { state.crew.put(("f", "{at}"), :elder) },
  ) == (over == 0)
}
