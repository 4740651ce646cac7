// These tests break the rules in `State.rules` on purpose. The routes never do, so nothing else
// would notice if one were weakened or removed.
import ./agenda { Spot }
import ./expressions { Place }
import ./passage { Answer, Occurrence }
import ./samples { plain_occurrence, plain_passage }

const film = Film { title: "Sila", limits: Limits {}, shot_changes: [] }

// It asks about both occurrences in the passage "p".
const sitting = Sitting {
  elder: "uqi",
  topics: [
    Topic { expression: "ii", spots: [Spot { occurrence: "o0" }, Spot { occurrence: "o1" }] },
  ],
}

const ruling = Ruling {
  sitting: "s",
  elder: "uqi",
  expression: "ii",
  meaning: "yes",
  occurrences: ["o0"],
}

fn marked_passage() -> Passage {
  occurrences = [plain_occurrence("o0", "ii", 0, 2), plain_occurrence("o1", "ii", 3, 5)]
  Passage { ..plain_passage("ii ii", "Yes"), occurrences }
}

// The same, once the earlier ruling has reached its second occurrence.
fn reopened_passage() -> Passage {
  var reopened = marked_passage()
  _ = reopened.take_answer("o1", Answer { id: "earlier", meaning: "yes" })
  reopened
}

// A film that Ann owns and Bo translates. Its elders are Uqi and Iqa, and Uqi has an open sitting.
fn film_state() -> State {
  var state = State {}
  state.films.put("f", Private("f", film))
  state.crew.put(("f", "ann"), :owner)
  state.crew.put(("f", "bo"), :translator)
  state.crew.put(("f", "uqi"), :elder)
  state.crew.put(("f", "iqa"), :elder)
  state.save_passage("f", "p", marked_passage())
  state.save_passage("f", "reopened", reopened_passage())
  state.save_sitting("f", "s", sitting)
  state.save_sitting("f", "closed", Sitting { ..sitting, is_open: false })
  add_ruling(edit state, "earlier", Ruling { ..ruling, occurrences: ["o1"] })
  state
}

fn is_allowed_in(before: State, member: Str, make_edit: fn(edit State)) -> Bool {
  var after = copy before, tx = saved_state.fake_tx(member, Moment.epoch())
  make_edit(edit after)
  saved_state.run_rules(before, after, edit tx)
  tx.broken_rule is none
}

// Whether the rules let a member make this edit to that film.
fn is_allowed(member: Str, make_edit: fn(edit State)) -> Bool {
  is_allowed_in(film_state(), member, make_edit)
}

fn add_ruling(edit state: State, id: Str, given: Ruling) {
  state.rulings.put(("f", id), Private("f", given))
}

// Saves a ruling, and gives its answer to the occurrences at these positions in "p".
fn rule_on(
  edit state: State,
  given: Ruling,
  answered: [Size],
  awaits_review: Bool = true,
  revision: Int = 2,
) {
  add_ruling(edit state, "r", given)
  var changed = Passage { ..marked_passage(), revision }
  for at in answered {
    changed.occurrences[at].answer = Answer { id: "r", meaning: "yes" }
    changed.occurrences[at].awaits_review = awaits_review
  }

  state.save_passage("f", "p", changed)
}

fn may_change_reopened(member: Str, make_edit: fn(edit Passage)) -> Bool {
  var changed = reopened_passage()
  make_edit(edit changed)
  is_allowed(member, state => state.save_passage("f", "reopened", changed))
}

test "only a translator settles a reopened passage, and only by saving its translation" {
  member = each("ann", "bo", "uqi")
  expect may_change_reopened(member, it => it.translate(2, "Yes", "") catch _ {})
    == (member != "uqi")
  expect not may_change_reopened(member, it => it.occurrences[1].awaits_review = false)
  expect not may_change_reopened(member, it => {
    it.occurrences[1].awaits_review = false
    it.correct(2, 0, 950, "", "ii ii") catch _ {}
  })

  expect not may_change_reopened(member, it => {
    _ = it.occurrences.pop()
    it.revision += 1
  })
}

test "an answer raises the revision, which never falls" {
  expect not may_change_reopened("ann", it => it.revision -= 1)
  expect not is_allowed("uqi", state => rule_on(edit state, ruling, [0], revision: 1))
}

test "an occurrence gets only a ruling that selected it, and is then reopened" {
  expect is_allowed("uqi", state => rule_on(edit state, ruling, [0]))
  expect not is_allowed("uqi", state => rule_on(edit state, ruling, [1]))
  expect not is_allowed("uqi", state => rule_on(edit state, ruling, [0, 1]))
  expect not is_allowed("uqi", state => rule_on(edit state, ruling, [0], awaits_review: false))
}

test "an earlier ruling isn't given again, and no answer is wiped" {
  expect not is_allowed(
    each("ann", "uqi"),
    state => state.save_passage("f", "p", reopened_passage()),
  )
  expect not may_change_reopened("ann", it => {
    it.occurrences[1].answer = none
    it.revision += 1
  })
}

test "an occurrence stays on the words that were marked" {
  expect may_change_reopened("ann", it => it.occurrences[0].question = "Yes?")
  expect not may_change_reopened("ann", it => it.speech = "ai ai")
  expect not may_change_reopened("ann", it => it.occurrences[0].expression = "ai")
  expect not may_change_reopened("ann", it => {
    it.occurrences[1].place = it.occurrences[0].place
    it.revision += 1
  })
}

// A passage whose second occurrence has a ruling that's settled.
fn settled_passage() -> Passage {
  var settled = reopened_passage()
  settled.occurrences[1].awaits_review = false
  settled
}

// That passage, split between its two occurrences.
fn parts_of_settled() -> (Passage, Passage) {
  whole = settled_passage()
  (
    Passage { ..whole, speech: "ii", occurrences: [whole.occurrences[0]], revision: 3 },
    Passage {
      ..whole,
      speech: "ii",
      occurrences: [Occurrence { ..whole.occurrences[1], place: Place { from: 0, to: 2 } }],
    },
  )
}

// Whether the rules let the whole be split into these parts, or the parts be joined into it.
fn may_regroup(
  member: Str,
  is_join: Bool,
  whole: Passage,
  first: Passage,
  second: Passage,
) -> Bool {
  var before = film_state()
  if is_join {
    before.save_passage("f", "p", first)
    before.save_passage("f", "q", second)
    return is_allowed_in(before, member, state => {
      state.save_passage("f", "p", Passage { ..whole, revision: 4 })
      state.passages.remove(("f", "q"))
    })
  }

  before.save_passage("f", "p", whole)
  is_allowed_in(before, member, state => {
    state.save_passage("f", "p", first)
    state.save_passage("f", "q", second)
  })
}

test "a translator's split or join takes occurrences along, with their answers" {
  (member, is_join) = (each("ann", "bo", "uqi", "stranger"), each(false, true))
  (first, second) = parts_of_settled()
  expect may_regroup(member, is_join, settled_passage(), first, second) == (member is "ann" | "bo")
}

type Slip =
  | swapped
  | answer_spread
  | answer_changed
  | answer_lost
  | question_changed
  | renamed
  | repeated
  | dropped
  | off_its_words
  | other_speech
  | extra_speech
  | lost_speech
  | reopened

test "a split or a join that does anything else to an occurrence or its speech is refused" {
  var whole = settled_passage(), parts = parts_of_settled()
  match each(Slip.all) {
    :swapped => swap(edit parts.0.occurrences, edit parts.1.occurrences)
    :answer_spread => parts.0.occurrences[0].answer = whole.occurrences[1].answer
    :answer_changed => parts.1.occurrences[0].answer = Answer { id: "earlier", meaning: "no" }
    :answer_lost => parts.1.occurrences[0].answer = none
    :question_changed => parts.1.occurrences[0].question = "No?"
    :renamed => parts.1.occurrences[0].id = "o2"
    :repeated => parts.1.occurrences.push(whole.occurrences[0])
    :dropped => parts.0.occurrences.clear()
    :off_its_words => parts.1.occurrences[0].place = Place { from: 1, to: 2 }
    :other_speech => parts.1.speech = "ai"
    :extra_speech => parts.0.speech = "ii ii"
    :lost_speech => {
      whole.speech = "ii a ii"
      whole.occurrences[1].place = Place { from: 5, to: 7 }
    }
    :reopened => {
      whole.occurrences[1].awaits_review = true
      parts.1.occurrences[0].awaits_review = true
    }
  }

  expect not may_regroup("ann", each(false, true), whole, parts.0, parts.1)
}

test "a split lets no other passage off the rules" {
  var before = film_state()
  before.save_passage("f", "other", marked_passage())
  before.save_passage("f", "p", settled_passage())
  (first, second) = parts_of_settled()
  expect not is_allowed_in(before, "ann", state => {
    state.save_passage("f", "p", first)
    state.save_passage("f", "q", second)
    state.save_passage("f", "other", settled_passage())
  })
}

test "an unanswered occurrence doesn't go to another passage without its words" {
  elsewhere = Passage { ..marked_passage(), speech: "ai ai" }
  expect not is_allowed("ann", state => {
    if each(false, true) {
      state.passages.remove(("f", "p"))
    } else {
      state.save_passage("f", "p", Passage { ..marked_passage(), occurrences: [] })
    }

    state.save_passage("f", "q", elsewhere)
  })
}

test "an elder doesn't mark or withdraw a doubt" {
  member = each("bo", "uqi")
  expect may_change_reopened(member, it => _ = it.occurrences.remove(0)) == (member == "bo")
  expect may_change_reopened(member, it => it.occurrences.push(Occurrence {
    ..it.occurrences[0],
    id: "o2",
  })) == (member == "bo")
}

test "a ruling reaches every occurrence that it selects" {
  both = Ruling { ..ruling, occurrences: ["o0", "o1"] }
  expect is_allowed("uqi", state => rule_on(edit state, both, [0, 1]))
  expect not is_allowed("uqi", state => rule_on(edit state, both, [0]))
  expect not is_allowed("uqi", state => add_ruling(edit state, "r", ruling))
}

test "a ruling reaches an occurrence in whichever of its own film's passages has it" {
  film_id = each("f", "other")
  var before = film_state(), answered = marked_passage()
  before.passages.remove(("f", "p"))
  before.crew.put(("other", "uqi"), :elder)
  before.save_passage(film_id, "moved", answered)
  _ = answered.take_answer("o0", Answer { id: "r", meaning: "yes" })
  expect is_allowed_in(before, "uqi", state => {
    add_ruling(edit state, "r", ruling)
    state.save_passage(film_id, "moved", answered)
  }) == (film_id == "f")
}

test "an occurrence can't be in two of a film's passages" {
  var state = State {}
  state.add_passage("f", "p", marked_passage())
  expect state.passages.has_conflict(("f", "copy"), Private("f", marked_passage()))
  expect not state.passages.has_conflict(("f", "p"), Private("f", marked_passage()))
}

test "a ruling comes from its sitting's elder, while that's open" {
  expect not is_allowed("iqa", state => rule_on(edit state, ruling, [0]))
  expect not is_allowed(
    each("iqa", "uqi"),
    state => rule_on(edit state, Ruling { ..ruling, elder: "iqa" }, [0]),
  )
  expect not is_allowed(
    "uqi",
    state => rule_on(edit state, Ruling { ..ruling, sitting: each("closed", "none") }, [0]),
  )
}

test "a ruling is about what its sitting has" {
  expect not is_allowed(
    "uqi",
    state => rule_on(edit state, Ruling { ..ruling, expression: "aakka" }, [0]),
  )

  var before = film_state(), shorter = copy sitting
  _ = shorter.topics[0].spots.remove(0)
  before.save_sitting("f", "s", shorter)
  expect not is_allowed_in(before, "uqi", state => rule_on(edit state, ruling, [0]))
}

test "a sitting is booked for an elder, and after that it's only closed" {
  member = each("ann", "bo", "uqi", "iqa")
  expect is_allowed(member, state => state.save_sitting("f", "new", sitting))
    == (member is "ann" | "bo")
  expect is_allowed(member, state => state.save_sitting("f", "s", Sitting {
    ..sitting,
    is_open: false,
  })) == (member != "iqa")

  expect not is_allowed(member, state => state.save_sitting("f", "new", Sitting {
    ..sitting,
    elder: "bo",
  }))

  expect not is_allowed(member, state => state.save_sitting("f", "s", Sitting {
    ..sitting,
    elder: "iqa",
  }))

  expect not is_allowed(member, state => state.save_sitting("f", "s", Sitting {
    ..sitting,
    topics: [],
  }))

  expect not is_allowed(member, state => state.save_sitting("f", "closed", sitting))
  expect not is_allowed(member, state => state.sittings.remove(("f", "s")))
}

test "a ruling is given by an elder, and stays as long as its film" {
  expect not is_allowed("ann", state => rule_on(edit state, ruling, [0]))
  expect not is_allowed("uqi", state => add_ruling(edit state, "earlier", ruling))
  expect not is_allowed("ann", state => state.rulings.remove(("f", "earlier")))
  expect is_allowed("ann", state => state.remove_film("f"))
}

test "only the owner or a translator changes a film or its text" {
  member = each("ann", "bo", "uqi", "stranger")
  may_edit = member is "ann" | "bo"
  expect is_allowed(member, state => state.films.put("f", Private("f", Film {
    ..film,
    title: "Siku",
  }))) == may_edit

  expect is_allowed(member, state => state.save_passage("f", "p", Passage {
    ..marked_passage(),
    translation: "No",
  })) == may_edit

  expect is_allowed(member, state => state.passages.remove(("f", "p"))) == may_edit
}

test "only the crew changes a sitting, and only the owner chooses the crew" {
  member = each("ann", "bo", "stranger")
  expect is_allowed(member, state => state.save_sitting("f", "new", sitting))
    == (member != "stranger")
  expect is_allowed(member, state => state.crew.put(("f", "stranger"), :elder)) == (member == "ann")
  expect is_allowed(member, state => state.crew.remove(("f", "bo"))) == (member != "stranger")
}

test "a film's quotas hold, and can be reached" {
  over = each(0, 1)
  plain = Passage { ..marked_passage(), occurrences: [] }
  expect is_allowed(
    "ann",
    state => for at in 2..10_000 + over { state.save_passage("f", "{at}", plain) },
  ) == (over == 0)
  long = Passage { ..plain, translation: "a".repeat(3_995) }
  expect is_allowed(
    "ann",
    state => for at in 1..500 + over { state.save_passage("f", "{at}", long) },
  ) == (over == 0)
  expect is_allowed(
    "ann",
    state => for at in 2..1_000 + over { state.save_sitting("f", "{at}", sitting) },
  ) == (over == 0)
  expect is_allowed(
    "ann",
    state => for at in 4..200 + over { state.crew.put(("f", "{at}"), :elder) },
  ) == (over == 0)

  var before = film_state()
  for at in 2..10_000 + over { add_ruling(edit before, "{at}", ruling) }

  expect is_allowed_in(before, "uqi", state => rule_on(edit state, ruling, [0])) == (over == 0)
}
