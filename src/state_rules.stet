// The rules that every change to the stored data follows. Each is proved for every route, and
// checked again on every change. changes.stet has what they ask of a single row.
part of state

pub State is saved_state.Stored {
  keeps_members = true

  fn rules(before: State, after: State, edit tx: Tx) {
    // A new table won't compile until it's listed here.
    State { films: _, crew: _, passages: _, sittings: _, rulings: _ } = after

    by_editors = tx.keeps_rule(
      "only its owner or a translator changes a film",
      editors_change_films(before, after, tx.user_id),
    )
    proved require by_editors

    by_owner = tx.keeps_rule(
      "only a film's owner chooses its crew",
      owners_choose_crews(before, after, tx.user_id),
    )
    proved require by_owner

    by_translators = tx.keeps_rule(
      "only a film's owner or a translator changes its text, times and doubts",
      editors_change_passages(before, after, tx.user_id),
    )
    proved require by_translators

    as_selected = tx.keeps_rule(
      "an occurrence gets only a new ruling that selected it, and is then reopened",
      answers_come_from_rulings(before, after),
    )
    proved require as_selected

    on_same_words = tx.keeps_rule(
      "an occurrence stays on the words that were marked",
      occurrences_keep_their_words(before, after),
    )
    proved require on_same_words

    moved_with_words = tx.keeps_rule(
      "only a split or a join both takes occurrences from passages and gives them some",
      only_regrouping_moves_occurrences(before, after),
    )
    proved require moved_with_words

    until_answered = tx.keeps_rule(
      "a reopened passage stays so until a translator who has seen it saves it",
      only_saving_settles(before, after, tx.user_id),
    )
    proved require until_answered

    by_elders = tx.keeps_rule(
      "a ruling is given by an elder, and stays as long as its film",
      elders_give_lasting_rulings(before, after, tx.user_id),
    )
    proved require by_elders

    in_sitting = tx.keeps_rule(
      "a ruling comes from its sitting's elder, while that's open",
      rulings_come_from_open_sittings(before, after, tx.user_id),
    )
    proved require in_sitting

    reaches_selected = tx.keeps_rule(
      "a ruling selects occurrences of one expression in its sitting, and reaches them all",
      rulings_reach_their_selections(before, after),
    )
    proved require reaches_selected

    by_crew = tx.keeps_rule(
      "only a film's crew changes its sittings",
      crews_change_sittings(before, after, tx.user_id),
    )
    proved require by_crew

    as_booked = tx.keeps_rule(
      "a sitting is booked for an elder, and after that it's only closed",
      sittings_stay_as_booked(before, after, tx.user_id),
    )
    proved require as_booked

    quotas.guard(before, after, edit tx)
  }
}

fn editors_change_films(before: State, after: State, member: Str) -> Bool {
  after.films.all_changes(before.films, (film, was, _) => {
    if was is none { after.lets_edit(film, member) } else { before.lets_edit(film, member) }
  })
}

fn owners_choose_crews(before: State, after: State, member: Str) -> Bool {
  after.crew.all_changes(before.crew, ((film, seated), _, now) => {
    is_leaving_or_founding = seated == member and (now is none or not before.films.has(film))
    is_leaving_or_founding or before.role(film, member) == :owner
  })
}

// An elder's ruling changes passages too, but only in their answers.
fn editors_change_passages(before: State, after: State, member: Str) -> Bool {
  after.passages.all_changes(before.passages, ((film, _), was, now) => {
    if before.lets_edit(film, member) { return true }
    reader = private_rows.read_as(film)
    before.role(film, member) == :elder
      and was?.read(reader) is some(old_passage)
      and now?.read(reader) is some(passage)
      and changes.only_answers(old_passage, passage)
  })
}

fn answers_come_from_rulings(before: State, after: State) -> Bool {
  after.passages.all_changes(before.passages, ((film, _), was, now) => {
    reader = private_rows.read_as(film)
    passage = (now else return true).read(reader) else return false
    earlier = occurrences_in(reader, was)
    changed = passage.occurrences.first_where(each => not changes.keeps_answer(earlier, each))
      else return true
    changed.answer is some(answer)
        and not before.rulings.has((film, answer.id))
        and after.rulings.get((film, answer.id))?.read(reader) is some(ruling)
        and ruling.meaning == answer.meaning
        and changes.answers_only(ruling.occurrences, answer, earlier, passage)
      or is_regrouped(before, after, reader)
  })
}

fn occurrences_keep_their_words(before: State, after: State) -> Bool {
  all_edited_passages(before, after, (reader, was, now) => {
    changes.keeps_marked_words(was, now) or is_regrouped(before, after, reader)
  })
}

// A sitting knows an occurrence only by its id, so that mustn't turn up on other words.
fn only_regrouping_moves_occurrences(before: State, after: State) -> Bool {
  takes_none = after.passages.all_changes(before.passages, ((film, _), was, now) => {
    reader = private_rows.read_as(film)
    not changes.has_more_marked(occurrences_in(reader, was), occurrences_in(reader, now))
  })

  after.passages.all_changes(before.passages, ((film, _), was, now) => {
    reader = private_rows.read_as(film)
    not changes.has_more_marked(occurrences_in(reader, now), occurrences_in(reader, was))
      or takes_none
      or is_regrouped(before, after, reader)
  })
}

fn only_saving_settles(before: State, after: State, member: Str) -> Bool {
  all_edited_passages(before, after, (reader, was, now) => {
    is_settled = before.lets_edit(reader.owner, member) and changes.saves_translation(was, now)
    changes.revises_for_answers(was, now) and (is_settled or changes.stays_reopened(was, now))
  })
}

fn elders_give_lasting_rulings(before: State, after: State, member: Str) -> Bool {
  after.rulings.all_changes(before.rulings, ((film, _), was, now) => {
    if now is none {
      not after.films.has(film)
    } else {
      was is none and before.role(film, member) == :elder
    }
  })
}

fn rulings_come_from_open_sittings(before: State, after: State, member: Str) -> Bool {
  all_given_rulings(before, after, (_, _, ruling, sitting) => {
    ruling.elder == member and sitting.is_open and sitting.elder == member
  })
}

fn rulings_reach_their_selections(before: State, after: State) -> Bool {
  all_given_rulings(before, after, (reader, id, ruling, sitting) => {
    after.has_reached(reader, sitting, id, ruling)
  })
}

fn crews_change_sittings(before: State, after: State, member: Str) -> Bool {
  after.sittings.all_changes(before.sittings, ((film, _), _, _) => {
    before.role(film, member) is not none
  })
}

fn sittings_stay_as_booked(before: State, after: State, member: Str) -> Bool {
  after.sittings.all_changes(before.sittings, ((film, _), was, now) => {
    reader = private_rows.read_as(film)
    sitting = (now else return not after.films.has(film)).read(reader) else return false
    is_editor = before.lets_edit(film, member)
    if was is none {
      return is_editor and before.role(film, sitting.elder) == :elder
    }

    was?.read(reader) is some(old_sitting)
      and changes.only_closes(old_sitting, sitting)
      and (is_editor or sitting.elder == member)
  })
}

fn occurrences_in(reader: Reader, row: Private<Passage>?) -> [Occurrence] {
  if row?.read(reader) is some(passage) { passage.occurrences } else { [] }
}

// Whether `holds(reader, was, now)` of each passage that was changed, but not added or removed.
fn all_edited_passages(
  before: State,
  after: State,
  holds: fn(Reader, Passage, Passage) -> Bool,
) -> Bool {
  after.passages.all_changes(before.passages, ((film, _), was, now) => {
    if was is none or now is none { return true }
    reader = private_rows.read_as(film)
    was?.read(reader) is some(old_passage)
      and now?.read(reader) is some(passage)
      and holds(reader, old_passage, passage)
  })
}

// Whether each ruling that was saved names a sitting, and `holds(reader, id, ruling, sitting)`. The
// sitting is as it was before the change.
fn all_given_rulings(
  before: State,
  after: State,
  holds: fn(Reader, Str, Ruling, Sitting) -> Bool,
) -> Bool {
  after.rulings.all_changes(before.rulings, ((film, id), _, now) => {
    if now is none { return true }
    reader = private_rows.read_as(film)
    now?.read(reader) is some(ruling)
      and before.sittings.get((film, ruling.sitting))?.read(reader) is some(sitting)
      and holds(reader, id, ruling, sitting)
  })
}

fn State.passage(self, reader: Reader, id: Str) -> Passage? {
  (try @passages.get((reader.owner, id))).read(reader)
}

fn State.lets_edit(self, film: Str, member: Str) -> Bool {
  @role(film, member) is some(:owner | :translator)
}

// No passage differs, except that `whole` has one that `parts` has divided between the same id and
// a new one.
pub spec fn only_divides(
  whole: State,
  parts: State,
  reader: Reader,
  first: Str,
  second: Str,
) -> Bool {
  opaque

  (film, was, now) = (reader.owner, whole.passages, parts.passages)
  was.row((film, second)) is none
    and was.row((film, first))?.read(reader) is some(undivided)
    and now.row((film, first))?.read(reader) is some(head)
    and now.row((film, second))?.read(reader) is some(tail)
    and head != undivided
    and changes.divides(undivided, head, tail)
    and every key: (Text, Text) {
      key == (film, first) or key == (film, second) or identical(was.row(key), now.row(key))
    }
}

// The ids of a passage that `parts` has divided, and of its second part. This walks the film, since
// a proof can't tell that `all_changes` would find them. It's only reached by a split or a join.
fn division_in(whole: State, parts: State, reader: Reader) -> (Text, Text)? {
  claim every first: Text {
    every second: Text {
      if only_divides(whole, parts, reader, first, second) {
        result == some((first, second))
      } else if only_divides(parts, whole, reader, first, second) {
        result is none
      } else {
        true
      }
    }
  }

  keys = parts.passages.keys_in(:under(reader.owner))
  (_, second) = try keys.first_where(key => not whole.passages.has(key))
  (_, first) = try keys.first_where(
    key => key.1 != second and parts.passages.get(key) != whole.passages.get(key)
  )

  (head, tail) = (try parts.passage(reader, first), try parts.passage(reader, second))
  if changes.is_divided(try whole.passage(reader, first), head, tail) {
    (first, second)
  } else {
    none
  }
}

// Whether all that the change did to passages was to split one, or to join two.
fn is_regrouped(before: State, after: State, reader: Reader) -> Bool {
  claim every first: Text {
    every second: Text {
      if only_divides(before, after, reader, first, second)
          or only_divides(after, before, reader, first, second) {
        result
      }
    }
  }

  (first, second) =
    division_in(before, after, reader) else division_in(after, before, reader) else return false
  after.passages.all_changes(
    before.passages,
    (key, _, _) => key == (reader.owner, first) or key == (reader.owner, second),
  )
}

// Each occurrence that the ruling selected is in one topic of the sitting, and has its answer.
pub spec fn State.is_reached(
  self,
  reader: Reader,
  sitting: Sitting,
  id: Str,
  ruling: Ruling,
) -> Bool {
  opaque

  any topic in sitting.topics {
    topic.expression == ruling.expression and every selected in ruling.occurrences {
      (any spot in topic.spots { spot.occurrence == selected })
        and @is_answered(reader, selected, Answer { id, meaning: ruling.meaning })
    }
  }
}

pub spec fn State.is_answered(self, reader: Reader, occurrence: Str, answer: Answer) -> Bool {
  any id: Text {
    @passages.row((reader.owner, id)) is some(row)
      and row.read(reader) is some(passage)
      and changes.has_answer(passage, occurrence, answer)
  }
}

fn State.has_reached(self, reader: Reader, sitting: Sitting, id: Str, ruling: Ruling) -> Bool {
  claim result == @is_reached(reader, sitting, id, ruling)

  answer = Answer { id, meaning: ruling.meaning }
  sitting.topics.any(topic => {
    topic.expression == ruling.expression and ruling.occurrences.all(selected => {
      topic.spots.any(spot => spot.occurrence == selected)
        and @has_answered(reader, selected, answer)
    })
  })
}

fn State.has_answered(self, reader: Reader, occurrence: Str, answer: Answer) -> Bool {
  claim result == @is_answered(reader, occurrence, answer)

  @passages.all_with_key(it => it.occurrence, (reader.owner, occurrence)).keys().any(((_, id)) => {
    @passage(reader, id) is some(passage) and changes.has_answer(passage, occurrence, answer)
  })
}
