// The stored data, and the rules that every change to it follows. The key of each of a film's rows
// begins with the film's id, and a `Private` row is owned by that id.
import json { Json }
import server/private_rows { Private, Reader }
import server/saved_state { Tx }
import server/store
import ./agenda { Topic }
import ./changes
import ./limits { Limits }
import ./passage { Answer, Meaning, Occurrence, Passage }
import ./quotas

pub type Title = Text where 1 <= it.size <= 400

// A time in a film, in milliseconds from its start.
pub type Millis = Int where 0 <= it <= 86_400_000

pub type ShotChanges = List<Millis> where it.size <= 20_000

// The shot changes are sorted.
pub data Film { title: Title, limits: Limits, shot_changes: ShotChanges }

// `elder` is a member's id.
pub data Sitting { elder: Text, topics: List<Topic>, is_open: Bool = true }

// What an elder said that an expression means, in the occurrences with these ids.
pub data Ruling {
  sitting: Text,
  elder: Text,
  expression: Text,
  meaning: Meaning,
  occurrences: List<Text>,
}

pub type Role = owner | translator | elder
pub Role is Json

pub data CrewIndexes { member: store.Index<Text>, owner: store.Index<Text> }

pub CrewIndexes is store.Indexes<(Text, Text), Role> {
  fn add_keys(edit self, key: (Text, Text), role: Role) {
    @member.add(key.1)
    if role is :owner { @owner.add(key.1) }
  }
}

pub data PassageIndexes {
  // The totals for a film's quotas.
  text_size: store.Index<Text>,
  doubts_size: store.Index<Text>,
  // By film and id. The store refuses a change that would leave an occurrence in two passages.
  occurrence: store.Index<(Text, Text)>,
}

pub PassageIndexes is store.Indexes<(Text, Text), Private<Passage>> {
  fn add_keys(edit self, key: (Text, Text), stored: Private<Passage>) {
    claim every each in stored.read_for_index(@occurrence).occurrences {
      @occurrence.has((key.0, each.id))
    }

    @text_size.add_amount(key.0, stored.read_for_index(@text_size).text_size())
    @doubts_size.add_amount(key.0, stored.read_for_index(@doubts_size).doubts_size())
    for each in stored.read_for_index(@occurrence).occurrences {
      @occurrence.add_unique((key.0, each.id))
    }
  }
}

pub type State {
  pub films: store.Table<Text, Private<Film>> = store.Table(),
  // By film and member.
  pub crew: store.Table<(Text, Text), Role, store.InMemory, CrewIndexes> = store.Table(),
  pub passages: store.Table<(Text, Text), Private<Passage>, store.InMemory, PassageIndexes> =
    store.Table(),
  pub sittings: store.Table<(Text, Text), Private<Sitting>> = store.Table(),
  pub rulings: store.Table<(Text, Text), Private<Ruling>> = store.Table(),
}

pub State is store.Tables

pub const database = saved_state.Database<State>.new()

pub fn State.role(self, film: Str, member: Str) -> Role? { @crew.get((film, member)) }

pub fn State.add_passage(edit self, film: Str, id: Str, passage: Passage) {
  @passages.insert((film, id), Private(film, passage))
}

pub fn State.save_passage(edit self, film: Str, id: Str, passage: Passage) {
  @passages.put((film, id), Private(film, passage))
}

pub fn State.add_sitting(edit self, film: Str, id: Str, sitting: Sitting) {
  @sittings.insert((film, id), Private(film, sitting))
}

pub fn State.save_sitting(edit self, film: Str, id: Str, sitting: Sitting) {
  @sittings.put((film, id), Private(film, sitting))
}

pub fn State.remove_film(edit self, film: Str) {
  // A new table won't compile until it's listed here.
  State { films: _, crew: _, passages: _, sittings: _, rulings: _ } = self
  @films.remove(film)
  _ = @crew.remove_range(:under(film))
  _ = @passages.remove_range(:under(film))
  _ = @sittings.remove_range(:under(film))
  _ = @rulings.remove_range(:under(film))
}

fn State.passage(self, reader: Reader, id: Str) -> Passage? {
  (try @passages.get((reader.owner, id))).read(reader)
}

fn State.lets_edit(self, film: Str, member: Str) -> Bool {
  @role(film, member) is some(:owner | :translator)
}

fn occurrences_in(reader: Reader, row: Private<Passage>?) -> [Occurrence] {
  if row is some(stored) and stored.read(reader) is some(passage) {
    passage.occurrences
  } else {
    []
  }
}

// No passage differs, except that `whole` has one that `parts` has divided between the same id and
// a new one.
pub spec fn only_divides(
  whole: State,
  parts: State,
  reader: Reader,
  first: Str,
  second: Str,
) -> Bool {
  opaque

  (film, was, now) = (reader.owner, whole.passages, parts.passages)
  was.row((film, second)) is none
    and was.row((film, first))?.read(reader) is some(undivided)
    and now.row((film, first))?.read(reader) is some(head)
    and now.row((film, second))?.read(reader) is some(tail)
    and head != undivided
    and changes.divides(undivided, head, tail)
    and every key: (Text, Text) {
      key == (film, first) or key == (film, second) or identical(was.row(key), now.row(key))
    }
}

// The ids of a passage that `parts` has divided, and of its second part. This walks the film, since
// a proof can't tell that `all_changes` would find them. It's only reached by a split or a join.
fn division_in(whole: State, parts: State, reader: Reader) -> (Text, Text)? {
  claim every first: Text {
    every second: Text {
      if only_divides(whole, parts, reader, first, second) {
        result == some((first, second))
      } else if only_divides(parts, whole, reader, first, second) {
        result is none
      } else {
        true
      }
    }
  }

  keys = parts.passages.keys_in(:under(reader.owner))
  (_, second) = try keys.first_where(key => not whole.passages.has(key))
  (_, first) = try keys.first_where(
    key => key.1 != second and parts.passages.get(key) != whole.passages.get(key)
  )

  (head, tail) = (try parts.passage(reader, first), try parts.passage(reader, second))
  if changes.is_divided(try whole.passage(reader, first), head, tail) {
    (first, second)
  } else {
    none
  }
}

// Whether all that the change did to passages was to split one, or to join two.
fn is_regrouped(before: State, after: State, reader: Reader) -> Bool {
  claim every first: Text {
    every second: Text {
      if only_divides(before, after, reader, first, second)
          or only_divides(after, before, reader, first, second) {
        result
      }
    }
  }

  (first, second) =
    division_in(before, after, reader) else division_in(after, before, reader) else return false
  after.passages.all_changes(
    before.passages,
    (key, _, _) => key == (reader.owner, first) or key == (reader.owner, second),
  )
}

// Each occurrence that the ruling selected is in one topic of the sitting, and has its answer.
pub spec fn State.is_reached(
  self,
  reader: Reader,
  sitting: Sitting,
  id: Str,
  ruling: Ruling,
) -> Bool {
  opaque

  any topic in sitting.topics {
    topic.expression == ruling.expression and every selected in ruling.occurrences {
      (any spot in topic.spots { spot.occurrence == selected })
        and @is_answered(reader, selected, Answer { id, meaning: ruling.meaning })
    }
  }
}

pub spec fn State.is_answered(self, reader: Reader, occurrence: Str, answer: Answer) -> Bool {
  any id: Text {
    @passages.row((reader.owner, id)) is some(row)
      and row.read(reader) is some(passage)
      and changes.has_answer(passage, occurrence, answer)
  }
}

fn State.has_reached(self, reader: Reader, sitting: Sitting, id: Str, ruling: Ruling) -> Bool {
  claim result == @is_reached(reader, sitting, id, ruling)

  answer = Answer { id, meaning: ruling.meaning }
  sitting.topics.any(topic => {
    topic.expression == ruling.expression and ruling.occurrences.all(selected => {
      topic.spots.any(spot => spot.occurrence == selected)
        and @has_answered(reader, selected, answer)
    })
  })
}

fn State.has_answered(self, reader: Reader, occurrence: Str, answer: Answer) -> Bool {
  claim result == @is_answered(reader, occurrence, answer)

  @passages.all_with_key(it => it.occurrence, (reader.owner, occurrence)).keys().any(((_, id)) => {
    @passage(reader, id) is some(passage) and changes.has_answer(passage, occurrence, answer)
  })
}

pub State is saved_state.Stored {
  keeps_members = true

  fn rules(before: State, after: State, edit tx: Tx) {
    // A new table won't compile until it's listed here.
    State { films, crew, passages, sittings, rulings } = after

    by_editors = films.all_changes(before.films, (film, was, _) => {
      if was is none {
        after.lets_edit(film, tx.user_id)
      } else {
        before.lets_edit(film, tx.user_id)
      }
    })

    kept_by_editors = tx.keeps_rule("only its owner or a translator changes a film", by_editors)
    proved require kept_by_editors

    by_owner = crew.all_changes(before.crew, ((film, member), _, now) => {
      is_leaving_or_founding = member == tx.user_id and (now is none or not before.films.has(film))
      is_leaving_or_founding or before.role(film, tx.user_id) == :owner
    })

    kept_by_owner = tx.keeps_rule("only a film's owner chooses its crew", by_owner)
    proved require kept_by_owner

    by_translators = passages.all_changes(before.passages, ((film, _), was, now) => {
      if before.lets_edit(film, tx.user_id) { return true }
      reader = private_rows.read_as(film)
      before.role(film, tx.user_id) == :elder
        and was is some(old_row)
        and old_row.read(reader) is some(old_passage)
        and now is some(row)
        and row.read(reader) is some(passage)
        and changes.only_answers(old_passage, passage)
    })

    kept_by_translators = tx.keeps_rule(
      "only a film's owner or a translator changes its text, times and doubts",
      by_translators,
    )
    proved require kept_by_translators

    as_selected = passages.all_changes(before.passages, ((film, _), was, now) => {
      reader = private_rows.read_as(film)
      passage = (now else return true).read(reader) else return false
      earlier = occurrences_in(reader, was)
      changed = passage.occurrences.first_where(each => not changes.keeps_answer(earlier, each))
        else return true
      changed.answer is some(answer)
          and not before.rulings.has((film, answer.id))
          and rulings.get((film, answer.id)) is some(stored)
          and stored.read(reader) is some(ruling)
          and ruling.meaning == answer.meaning
          and changes.answers_only(ruling.occurrences, answer, earlier, passage)
        or is_regrouped(before, after, reader)
    })

    kept_as_selected = tx.keeps_rule(
      "an occurrence gets only a new ruling that selected it, and is then reopened",
      as_selected,
    )
    proved require kept_as_selected

    on_same_words = passages.all_changes(before.passages, ((film, _), was, now) => {
      (some(old_row), some(row)) = (was, now) else return true
      reader = private_rows.read_as(film)
      old_row.read(reader) is some(old_passage)
          and row.read(reader) is some(passage)
          and changes.keeps_marked_words(old_passage, passage)
        or is_regrouped(before, after, reader)
    })

    kept_on_same_words =
      tx.keeps_rule("an occurrence stays on the words that were marked", on_same_words)
    proved require kept_on_same_words

    // A sitting knows an occurrence only by its id, so that mustn't turn up on other words.
    takes_none = passages.all_changes(before.passages, ((film, _), was, now) => {
      reader = private_rows.read_as(film)
      not changes.has_more_marked(occurrences_in(reader, was), occurrences_in(reader, now))
    })

    moved_with_words = passages.all_changes(before.passages, ((film, _), was, now) => {
      reader = private_rows.read_as(film)
      not changes.has_more_marked(occurrences_in(reader, now), occurrences_in(reader, was))
        or takes_none
        or is_regrouped(before, after, reader)
    })

    kept_moved_with_words = tx.keeps_rule(
      "only a split or a join both takes occurrences from passages and gives them some",
      moved_with_words,
    )
    proved require kept_moved_with_words

    until_answered = passages.all_changes(before.passages, ((film, _), was, now) => {
      (some(old_row), some(row)) = (was, now) else return true
      reader = private_rows.read_as(film)
      old_passage = old_row.read(reader) else return false
      passage = row.read(reader) else return false
      is_settled =
        before.lets_edit(film, tx.user_id) and changes.saves_translation(old_passage, passage)
      changes.revises_for_answers(old_passage, passage)
        and (is_settled or changes.stays_reopened(old_passage, passage))
    })

    kept_until_answered = tx.keeps_rule(
      "a reopened passage stays so until a translator who has seen it saves it",
      until_answered,
    )
    proved require kept_until_answered

    by_elders = rulings.all_changes(before.rulings, ((film, _), was, now) => {
      if now is none {
        not films.has(film)
      } else {
        was is none and before.role(film, tx.user_id) == :elder
      }
    })

    kept_by_elders =
      tx.keeps_rule("a ruling is given by an elder, and stays as long as its film", by_elders)
    proved require kept_by_elders

    in_sitting = rulings.all_changes(before.rulings, ((film, _), _, now) => {
      reader = private_rows.read_as(film)
      ruling = (now else return true).read(reader) else return false
      ruling.elder == tx.user_id
        and before.sittings.get((film, ruling.sitting)) is some(stored)
        and stored.read(reader) is some(sitting)
        and sitting.is_open
        and sitting.elder == tx.user_id
    })

    kept_in_sitting =
      tx.keeps_rule("a ruling comes from its sitting's elder, while that's open", in_sitting)
    proved require kept_in_sitting

    reaches_selected = rulings.all_changes(before.rulings, ((film, id), _, now) => {
      reader = private_rows.read_as(film)
      ruling = (now else return true).read(reader) else return false
      stored = before.sittings.get((film, ruling.sitting)) else return false
      sitting = stored.read(reader) else return false
      after.has_reached(reader, sitting, id, ruling)
    })

    kept_reaches_selected = tx.keeps_rule(
      "a ruling selects occurrences of one expression in its sitting, and reaches them all",
      reaches_selected,
    )
    proved require kept_reaches_selected

    by_crew = sittings.all_changes(
      before.sittings,
      ((film, _), _, _) => before.role(film, tx.user_id) is not none,
    )
    kept_by_crew = tx.keeps_rule("only a film's crew changes its sittings", by_crew)
    proved require kept_by_crew

    as_booked = sittings.all_changes(before.sittings, ((film, _), was, now) => {
      reader = private_rows.read_as(film)
      sitting = (now else return not films.has(film)).read(reader) else return false
      is_editor = before.lets_edit(film, tx.user_id)
      old_row = was else return is_editor and before.role(film, sitting.elder) == :elder
      old_row.read(reader) is some(old_sitting)
        and changes.only_closes(old_sitting, sitting)
        and (is_editor or sitting.elder == tx.user_id)
    })

    kept_as_booked =
      tx.keeps_rule("a sitting is booked for an elder, and after that it's only closed", as_booked)
    proved require kept_as_booked

    quotas.guard(before, after, edit tx)
  }
}
