// What a change may do to a row, as `State.rules` judges it. This calls none of the code that makes
// the changes, so that a slip there isn't repeated here.
import ./passage { Answer, Occurrence, Passage }
import ./state { Sitting }

// Each occurrence that awaited review still does, though it may have a newer answer.
pub fn stays_reopened(was: Passage, now: Passage) -> Bool {
  was.occurrences.all(earlier => {
    not earlier.awaits_review
      or now.occurrences.any(each => each.id == earlier.id and each.awaits_review)
  })
}

// The translation was saved, as a new revision. Nothing else changed, except that it's settled.
pub fn saves_translation(was: Passage, now: Passage) -> Bool {
  now.revision > was.revision
    and (now.time, now.speaker, now.speech) == (was.time, was.speaker, was.speech)
    and now.occurrences == was.occurrences.map(each => Occurrence { ..each, awaits_review: false })
}

// A translation is refused unless it's saved from the latest revision. So this keeps it from
// settling an answer that came after the translator looked.
pub fn revises_for_answers(was: Passage, now: Passage) -> Bool {
  now.revision > was.revision
    or now.revision == was.revision
      and now.occurrences.all(each => not each.awaits_review or was.occurrences.has(each))
}

// No occurrence comes to point at other words, which would take its ruling along.
pub fn keeps_marked_words(was: Passage, now: Passage) -> Bool {
  now.occurrences.all(each => {
    was.occurrences.all(earlier => earlier.id != each.id)
      or now.speech == was.speech and was.occurrences.any(earlier => {
        earlier.id == each.id
          and earlier.place == each.place
          and earlier.expression == each.expression
      })
  })
}

// A blank speech says nothing, unless an early version marked an invisible character in it.
pub fn said_in(passage: Passage) -> Str {
  if passage.speech.is_blank() and passage.occurrences.is_empty() { "" } else { passage.speech }
}

// The text is `head` and then `tail`, with at most some spaces between them.
pub fn is_made_of(text: [u8], head: [u8], tail: [u8]) -> Bool {
  head.size + tail.size <= text.size
    and text[..head.size] == head
    and text[text.size - tail.size..] == tail
    and text[head.size..text.size - tail.size].all(byte => byte.is_space())
}

// It's the same occurrence, with the same answer, this many bytes further on.
fn is_shifted(was: Occurrence, now: Occurrence, by: Int) -> Bool {
  now == Occurrence { ..was, place: now.place }
    and now.place.from - was.place.from == by
    and now.place.to - was.place.to == by
}

// The first part has the whole's occurrences that end by `head_end`, and the second has the rest,
// none of which begins before `tail_start`. Those are as far from its speech's end as they were.
pub fn shares_occurrences(
  whole: Passage,
  first: Passage,
  second: Passage,
  head_end: Int,
  tail_start: Int,
) -> Bool {
  later = whole.occurrences.filter(each => each.place.to > head_end)
  first.occurrences == whole.occurrences.filter(each => each.place.to <= head_end)
    and later.size == second.occurrences.size
    and every at, each in later {
      each.place.from >= tail_start
        and is_shifted(each, second.occurrences[at], second.speech.size - whole.speech.size)
    }
}

// Between them, the two parts have just the whole's speech and its occurrences, each once and on
// the same words. None awaits review. This is so of a split, and of a join if it's read backward.
pub fn is_divided(whole: Passage, first: Passage, second: Passage) -> Bool {
  (head, tail) = (said_in(first).trim_end(), said_in(second).trim_start())
  is_silent = head.is_empty() and tail.is_empty() and said_in(whole).is_empty()
  (is_silent or is_made_of(whole.speech, head, tail))
    and shares_occurrences(whole, first, second, head.size, whole.speech.size - tail.size)
    and whole.occurrences.all(each => not each.awaits_review)
}

// The same, for proofs that only pass it on.
pub spec fn divides(whole: Passage, first: Passage, second: Passage) -> Bool {
  opaque

  is_divided(whole, first, second)
}

// Whether `marked` has an occurrence that `other` doesn't.
pub fn has_more_marked(marked: [Occurrence], other: [Occurrence]) -> Bool {
  marked != other and marked.any(each => other.all(known => known.id != each.id))
}

// The occurrence has the answer that it had, or else it's new and has none.
pub fn keeps_answer(earlier: [Occurrence], now: Occurrence) -> Bool {
  earlier.any(each => each.id == now.id and each.answer == now.answer)
    or now.answer is none and earlier.all(each => each.id != now.id)
}

// Any occurrence whose answer changed is a selected one, and awaits review of this answer.
pub fn answers_only(selected: [Text], answer: Answer, earlier: [Occurrence], now: Passage) -> Bool {
  now.occurrences.all(each => {
    keeps_answer(earlier, each)
      or selected.has(each.id) and each.answer == some(answer) and each.awaits_review
  })
}

fn without_answer(occurrence: Occurrence) -> Occurrence {
  Occurrence { ..occurrence, answer: none, awaits_review: false }
}

// The text, the times and the doubts are as they were, whatever the answers are.
pub fn only_answers(was: Passage, now: Passage) -> Bool {
  now == Passage { ..was, occurrences: now.occurrences, revision: now.revision }
    and now.occurrences.map(without_answer) == was.occurrences.map(without_answer)
}

// A sitting is what its elder was shown, so nothing else about it changes, and it never reopens.
pub fn only_closes(was: Sitting, now: Sitting) -> Bool { now == Sitting { ..was, is_open: false } }

// Whether this occurrence has the answer, and has reopened its passage.
pub fn has_answer(passage: Passage, occurrence: Str, answer: Answer) -> Bool {
  passage.occurrences.any(
    each => each.id == occurrence and each.answer == some(answer) and each.awaits_review
  )
}
