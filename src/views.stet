// The JSON for records that several routes send.
import json { Json }
import ./passage { Answer, Occurrence, Passage }

// `before`, `words` and `after` together are the passage's speech.
pub data OccurrenceView {
  id: Text,
  passage: Text,
  expression: Text,
  before: Text,
  words: Text,
  after: Text,
  question: Text,
  ruling: Answer?,
  awaits_review: Bool,
}

pub OccurrenceView is Json

pub fn OccurrenceView.new(
  passage_id: Str,
  passage: Passage,
  occurrence: Occurrence,
) -> OccurrenceView {
  Occurrence { id, expression, place, question, answer, awaits_review } = occurrence
  OccurrenceView {
    id,
    passage: passage_id,
    expression,
    before: passage.speech[..place.from],
    words: passage.speech[place.from..place.to],
    after: passage.speech[place.to..],
    question,
    ruling: answer,
    awaits_review,
  }
}

pub data PassageView {
  id: Text,
  revision: Int,
  start_ms: Int,
  end_ms: Int,
  speaker: Text,
  speech: Text,
  translation: Text,
  shortened: Text,
  occurrences: List<OccurrenceView>,
}

pub PassageView is Json

pub fn PassageView.new(id: Str, passage: Passage) -> PassageView {
  Passage { time, speaker, speech, translation, shortened, occurrences, revision } = passage
  PassageView {
    id,
    revision,
    start_ms: time.start,
    end_ms: time.end,
    speaker,
    speech,
    translation,
    shortened,
    occurrences: occurrences.map(occurrence => OccurrenceView(id, passage, occurrence)),
  }
}

pub data PassageList { passages: List<PassageView> }
pub PassageList is Json
