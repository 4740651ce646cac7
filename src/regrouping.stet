// Splits a passage in two. Each occurrence goes with its words.
import json { Json }
import ./expressions { Place }
import ./passage { Occurrence, Passage, Refusal }
import ./timing { Span }

// Where to split a passage. Each text is what the first part keeps.
pub data Split {
  revision: Int,
  until_ms: Int,
  resume_ms: Int? = none,
  speech: Text = "",
  translation: Text = "",
  shortened: Text = "",
}

pub Split is Json

fn moved(occurrence: Occurrence, by: Int) -> Occurrence {
  Place { from, to } = occurrence.place
  Occurrence { ..occurrence, place: Place { from: from + by, to: to + by } }
}

// Returns what's kept and the rest, without the spaces between them. It's none unless `kept` is
// the beginning of the text up to a word's end, and neither part is blank.
fn split_text(text: Str, kept: Str, is_word_end: fn(Size) -> Bool) -> (Text, Text)? {
  if text.is_blank() {
    return if kept.is_blank() { ("", "") } else { none }
  }

  first = kept.trim_end()
  second = (try text.strip_prefix(first)).trim_start()
  if first.is_blank() or second.is_blank() or not is_word_end(first.size) { return none }
  (first, second)
}

fn split_speech(speech: Str, kept: Str) -> (Text, Text)? {
  split_text(speech, kept, at => expressions.is_word_end(speech, at))
}

fn split_wording(wording: Str, kept: Str) -> (Text, Text)? {
  split_text(wording, kept, at => wording[at].is_space())
}

// The first part takes the passage's place, and the second is a new passage.
pub fn split(whole: Passage, at: Split) -> (Passage, Passage) {
  if at.revision != whole.revision { fail Refusal.stale_revision }
  if whole.is_reopened() { fail Refusal.awaits_review }

  Span { start, end } = whole.time
  resume_ms = at.resume_ms else at.until_ms
  if not (start < at.until_ms < end) { fail Refusal.bad_split(:until_ms) }
  if not (at.until_ms <= resume_ms < end) { fail Refusal.bad_split(:resume_ms) }

  speech = split_speech(whole.speech, at.speech) else fail Refusal.bad_split(:speech)
  translation =
    split_wording(whole.translation, at.translation) else fail Refusal.bad_split(:translation)
  shortened = split_wording(whole.shortened, at.shortened) else fail Refusal.bad_split(:shortened)

  (first_to, second_from) = (speech.0.size, whole.speech.size - speech.1.size)
  later = whole.occurrences.filter(each => each.place.to > first_to)
  if later.any(each => each.place.from < second_from) { fail Refusal.splits_occurrence }

  first = Passage {
    time: Span { start, end: at.until_ms },
    speaker: whole.speaker,
    speech: speech.0,
    translation: translation.0,
    shortened: shortened.0,
    occurrences: whole.occurrences.filter(each => each.place.to <= first_to),
    revision: whole.revision + 1,
  }

  second = Passage {
    time: Span { start: resume_ms, end },
    speaker: whole.speaker,
    speech: speech.1,
    translation: translation.1,
    shortened: shortened.1,
    occurrences: later.map(each => moved(each, -second_from)),
  }

  (first, second)
}
