// Splits a passage in two, and joins two into one. Each occurrence goes with its words.
part regrouping_proofs

import json { Json }
import ./changes
import ./characters
import ./expressions { Place }
import ./old_data
import ./passage { Occurrence, Passage, Prose, Speaker }
import ./refusals { Refusal }
import ./timing { Span }

// Where to split a passage. Each text is what the first part keeps.
pub data Split {
  revision: Int,
  until_ms: Int,
  resume_ms: Int? = none,
  speech: Text = "",
  translation: Text = "",
  shortened: Text = "",
}

pub Split is Json

// `next` is the id of the passage to join on.
pub data Join { revision: Int, next: Text, next_revision: Int, speaker: Speaker? = none }
pub Join is Json

// A blank text has no words, even if it has a no-break space.
spec fn words_in(text: Str) -> [[u8]] {
  if characters.shows_nothing(text) { [] } else { text.word_list() }
}

// The whole's translation and subtitles have just the words of the two parts', in order.
spec fn has_wording_of(whole: Passage, first: Passage, second: Passage) -> Bool {
  words_in(whole.translation) == words_in(first.translation) + words_in(second.translation)
    and whole.subtitle_text().word_list()
      == first.subtitle_text().word_list() + second.subtitle_text().word_list()
}

fn moved(occurrence: Occurrence, by: Int) -> Occurrence {
  Place { from, to } = occurrence.place
  Occurrence { ..occurrence, place: Place { from: from + by, to: to + by } }
}

// Returns what's kept and the rest, without the spaces between them. It's none unless `kept` is
// the beginning of the text up to a word's end, and neither part is blank.
fn split_text(
  text: Str,
  kept: Str,
  counts_as_blank: fn(Str) -> Bool,
  is_word_end: fn(Size) -> Bool,
) -> (Text, Text)? {
  if counts_as_blank(text) {
    return if counts_as_blank(kept) { ("", "") } else { none }
  }

  first = kept.trim_end()
  second = (try text.strip_prefix(first)).trim_start()
  if counts_as_blank(first) or counts_as_blank(second) or not is_word_end(first.size) {
    return none
  }

  (first, second)
}

fn split_speech(speech: Str, kept: Str) -> (Text, Text)? {
  claim if result is some((first, second)) {
    if speech.is_blank() {
      first == "" and second == ""
    } else {
      not first.is_blank()
        and not second.is_blank()
        and first.trim_end() == first
        and second.trim_start() == second
        and changes.is_made_of(speech, first, second)
        and expressions.is_word_end(speech, first.size)
    }
  }

  split_text(speech, kept, text => text.is_blank(), at => expressions.is_word_end(speech, at))
}

fn split_wording(wording: Str, kept: Str) -> (Text, Text)? {
  claim if result is some((first, second)) {
    characters.shows_nothing(first) == characters.shows_nothing(wording)
      and characters.shows_nothing(second) == characters.shows_nothing(wording)
      and words_in(wording) == words_in(first) + words_in(second)
  }

  split_text(wording, kept, characters.shows_nothing, at => wording[at].is_space())
}

// The first part takes the passage's place, and the second is a new passage.
pub fn split(whole: Passage, at: Split) -> (Passage, Passage) {
  require whole.occurrences.all(each => each.place.to <= whole.speech.size)

  claim if succeeds { changes.divides(whole, result.0, result.1) }
  claim if succeeds { has_wording_of(whole, result.0, result.1) }
  claim if succeeds {
    not whole.is_reopened() and not result.0.is_reopened() and not result.1.is_reopened()
  }

  claim if succeeds {
    whole.speech.is_blank() or expressions.is_word_end(whole.speech, result.0.speech.size)
  }

  claim if succeeds {
    at.revision == whole.revision and result.0.revision == whole.revision + 1
  }

  if at.revision != whole.revision { fail Refusal.stale_revision }
  if whole.is_reopened() { fail Refusal.awaits_review }

  Span { start, end } = whole.time
  resume_ms = at.resume_ms else at.until_ms
  if not (start < at.until_ms < end) { fail Refusal.bad_split(:until_ms) }
  if not (at.until_ms <= resume_ms < end) { fail Refusal.bad_split(:resume_ms) }

  speech = split_speech(whole.speech, at.speech) else fail Refusal.bad_split(:speech)
  translation =
    split_wording(whole.translation, at.translation) else fail Refusal.bad_split(:translation)
  shortened = split_wording(whole.shortened, at.shortened) else fail Refusal.bad_split(:shortened)

  (first_to, second_from) = (speech.0.size, whole.speech.size - speech.1.size)
  later = whole.occurrences.filter(each => each.place.to > first_to)
  if later.any(each => each.place.from < second_from) { fail Refusal.splits_occurrence }

  first = Passage {
    time: Span { start, end: at.until_ms },
    speaker: whole.speaker,
    speech: speech.0,
    translation: translation.0,
    shortened: shortened.0,
    occurrences: whole.occurrences.filter(each => each.place.to <= first_to),
    revision: whole.revision + 1,
  }

  second = Passage {
    time: Span { start: resume_ms, end },
    speaker: whole.speaker,
    speech: speech.1,
    translation: translation.1,
    shortened: shortened.1,
    occurrences: later.map(each => moved(each, -second_from)),
  }

  prove changes.shares_occurrences(whole, first, second, first_to, second_from)

  prove if whole.speech.is_blank() { whole.occurrences.size == 0 }
  (first, second)
}

fn unless_blank(wording: Str) -> Str {
  if characters.shows_nothing(wording) { "" } else { wording }
}

fn join_text(first: Str, second: Str) -> Prose {
  claim if succeeds { result.word_list() == first.word_list() + second.word_list() }
  claim if succeeds {
    characters.shows_nothing(result)
      == (characters.shows_nothing(first) and characters.shows_nothing(second))
  }

  claim if succeeds {
    changes.is_made_of(result, first.trim_end(), second.trim_start())
  }

  text = if first.is_empty() or second.is_empty() {
    first + second
  } else {
    first.trim_end() + " " + second.trim_start()
  }

  proof trimming_keeps_words(first)
  proof trimming_keeps_words(second)
  proof trimming_keeps_blankness(first)
  proof trimming_keeps_blankness(second)
  proof spaces_part_words(first.trim_end(), " ", second.trim_start())
  proof utf8_chars_join(first.trim_end(), " ")
  proof utf8_chars_join(first.trim_end().bytes + " ".bytes, second.trim_start())
  Prose.of(text) else fail Refusal.too_long(:join)
}

// The result takes the first passage's place. `is_next` says whether the film's list has the second
// straight after it.
pub fn join(first: Passage, second: Passage, asked: Join, is_next: Bool) -> Passage {
  // No occurrence has the spaces that are dropped, since its words begin and end with a word.
  require first.occurrences.all(each => each.place.to <= first.speech.trim_end().size)
  require second.occurrences.all(
    each => each.place.from >= second.speech.size - second.speech.trim_start().size
  )

  claim if succeeds { changes.divides(result, first, second) }
  claim if succeeds { has_wording_of(result, first, second) }
  claim if succeeds {
    is_next and not first.is_reopened() and not second.is_reopened() and not result.is_reopened()
  }

  claim if succeeds {
    result.speech.word_list()
      == old_data.speech_to_join(first).word_list() + old_data.speech_to_join(second).word_list()
  }

  claim if succeeds {
    (asked.revision, asked.next_revision) == (first.revision, second.revision)
      and result.revision == first.revision + 1
  }

  if asked.revision != first.revision or asked.next_revision != second.revision {
    fail Refusal.stale_revision
  }

  if first.is_reopened() or second.is_reopened() { fail Refusal.awaits_review }
  if not is_next { fail Refusal.not_next }
  if asked.speaker is none and first.speaker != second.speaker { fail Refusal.different_speakers }
  if characters.shows_nothing(first.translation) != characters.shows_nothing(second.translation) {
    fail Refusal.half_translated
  }

  speech = join_text(old_data.speech_to_join(first), old_data.speech_to_join(second))
  is_shortened =
    not characters.shows_nothing(first.shortened) or not characters.shows_nothing(second.shortened)

  // The second's speech may lose spaces at its start, but not at its end.
  later = second.occurrences.map(each => moved(each, speech.size - second.speech.size))
  spec shifted = later
  whole = Passage {
    time: Span { start: first.time.start, end: max(first.time.end, second.time.end) },
    speaker: asked.speaker else first.speaker,
    speech,
    translation: join_text(unless_blank(first.translation), unless_blank(second.translation)),
    shortened: if is_shortened {
      join_text(first.subtitle_text(), second.subtitle_text())
    } else {
      ""
    },
    occurrences: first.occurrences + later,
    revision: first.revision + 1,
  }

  spec head = changes.said_in(first).trim_end()
  spec tail = changes.said_in(second).trim_start()
  prove changes.is_made_of(whole.speech, head, tail)
  prove every each in first.occurrences { each.place.to <= head.size }
  prove every each in shifted {
    each.place.from >= whole.speech.size - tail.size and each.place.to > head.size
  }

  // These two steps keep the proof quick.
  prove first.occurrences.filter(each => each.place.to > head.size).size == 0
  prove shifted.filter(each => each.place.to > head.size) == shifted
  prove whole.occurrences.filter(each => each.place.to <= head.size) == first.occurrences
  prove whole.occurrences.filter(each => each.place.to > head.size) == shifted
  prove changes.shares_occurrences(whole, first, second, head.size, whole.speech.size - tail.size)
  prove every each in whole.occurrences { not each.awaits_review }
  whole
}
