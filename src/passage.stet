// A passage: one timed stretch of speech, with its translation.
import ./characters
import ./expressions { Place }
import ./old_data
import ./refusals { Refusal }
import ./timing { Span }

// A control character can't be shown, and some would start a line that no limit has counted.
fn is_showable(text: Str) -> Bool {
  not text.chars.any(
    c => c is '\u{0}'..='\u{8}' | '\u{b}'..='\u{c}' | '\u{e}'..='\u{1f}' | '\u{7f}'..='\u{9f}'
      | '\u{2028}'..='\u{2029}'
  )
}

pub type Prose = Text
  where it.size <= 4_000 and is_showable(it),
    "must have at most 4,000 bytes, and no control characters"

pub type Speaker = Text where it.size <= 200

pub type Question = Text where it.size <= 2_000

pub type Meaning = Text
  where it.size <= 2_000 and not it.is_blank(), "can't be blank, or over 2,000 bytes"

// A ruling, as the occurrences that it selected keep it.
pub data Answer { id: Text, meaning: Meaning }

// One place in a passage's speech that the translator isn't sure of.
pub data Occurrence {
  id: Text,
  expression: Text,  // its key when it was marked, by which occurrences are grouped
  place: Place,
  question: Question,
  answer: Answer? = none,
  awaits_review: Bool = false,  // No translator has saved the passage since the answer came.
}

fn Occurrence.is_unanswered(self) -> Bool { @answer is none and not @awaits_review }

pub data Passage {
  time: Span,
  speaker: Speaker,
  speech: Prose,          // what's said, in the speaker's language
  translation: Prose,     // in full, or blank if there's none yet
  shortened: Prose = "",  // what the subtitles show in its place, unless this is blank
  occurrences: List<Occurrence> = [],
  revision: Int = 1,
}

// A blank translation is none, even if it has a no-break space, which would count as a word.
pub fn Passage.subtitle_text(self) -> Str {
  if not characters.shows_nothing(@shortened) { return @shortened }
  if characters.shows_nothing(@translation) { "" } else { @translation }
}

pub fn Passage.text_size(self) -> Size { @speech.size + @translation.size + @shortened.size }

// Each occurrence is shown with its speech, so this is about how much a list of them would take.
pub fn Passage.doubts_size(self) -> Size {
  @occurrences.sum(each => 400 + each.expression.size + each.question.size + @speech.size)
}

pub fn Passage.is_in_doubt(self) -> Bool { @occurrences.any(each => each.answer is none) }

pub fn Passage.is_reopened(self) -> Bool { @occurrences.any(each => each.awaits_review) }

// Each occurrence that awaited review is still there as it was, so the passage is still reopened.
spec fn keeps_unreviewed_occurrences(was: Passage, now: Passage) -> Bool {
  every each in was.occurrences { not each.awaits_review or now.occurrences.has(each) }
}

// `revision` is the one that the translator was looking at, so that nobody saves over something
// that they haven't seen. Saving settles the passage if a ruling had reopened it.
pub fn Passage.translate(
  edit self,
  revision: Int,
  take translation: Prose,
  take shortened: Prose?,
) {
  claim fails == (revision != old @revision)
  claim if fails { self == old self } else { @occurrences.all(each => not each.awaits_review) }

  // A short form that's left out is kept, unless the translation that it shortens has changed.
  claim if succeeds and old shortened is none {
    @shortened == if @translation == old @translation { old @shortened } else { "" }
  }

  // The wording is saved as it was given, and each occurrence keeps its answer.
  claim if succeeds {
    self == Passage {
      ..old self,
      translation: old translation,
      shortened: (old shortened) else @shortened,
      occurrences: (old @occurrences).map(each => Occurrence { ..each, awaits_review: false }),
      revision: old @revision + 1,
    }
  }

  if revision != @revision { fail Refusal.stale_revision }
  if translation != @translation { @shortened = "" }
  if take shortened is some(given) { @shortened = given }
  @translation = translation
  for edit occurrence in @occurrences { occurrence.awaits_review = false }

  @revision += 1
}

// The revision is checked first, since the rest may have suited the passage as it was read.
pub fn Passage.correct(
  edit self,
  revision: Int,
  start: Int,
  end: Int,
  take speaker: Speaker,
  take speech: Prose,
) {
  claim keeps_unreviewed_occurrences(old self, self)
  claim if revision != old @revision {
    fails Refusal.stale_revision
  } else {
    fails == (start >= end or old speech != old @speech and not (old @occurrences).is_empty())
  }

  claim if fails { self == old self } else { @revision > old @revision }
  claim @occurrences == old @occurrences

  if revision != @revision { fail Refusal.stale_revision }
  if start >= end { fail Refusal.ends_too_soon }

  // An occurrence would come to point at other words than those that the elder was asked about.
  if speech != @speech and not @occurrences.is_empty() { fail Refusal.speech_is_marked }
  @time = Span { start, end }
  @speaker = speaker
  @speech = speech
  @revision += 1
}

// Nothing has changed, except that there may be new occurrences, and new questions about those that
// are unanswered.
pub spec fn is_only_marked(was: Passage, now: Passage) -> Bool {
  now == Passage { ..was, occurrences: now.occurrences }
    and was.occurrences.size <= now.occurrences.size
    and every at, each in now.occurrences {
      if was.occurrences.get(at) is some(earlier) {
        each == earlier
          or earlier.is_unanswered() and each == Occurrence { ..earlier, question: each.question }
      } else {
        each.is_unanswered() and every other in was.occurrences { other.id != each.id }
      }
    }
}

// Returns a key and a place to mark for each time that this expression is spoken. Where that
// overlaps a place that's marked for it already, they're that occurrence's own.
pub fn Passage.search(self, key: Str, within_words: Bool) -> List<(Text, Place)> {
  require not key.is_empty()

  earlier = old_data.marked_places(self, key)
  var found = List<(Text, Place)>()
  for place in expressions.find(key, @speech, within_words) {
    here = earlier.filter(((_, spoken)) => spoken.any(each => each.overlaps(place)))
    if here.is_empty() { found.push((key, place)) }
    for (marked, _) in here { found.push_unique((marked.expression, marked.place)) }
  }

  found
}

// Returns the occurrence as it's stored. If that place is already marked for that expression, it
// only takes the new question, and only while it has no answer.
pub fn Passage.mark(edit self, new: Occurrence) -> Occurrence {
  require new.is_unanswered(), @occurrences.all(each => each.id != new.id)
  claim is_only_marked(old self, self)

  for edit marked in @occurrences {
    if marked.place == new.place and marked.expression == new.expression {
      if marked.is_unanswered() and not new.question.is_empty() { marked.question = new.question }
      return marked
    }
  }

  @occurrences.push(new)
  new
}

pub fn Passage.withdraw(edit self, id: Str) {
  claim keeps_unreviewed_occurrences(old self, self)
  claim self == Passage { ..old self, occurrences: @occurrences }
  claim every each in @occurrences { (old @occurrences).has(each) }
  claim if not (old self).is_reopened() {
    succeeds == (old @occurrences).any(each => each.id == id)
  }

  at = @occurrences.find_where(occurrence => occurrence.id == id)
    else fail Refusal.no_such_occurrence
  if @occurrences[at].awaits_review { fail Refusal.awaits_review }
  _ = @occurrences.remove(at)
}

// Nothing has changed, except that some unanswered occurrences may have gone.
pub spec fn is_only_withdrawn(was: Passage, now: Passage) -> Bool {
  now == Passage { ..was, occurrences: now.occurrences }
    and (every each in now.occurrences { was.occurrences.has(each) })
    and every each in was.occurrences { each.is_unanswered() or now.occurrences.has(each) }
}

// This keeps the occurrences that have been answered.
pub fn Passage.withdraw_expression(edit self, spellings: Set<Text>) {
  claim is_only_withdrawn(old self, self)

  @occurrences.retain(each => not spellings.has(each.expression) or not each.is_unanswered())
}

// Nothing has changed, except that some of the selected occurrences have this answer.
pub spec fn is_only_answered(
  was: Passage,
  now: Passage,
  selected: Set<Text>,
  answer: Answer,
) -> Bool {
  now == Passage { ..was, occurrences: now.occurrences, revision: now.revision }
    and now.revision >= was.revision
    and now.occurrences.size == was.occurrences.size
    and every at, earlier in was.occurrences {
      now.occurrences[at] == earlier
        or selected.has(earlier.id)
          and now.revision > was.revision
          and now.occurrences[at] == Occurrence { ..earlier, answer, awaits_review: true }
    }
}

// Gives one occurrence an elder's answer, in place of any earlier one, and reopens the passage.
// Returns false if it has no such occurrence.
pub fn Passage.take_answer(edit self, occurrence: Str, answer: Answer) -> Bool {
  claim result == (old @occurrences).any(each => each.id == occurrence)
  claim if result {
    @revision > old @revision
      and @occurrences.any(
        each => each.id == occurrence and each.answer == some(answer) and each.awaits_review
      )
  }

  // No other occurrence changes, and nor does any of the text.
  claim @occurrences.size == (old @occurrences).size
  claim every at, each in old @occurrences {
    @occurrences[at] == each
      or each.id == occurrence
        and @occurrences[at] == Occurrence { ..each, answer, awaits_review: true }
  }

  claim self == Passage { ..old self, occurrences: @occurrences, revision: @revision }

  at = @occurrences.find_where(each => each.id == occurrence) else return false
  @occurrences[at].answer = answer
  @occurrences[at].awaits_review = true
  @revision += 1
  true
}
