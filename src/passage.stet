// A passage: one timed stretch of speech, with its translation.
import ./timing { Span }

// A control character can't be shown, and some would start a line that no limit has counted.
fn is_showable(text: Str) -> Bool {
  not text.chars.any(
    c => c is '\u{0}'..='\u{8}' | '\u{b}'..='\u{c}' | '\u{e}'..='\u{1f}' | '\u{7f}'..='\u{9f}'
      | '\u{2028}'..='\u{2029}'
  )
}

pub type Prose = Text
  where it.size <= 4_000 and is_showable(it),
    "must have at most 4,000 bytes, and no control characters"

pub type Speaker = Text where it.size <= 200

pub data Passage {
  time: Span,
  speaker: Speaker,
  speech: Prose,          // what's said, in the speaker's language
  translation: Prose,     // in full, or blank if there's none yet
  shortened: Prose = "",  // what the subtitles show in its place, unless this is blank
  revision: Int = 1,
}

pub fn Passage.subtitle_text(self) -> Str {
  if @shortened.is_blank() { @translation } else { @shortened }
}

pub fn Passage.text_size(self) -> Size { @speech.size + @translation.size + @shortened.size }

pub type Refusal = stale_revision

// `revision` is the one that the translator was looking at, so that nobody saves over something
// that they haven't seen.
pub fn Passage.translate(edit self, revision: Int, take translation: Prose, take shortened: Prose) {
  if revision != @revision { fail Refusal.stale_revision }
  @translation = translation
  @shortened = shortened
  @revision += 1
}

pub fn Passage.correct(edit self, time: Span, take speaker: Speaker, take speech: Prose) {
  @time = time
  @speaker = speaker
  @speech = speech
  @revision += 1
}
