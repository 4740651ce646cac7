// Values for the tests that don't run the server.
import ./expressions { Place }
import ./passage { Occurrence, Passage }
import ./timing { Span }

// It has no speaker and no occurrences.
pub fn plain_passage(
  speech: Str = "",
  translation: Str = "",
  shortened: Str = "",
  time: Span = Span { start: 0, end: 9_000 },
) -> Passage {
  Passage { time, speaker: "", speech, translation, shortened }
}

// It has no question and no ruling, and is on these bytes of its passage's speech.
pub fn plain_occurrence(id: Str, expression: Str, from: Size, to: Size) -> Occurrence {
  Occurrence { id, expression, place: Place { from, to }, question: "" }
}

// Its speech for each occurrence, with the occurrence's id and words in brackets.
pub fn marks(passage: Passage) -> List<Text> {
  speech = passage.speech
  passage.occurrences.map(each => {
    Place { from, to } = each.place
    "{speech[..from]}[{each.id}:{speech[from..to]}]{speech[to..]}"
  })
}

pub const invisibles: List<Text> = [
  "\u{ad}",
  "\u{34f}",
  "\u{200b}",
  "\u{200c}",
  "\u{200d}",
  "\u{200e}",
  "\u{2060}",
  "\u{3164}",
  "\u{fe0f}",
  "\u{feff}",
  "\u{e0001}",
]
