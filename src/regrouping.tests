import ./passage { Answer }
import ./samples { marks, plain_passage }

fn said(speech: Str, translation: Str = "", shortened: Str = "") -> Passage {
  Passage { ..plain_passage(speech, translation, shortened), speaker: "A" }
}

// The passage, with each place of the expression marked. The ids are the expression and a number.
fn marked(take passage: Passage, expression: Str) -> Passage {
  for at, place in expressions.find(expression, passage.speech, false) {
    passage.occurrences.push(Occurrence {
      id: "{expression}{at}",
      expression,
      place,
      question: "?",
    })
  }

  passage
}

fn after(speech: Str, translation: Str = "", shortened: Str = "") -> Split {
  Split { revision: 1, until_ms: 4_000, speech, translation, shortened }
}

test "the spaces at a split are dropped, whether or not they're sent, and no others are" {
  kept = " a  b" + each("", " ", " \t\r\n ", "\n")
  text = " a  b \t\r\n c  d\n"
  (first, second) = split(said(text, text, text), after(kept, kept, kept))
  expect first == Passage {
    ..said(" a  b", " a  b", " a  b"),
    time: Span { start: 0, end: 4_000 },
    revision: 2,
  }

  expect second
    == Passage { ..said("c  d\n", "c  d\n", "c  d\n"), time: Span { start: 4_000, end: 9_000 } }

  expect split(said(text), after("a  b")) fails :bad_split(:speech)
  expect split(said(text), after(" a b")) fails :bad_split(:speech)
}

test "speech is split where a search ends a word, and a translation only at a space" {
  kept = "ᓯᓚ" + each("...", "—", "--", ",", "᙮", "?”—")
  text = "{kept}una"
  expect split(said(text), after(kept)).1.speech == "una"
  expect split(said(text), after("ᓯᓚ")) fails :bad_split(:speech)
  expect split(said("", text), after("", kept)) fails :bad_split(:translation)
  expect split(said("", "a b", text), after("", "a", kept)) fails :bad_split(:shortened)
}

test "nothing is split at a hyphen or an apostrophe, or inside a word's punctuation" {
  expect split(
    said("sila-una ma'na “...ii”"),
    after(each("sila", "sila-", "sila-una ma'", "sila-una ma'na “...")),
  ) fails :bad_split(:speech)
}

test "a no-break space parts only speech, and isn't dropped" {
  text = "sila\u{a0}una"
  expect split(said(text), after("sila")).1.speech == "\u{a0}una"
  expect split(said("", text), after("", each("sila", "sila\u{a0}"))) fails :bad_split(:translation)
}

test "a blank text is empty in both parts, and no other leaves one blank" {
  (blank, sent) = (each("", " \n", "\u{a0}"), each("", " ", "\u{a0}"))
  (first, second) = split(said(blank, blank, blank), after(sent, sent, sent))
  expect first.text_size() == 0 and second.text_size() == 0

  expect split(said(blank), after("a")) fails :bad_split(:speech)
  expect split(said("", "{blank} a"), after("", blank)) fails :bad_split(:translation)
  expect split(said("", "a {blank}"), after("", "a")) fails :bad_split(:translation)
  expect split(said("a b", "a b", "a b"), after("a", "a", sent)) fails :bad_split(:shortened)
}

test "each part has at least a millisecond" {
  (until_ms, resume_ms) = (each(-1, 0, 1, 8_999, 9_000), each(0, 1, 8_999, 9_000))
  at = Split { ..after(""), until_ms, resume_ms }
  if until_ms is not 1 | 8_999 {
    expect split(said(""), at) fails :bad_split(:until_ms)
  } else if resume_ms < until_ms or resume_ms == 9_000 {
    expect split(said(""), at) fails :bad_split(:resume_ms)
  } else {
    expect split(said(""), at).1.time == Span { start: resume_ms, end: 9_000 }
  }
}

test "each occurrence goes with its words, whatever order they were marked in" {
  var whole = marked(marked(said("ᓯᑯ sila,  sila ᓯᑯ"), "sila"), "ᓯᑯ")
  whole.occurrences[1].answer = Answer { id: "r", meaning: "air" }
  (first, second) = split(whole, after("ᓯᑯ sila,"))
  expect marks(first) == ["ᓯᑯ [sila0:sila,]", "[ᓯᑯ0:ᓯᑯ] sila,"]
  expect marks(second) == ["[sila1:sila] ᓯᑯ", "sila [ᓯᑯ1:ᓯᑯ]"]
  expect second.occurrences[0]
    == Occurrence { ..whole.occurrences[1], place: Place { from: 0, to: 4 } }
}

test "a split is refused for its revision, then for a review, and only then for what it asks" {
  var whole = marked(said("sila una"), "sila una")
  expect split(whole, after("sila", "Air")) fails :bad_split(:translation)
  _ = whole.take_answer("sila una0", Answer { id: "r", meaning: "air" })
  expect split(whole, after("si")) fails :stale_revision
  expect split(whole, Split { ..after("si"), revision: 2 }) fails :awaits_review
}

const plain_join = Join { revision: 1, next: "", next_revision: 1 }

fn joined(first: Passage, second: Passage) -> Passage { join(first, second, plain_join, true) }

test "one space takes the place of those between two texts, and the rest are kept" {
  (first, second) = (" a  b" + each("", " ", "\t\r\n"), each("", "\n  ") + "\u{a0}c  d\n")
  text = " a  b \u{a0}c  d\n"
  expect joined(said(first, first, first), said(second, second, second))
    == Passage { ..said(text, text, text), revision: 2 }
}

test "a blank side adds nothing" {
  blank = each("", " \n", "\u{a0}")
  expect joined(said(blank), said(" a ")).speech == " a "
  expect joined(said(" a "), said(blank)).speech == " a "
  expect joined(said(blank, blank, blank), said(blank, blank, blank)).text_size() == 0
}

test "a wording that's all invisible is split and joined as one of only spaces" {
  unseen = each("\u{200e}", "\u{ad} \u{200f}", "\u{a0}\u{3164}\u{fe0f}")
  (first, second) = split(said("", unseen, unseen), after("", each("", unseen), ""))
  expect first.text_size() == 0 and second.text_size() == 0
  expect split(said("", "{unseen} a"), after("", unseen)) fails :bad_split(:translation)
  expect split(said("", "a b", "a {unseen}"), after("", "a", "a")) fails :bad_split(:shortened)

  expect joined(said("", unseen, unseen), said("", "", unseen)).text_size() == 0
  expect joined(said("", unseen), said("", "a")) fails :half_translated
  expect joined(said("", "a"), said("", unseen)) fails :half_translated
  expect joined(said("", "a", unseen), said("", "b", unseen)).shortened == ""
  expect joined(said("", "a", unseen), said("", "b c", "b")).shortened == "a b"

  // Speech is kept as it was typed.
  expect joined(said(unseen), said("a")).speech == "{unseen} a"
}

test "the joined short form is what the two showed, if either has one" {
  expect joined(said("", "a b", "a"), said("", "c d", " ")).shortened == "a c d"
  expect joined(said("", "a b"), said("", "c d", "c")).shortened == "a b c"
  expect joined(said("", "a b", " "), said("", "c d")).shortened == ""
}

test "occurrences stay on their words, however many spaces a join drops or adds" {
  first = marked(said("ᓯᑯ sila" + each("", "   ")), "sila")
  whole = joined(first, marked(said(each("", " ".repeat(20)) + "ᓯᑯ ii"), "ᓯᑯ"))
  expect marks(whole) == ["ᓯᑯ [sila0:sila] ᓯᑯ ii", "ᓯᑯ sila [ᓯᑯ0:ᓯᑯ] ii"]
  expect marks(joined(said(" "), marked(said(" ii"), "ii"))) == [" [ii0:ii]"]
}

test "any of the three joined texts may have 4,000 bytes, and no more" {
  (long, short) = ("a".repeat(2_000), "a".repeat(1_999))
  expect joined(said(long, long, long), said(short, short, short)).text_size() == 12_000
  expect joined(said(long), said(long)) fails :too_long(:join)
  expect joined(said("", long), said("", long)) fails :too_long(:join)
  expect joined(said("", "a", long), said("", long)) fails :too_long(:join)
}

test "a join's refusals come in order" {
  long = "a".repeat(3_000)
  first = said(long, "Yes")
  var second = Passage { ..marked(said("{long} ii"), "ii"), speaker: "Q" }
  _ = second.take_answer("ii0", Answer { id: "r", meaning: "yes" })
  expect join(first, second, plain_join, false) fails :stale_revision
  expect join(second, first, plain_join, false) fails :stale_revision
  expect join(first, second, Join { ..plain_join, next_revision: 2 }, false) fails :awaits_review
  expect join(second, first, Join { ..plain_join, revision: 2 }, false) fails :awaits_review

  second.translate(2, "", "")
  asked = Join { ..plain_join, next_revision: 3 }
  expect join(first, second, asked, false) fails :not_next
  expect join(first, second, asked, true) fails :different_speakers
  expect join(first, second, Join { ..asked, speaker: "" }, true) fails :half_translated
  expect join(said(long), second, Join { ..asked, speaker: "" }, true) fails :too_long(:join)
}
