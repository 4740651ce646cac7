// Replaces one spelling of a name with another, wherever it stands by itself.
import json { Json }
import unicode
import ./expressions
import ./passage { Passage, Prose }
import ./refusals { Refusal }

type Spelling = Text
  where it.size <= 200 and is_spelling(it),
    "must have a letter or a digit, at most 200 bytes, no space at an end and no control characters"

pub data Respelling { from: Spelling, to: Spelling } where from != to, "from and to must differ"
pub Respelling is Json

// Unlike a translation, it can't have a tab or a line break.
fn is_spelling(text: Str) -> Bool {
  text.chars.any(c => unicode.is_letter(c) or unicode.is_digit(c))
    and unicode.trim(text) == text
    and Prose.of(text) is not none
    and not text.has_controls()
}

fn is_accent(c: Char) -> Bool {
  unicode.category(c) is :nonspacing_mark | :spacing_mark | :enclosing_mark
}

// Whether a name that stood next to this would be only part of a word.
fn continues_word(neighbor: Char?) -> Bool {
  neighbor is some(c) and (expressions.is_letter(c) or unicode.is_digit(c) or is_accent(c))
}

fn stands_at(text: Str, name: Str, at: Size) -> Bool {
  claim if result { appears_at(text, name, at) }

  if text.slice(at, at + name.size) != name { return false }
  var before = unicode.split_suffix_where(text[..at], unicode.is_default_ignorable).0
  var after = unicode.split_prefix_where(text[at + name.size..], unicode.is_default_ignorable).1
  not continues_word(before.next_back()) and not continues_word(after.next_char())
}

// The text from `at` on, with `to` in each place where `from` stands, from left to right.
spec fn respelled(text: Str, from: Str, to: Str, at: Int) -> [u8] {
  decreases text.size - at

  if at < 0 or at >= text.size or from.is_empty() { return [] }
  if stands_at(text, from, at) {
    to.bytes + respelled(text, from, to, at + from.size)
  } else {
    [text[at]] + respelled(text, from, to, at + 1)
  }
}

// How many such places there are.
spec fn places_in(text: Str, from: Str, at: Int) -> Int {
  claim result >= 0
  decreases text.size - at

  if at < 0 or at >= text.size or from.is_empty() { return 0 }
  if stands_at(text, from, at) {
    1 + places_in(text, from, at + from.size)
  } else {
    places_in(text, from, at + 1)
  }
}

spec fn each_followed(parts: [Str], by: Str) -> [u8] {
  if parts.size == 0 { [] } else { parts.join(by).bytes + by.bytes }
}

// What's left of the text between the name's places, which are taken from left to right.
fn parts_around(text: Str, name: Str) -> List<Str> {
  require not name.is_empty()
  claim result.size == places_in(text, name, 0) + 1
  claim every to: Text { result.join(to) == respelled(text, name, to, 0) }

  // Nothing but the name is left out.
  claim result.join(name) == text

  var parts = List<Str>(), start = 0, at = 0
  while at < text.size {
    invariant each_followed(parts, name) == text.bytes[..start]
    invariant parts.size + places_in(text, name, at) == places_in(text, name, 0)
    invariant every to: Text {
      each_followed(parts, to) + text.bytes[start..at] + respelled(text, name, to, at)
        == respelled(text, name, to, 0)
    }

    if stands_at(text, name, at) {
      parts.push(text[start..at])
      at += name.size
      start = at
    } else {
      at += 1
    }
  }

  parts.push(text[start..])
  parts
}

// Returns the new text, and the number of places that were replaced.
fn respell_text(text: Str, from: Str, to: Str) -> (Text, Size) {
  require not from.is_empty()
  claim result.0 == respelled(text, from, to, 0) and result.1 == places_in(text, from, 0)
  claim if result.1 == 0 { result.0 == text }

  parts = parts_around(text, from)
  (parts.join(to), parts.size - 1)
}

spec fn places_of(passage: Passage, from: Str) -> Int {
  places_in(passage.translation, from, 0) + places_in(passage.shortened, from, 0)
}

// Only its two texts are respelled, and its revision rises by one if they had the name.
pub spec fn is_respelled(was: Passage, now: Passage, asked: Respelling) -> Bool {
  now == Passage {
    ..was,
    translation: now.translation,
    shortened: now.shortened,
    revision: now.revision,
  }
    and now.translation == respelled(was.translation, asked.from, asked.to, 0)
    and now.shortened == respelled(was.shortened, asked.from, asked.to, 0)
    and now.revision == was.revision + min(places_of(was, asked.from), 1)
}

// Returns the passage and the number of places that were replaced. Unlike saving its translation,
// this doesn't settle a reopened passage, since whoever respells a name hasn't seen the ruling.
pub fn respell(was: Passage, asked: Respelling) -> (Passage, Size) {
  claim if succeeds { is_respelled(was, result.0, asked) }
  claim if succeeds {
    result.1 == places_of(was, asked.from) and (result.1 > 0 or result.0 == was)
  }

  // An elder's work is untouched, and nobody can save over the new spelling without having seen it.
  claim if succeeds {
    result.0.occurrences == was.occurrences and result.0.speech == was.speech
  }

  claim if succeeds { result.0 == was or result.0.revision > was.revision }

  (translation, in_translation) = respell_text(was.translation, asked.from, asked.to)
  (shortened, in_shortened) = respell_text(was.shortened, asked.from, asked.to)
  places = in_translation + in_shortened
  if places == 0 { return (was, 0) }

  now = Passage {
    ..was,
    translation: Prose.of(translation) else fail Refusal.too_long(:respelling),
    shortened: Prose.of(shortened) else fail Refusal.too_long(:respelling),
    revision: was.revision + 1,
  }

  (now, places)
}
