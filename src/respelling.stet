// Replaces one spelling of a name with another, wherever it stands by itself.
import json { Json }
import unicode
import ./passage { Passage, Prose }

type Spelling = Text
  where it.size <= 200 and is_spelling(it),
    "must have a letter or a digit, at most 200 bytes, no space at an end and no control characters"

pub data Respelling { from: Spelling, to: Spelling } where from != to, "from and to must differ"
pub Respelling is Json

// A text would have more bytes than a passage may.
pub data TooLong {}

// Unlike a translation, it can't have a tab or a line break.
fn is_spelling(text: Str) -> Bool {
  text.chars.any(c => is_letter_or_digit(c))
    and unicode.trim(text) == text
    and Prose.of(text) is not none
    and not text.has_controls()
}

fn is_letter_or_digit(c: Char) -> Bool { unicode.is_letter(c) or unicode.is_digit(c) }

fn is_accent(c: Char) -> Bool {
  unicode.category(c) is :nonspacing_mark | :spacing_mark | :enclosing_mark
}

// Whether a name that stood next to this would be only part of a word.
fn continues_word(neighbor: Char?) -> Bool {
  neighbor is some(c) and (is_letter_or_digit(c) or is_accent(c))
}

fn stands_at(text: Str, name: Str, at: Size) -> Bool {
  if text.slice(at, at + name.size) != name { return false }
  var before = text[..at], after = text[at + name.size..]
  not continues_word(before.next_back()) and not continues_word(after.next_char())
}

// What's left of the text between the name's places, which are taken from left to right.
fn parts_around(text: Str, name: Str) -> List<Str> {
  require not name.is_empty()

  var parts = List<Str>(), start = 0, at = 0
  while at < text.size {
    if stands_at(text, name, at) {
      parts.push(text[start..at])
      at += name.size
      start = at
    } else {
      at += 1
    }
  }

  parts.push(text[start..])
  parts
}

// Returns the new text, and the number of places that were replaced.
fn respell_text(text: Str, from: Str, to: Str) -> (Text, Size) {
  require not from.is_empty()

  parts = parts_around(text, from)
  (parts.join(to), parts.size - 1)
}

// Returns the passage and the number of places that were replaced. Unlike saving its translation,
// this doesn't settle a reopened passage, since whoever respells a name hasn't seen the ruling.
pub fn respell(was: Passage, asked: Respelling) -> (Passage, Size) {
  (translation, in_translation) = respell_text(was.translation, asked.from, asked.to)
  (shortened, in_shortened) = respell_text(was.shortened, asked.from, asked.to)
  places = in_translation + in_shortened
  if places == 0 { return (was, 0) }

  now = Passage {
    ..was,
    translation: Prose.of(translation) else fail TooLong {},
    shortened: Prose.of(shortened) else fail TooLong {},
    revision: was.revision + 1,
  }

  (now, places)
}
