// Replaces one spelling of a name with another, wherever it stands by itself.
import unicode

fn is_letter_or_digit(c: Char) -> Bool { unicode.is_letter(c) or unicode.is_digit(c) }

fn is_accent(c: Char) -> Bool {
  unicode.category(c) is :nonspacing_mark | :spacing_mark | :enclosing_mark
}

// Whether a name that stood next to this would be only part of a word.
fn continues_word(neighbor: Char?) -> Bool {
  neighbor is some(c) and (is_letter_or_digit(c) or is_accent(c))
}

fn stands_at(text: Str, name: Str, at: Size) -> Bool {
  if text.slice(at, at + name.size) != name { return false }
  var before = text[..at], after = text[at + name.size..]
  not continues_word(before.next_back()) and not continues_word(after.next_char())
}

// What's left of the text between the name's places, which are taken from left to right.
fn parts_around(text: Str, name: Str) -> List<Str> {
  require not name.is_empty()

  var parts = List<Str>(), start = 0, at = 0
  while at < text.size {
    if stands_at(text, name, at) {
      parts.push(text[start..at])
      at += name.size
      start = at
    } else {
      at += 1
    }
  }

  parts.push(text[start..])
  parts
}

// Returns the new text, and the number of places that were replaced.
fn respell_text(text: Str, from: Str, to: Str) -> (Text, Size) {
  require not from.is_empty()

  parts = parts_around(text, from)
  (parts.join(to), parts.size - 1)
}
