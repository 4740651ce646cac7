// What a viewer sees of a translation. The invisible characters are those that a search ignores.
import unicode

const joiner: Char = '\u{200d}'

pub spec fn is_unseen(code: Int) -> Bool {
  opaque

  claim if is_blank_char(code) { result }

  is_blank_char(code) or unicode.is_default_ignorable_spec(code)
}

fn is_unseen_char(c: Char) -> Bool {
  claim result == is_unseen(Int(c))

  c.is_space() or unicode.is_default_ignorable(c)
}

// Whether a translation or a short form is what the README calls blank. Speech is tested by
// `Str.is_blank` instead, which takes a direction mark or a soft hyphen for text.
pub fn shows_nothing(text: Str) -> Bool {
  claim result == every code in utf8_chars(text) { is_unseen(code) }

  for c in text.chars {
    if not is_unseen_char(c) { return false }
  }

  true
}

// A syllabic, an accented letter or a joined emoji is one, and an invisible character is none.
pub fn count(text: Str) -> Int {
  if text.is_ascii() { return unicode.grapheme_count(text) }

  // Invisible characters are taken out first, since one could part a letter from its accent. But a
  // joiner between two symbols stays, as it may make them one emoji.
  var seen = "", previous: Char = ' ', is_joined = false
  for c in text.chars {
    if unicode.is_default_ignorable(c) {
      is_joined = is_joined or c == joiner
      continue
    }

    if is_joined
        and unicode.is_punctuation_or_symbol(previous)
        and unicode.is_punctuation_or_symbol(c) {
      seen.push_char(joiner)
    }

    seen.push_char(c)
    (previous, is_joined) = (c, false)
  }

  unicode.grapheme_count(seen)
}
