// Finds an expression in speech, whatever its case, spacing, apostrophes, invisible characters or
// surrounding punctuation.
import unicode

// Some whole words of a text, by their byte offsets.
pub data Place { from: Size, to: Size } where from < to

pub fn Place.overlaps(self, other: Place) -> Bool { @from < other.to and other.from < @to }

fn is_apostrophe(c: Char) -> Bool { c is '\'' | '’' | '‘' | '\u{2bc}' }

// `&` is how ł is typed. Unicode counts one of the apostrophes as a letter.
pub fn is_letter(c: Char) -> Bool { c == '&' or unicode.is_letter(c) and not is_apostrophe(c) }

fn is_punctuation(c: Char) -> Bool {
  is_apostrophe(c) or unicode.is_punctuation_or_symbol(c) and not is_letter(c)
}

// Whether `c` parts two words even with no space. One hyphen doesn't, but two are a dash.
fn parts_words(previous: Char, c: Char) -> Bool {
  c is '—' | '–' | '…' | '.' | ',' | '?' | '!' | '᙮' or (previous, c) == ('-', '-')
}

fn word_key(word: Str) -> Text {
  var visible = ""
  for c in word.chars {
    if unicode.is_default_ignorable(c) { continue }
    visible.push_char(if is_apostrophe(c) { '\'' } else { c })
  }

  unicode.name_key(unicode.trim_where(visible, c => is_punctuation(c)))
}

// A word ends at a space, or after the last mark that parts it from the next word. So it keeps the
// punctuation around it, as in `“...sila,”`.
fn places_of_words(text: Str) -> List<Place> {
  var places = List<Place>(), from = 0, has_letter = false, previous: Char = ' '
  var parted_at: Size? = none
  for (at, c) in unicode.char_indices(text) {
    if unicode.is_default_ignorable(c) { continue }
    if c.is_space() {
      if from < at { places.push(Place { from, to: at }) }
      (from, has_letter, parted_at) = (at + c.utf8_size(), false, none)
    } else if not is_punctuation(c) {
      if parted_at is some(to) {
        places.push(Place { from, to })
        from = to
      }

      (has_letter, parted_at) = (true, none)
    } else if has_letter and parts_words(previous, c) {
      parted_at = at + c.utf8_size()
    }

    previous = c
  }

  if from < text.size { places.push(Place { from, to: text.size }) }
  places
}

pub fn is_word_end(speech: Str, at: Size) -> Bool {
  places_of_words(speech).any(place => place.to == at)
}

// Two spellings are the same expression if their keys are equal. It's empty if there are no words.
pub fn key_of(expression: Str) -> Text {
  places_of_words(expression)
    .map(place => word_key(expression[place.from..place.to]))
    .filter(key => not key.is_empty())
    .join(" ")
}

// Returns each place where the expression with this key is spoken. Inuktitut builds long words
// from many parts, so with `within_words` it also finds the words that merely contain it.
pub fn find(key: Str, speech: Str, within_words: Bool) -> List<Place> {
  require not key.is_empty()

  // The speech's own key, with a space at each end, and where each word begins in that.
  var keys = " ", starts = List<Int>(), words = List<Place>()
  for place in places_of_words(speech) {
    word = word_key(speech[place.from..place.to])
    if word.is_empty() { continue }
    words.push(place)
    starts.push(keys.size)
    keys.add("{word} ")
  }

  margin = if within_words { "" } else { " " }
  wanted = "{margin}{key}{margin}"
  var found = List<Place>(), next_word = 0
  while starts.get(next_word) is some(start) {
    from = start - margin.size
    at = from + margin.size + (keys.bytes[from..].find_bytes(wanted) else break)
    first = starts.partition_point(each => each <= at) - 1
    next_word = starts.partition_point(each => each < at + key.size)
    found.push(Place { from: words[first].from, to: words[next_word - 1].to })
  }

  found
}
