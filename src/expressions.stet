// Finds an expression in speech, whatever its case, spacing, invisible characters or surrounding
// punctuation.
import unicode

// Some whole words of a text, by their byte offsets.
pub data Place { from: Size, to: Size } where from < to

fn word_key(word: Str) -> Text {
  var visible = ""
  for c in word.chars {
    if not unicode.is_default_ignorable(c) { visible.push_char(c) }
  }

  unicode.name_key(unicode.trim_where(visible, c => unicode.is_punctuation_or_symbol(c)))
}

fn places_of_words(text: Str) -> List<Place> {
  var places = List<Place>(), from = 0
  for (at, c) in unicode.char_indices(text) {
    if c.is_space() {
      if from < at { places.push(Place { from, to: at }) }
      from = at + c.utf8_size()
    }
  }

  if from < text.size { places.push(Place { from, to: text.size }) }
  places
}

// Two spellings are the same expression if their keys are equal. It's empty if there are no words.
pub fn key_of(expression: Str) -> Text {
  unicode.words(expression).map(word => word_key(word)).filter(key => not key.is_empty()).join(" ")
}

// Returns each place where the expression with this key is spoken. Inuktitut builds long words
// from many parts, so with `within_words` it also finds the words that merely contain it.
pub fn find(key: Str, speech: Str, within_words: Bool) -> List<Place> {
  require not key.is_empty()

  // The speech's own key, with a space at each end, and where each word begins in that.
  var keys = " ", starts = List<Int>(), words = List<Place>()
  for place in places_of_words(speech) {
    word = word_key(speech[place.from..place.to])
    if word.is_empty() { continue }
    words.push(place)
    starts.push(keys.size)
    keys.add("{word} ")
  }

  margin = if within_words { "" } else { " " }
  wanted = "{margin}{key}{margin}"
  var found = List<Place>(), next_word = 0
  while starts.get(next_word) is some(start) {
    from = start - margin.size
    at = from + margin.size + (keys.bytes[from..].find_bytes(wanted) else break)
    first = starts.partition_point(each => each <= at) - 1
    next_word = starts.partition_point(each => each < at + key.size)
    found.push(Place { from: words[first].from, to: words[next_word - 1].to })
  }

  found
}
