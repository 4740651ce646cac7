import ./passage { Occurrence, Passage }
import ./samples { invisibles, plain_occurrence, plain_passage }

fn found(expression: Str, speech: Str, within_words: Bool = false) -> List<Text> {
  find(key_of(expression), speech, within_words).map(place => copy speech[place.from..place.to])
}

test "case, spacing, punctuation and how an accent was typed don't matter" {
  expect found("sila", "Sila, sila silami “SILA”") == ["Sila,", "sila", "“SILA”"]
  expect found(" Qanuq  ippit? ", "qanuq —\nippit ai") == ["qanuq —\nippit"]
  expect found("\u{e9}t\u{e9}", "e\u{301}te\u{301} ete") == ["e\u{301}te\u{301}"]
  expect found("ᓯᓚ", "ᓯᓚ᙮ ᓯᓚᒥ") == ["ᓯᓚ᙮"]
}

test "a mark parts only words, which keep the rest of their punctuation" {
  expect found("sila", "...sila “sila,” —sila.)") == ["...sila", "“sila,”", "—sila.)"]
  expect found("sila", "“sila?”—“sila”") == ["“sila?”—", "“sila”"]
  expect found("sila", "sila-\u{ad}-una sila.\u{200b}") == ["sila-\u{ad}-", "sila.\u{200b}"]
  expect found("sila", "sila;una sila:una sila/una sila-'-una") == []
}

test "a search within words gives each whole word once" {
  expect found("siku", "siku sikumi sila sikusiku", within_words: true)
    == ["siku", "sikumi", "sikusiku"]
  expect found("mi si", "sikumi sila", within_words: true) == ["sikumi sila"]
}

test "places don't overlap" {
  expect found("ii ii", "ii ii ii ii ii") == ["ii ii", "ii ii"]
  expect found("ii", "") == []
}

test "punctuation alone is no expression" { expect key_of(" ?! — ") == "" }

test "any word is found in speech that has it" (
  before: Text,
  word: Text,
  after: Text,
  within_words: Bool,
) {
  if key_of(word).is_empty() { return }
  expect not found(word, "{before} {word} {after}", within_words).is_empty()
}

test "a word is found by how it looks, whatever invisible character it has" (
  before: Text,
  after: Text,
  pick: u8,
  within_words: Bool,
) {
  (plain, pasted) = (before + after, before + invisibles[pick % invisibles.size] + after)
  expect key_of(pasted) == key_of(plain)
  if key_of(plain).is_empty() { return }
  expect found(plain, pasted, within_words).size == 1
}

const apostrophes: List<Text> = ["'", "’", "‘", "\u{2bc}"]

test "which apostrophe was typed never matters, wherever it stands" (parts: List<Text>, pick: u8) {
  expect key_of(parts.join(apostrophes[pick % apostrophes.size])) == key_of(parts.join("'"))
}

// The letter here is one that combines with nothing, and has no capital.
test "an ampersand is taken as any letter is, wherever it stands" (parts: List<Text>) {
  expect key_of(parts.join("&")).replace("&", "ᖦ") == key_of(parts.join("&").replace("&", "ᖦ"))
}

// What a transcriber may type between two pieces of speech.
table Joint     | text: Str | parts_words: Bool {
  space         | " "       | true
  em_dash       | "—"       | true
  en_dash       | "–"       | true
  two_hyphens   | "--"      | true
  three_hyphens | "---"     | true
  ellipsis      | "…"       | true
  period        | "."       | true
  three_periods | "..."     | true
  comma         | ","       | true
  question      | "?"       | true
  exclamation   | "!"       | true
  full_stop     | "᙮"       | true
  mixed_run     | "?!--…"   | true
  run_and_space | "... "    | true
  hyphen        | "-"       | false
  apostrophe    | "'"       | false
}

table Piece    | text: Str | plain: Str {
  sila         | "sila"    | "sila"
  capital      | "Sila"    | "sila"
  uni          | "uni"     | "uni"
  lateral      | "&uni"    | "&uni"
  only_lateral | "&"       | "&"
}

// The model of a text. Its words are known from how it was put together, and not by reading it.
data Said { first: Piece, rest: List<(Joint, Piece)> }

// `typed` has the punctuation and the space that follow the word.
data SaidWord { typed: Text, plain: Text }

fn Said.words(self) -> List<SaidWord> {
  var words: List<SaidWord> = [SaidWord { typed: @first.text, plain: @first.plain }]
  for (joint, piece) in @rest {
    words[words.size - 1].typed.add(joint.text)
    if joint.parts_words {
      words.push(SaidWord { typed: piece.text, plain: piece.plain })
    } else {
      edit word = words[words.size - 1]
      word.typed.add(piece.text)
      word.plain.add(joint.text + piece.plain)
    }
  }

  words
}

fn typed(words: [SaidWord]) -> Text { words.map(word => word.typed).join("") }
fn plain(words: [SaidWord]) -> Text { words.map(word => word.plain).join(" ") }

fn places_in_model(wanted: [SaidWord], speech: [SaidWord], within_words: Bool) -> List<Place> {
  var places = List<Place>(), at = 0
  while at + wanted.size <= speech.size {
    here = speech[at..at + wanted.size]
    if plain(here) == plain(wanted) or within_words and plain(here).contains(plain(wanted)) {
      from = typed(speech[..at]).size
      places.push(Place { from, to: from + typed(here).trim_end().size })
      at += wanted.size
    } else {
      at += 1
    }
  }

  places
}

test "an expression is found just where it's spoken, however either was typed" (
  speech: Said,
  first: Piece,
  second: (Joint, Piece)?,
  within_words: Bool,
) {
  wanted = Said { first, rest: if second is some(more) { [more] } else { [] } }.words()
  expect find(key_of(typed(wanted)), typed(speech.words()), within_words)
    == places_in_model(wanted, speech.words(), within_words)
}

// The search as it was when only spaces parted words, and Unicode said what's punctuation.
fn old_words(text: Str) -> List<SaidWord> {
  text.split(' ').map(word => SaidWord {
    typed: "{word} ",
    plain: unicode.name_key(unicode.trim_where(word, c => unicode.is_punctuation_or_symbol(c))),
  })
}

fn marked_of_old(speech: Str, key: Str, places: [Place]) -> Passage {
  occurrences = places.map(place => plain_occurrence("old {place.from}", key, place.from, place.to))
  Passage { ..plain_passage(speech), occurrences }
}

// Marks an expression as the route does, and returns the ids that it would reply with.
fn Passage.doubt(edit self, expression: Str, within_words: Bool) -> List<Text> {
  var ids = List<Text>()
  for (key, place) in @search(key_of(expression), within_words) {
    ids.push(@mark(plain_occurrence("{@occurrences.size}", key, place.from, place.to)).id)
  }

  ids
}

test "a place that was marked in part of a repetition isn't marked again, but the next one is" {
  var repeated = marked_of_old("aa,ii ii ii", "ii ii", [Place { from: 6, to: 11 }])
  expect repeated.doubt("ii ii", false) == ["old 6"]

  var run_on = marked_of_old("sila una,sila una", "sila una", [Place { from: 0, to: 13 }])
  expect run_on.doubt("sila una", false) == ["old 0", "1"]
}

test "after any earlier search, a doubt reaches each place, and marks none twice" (
  said: Said,
  first: Piece,
  second: (Joint, Piece)?,
  was_within: Bool,
  within_words: Bool,
) {
  speech = typed(said.words()).replace("'", "’").first_bytes(4_000)
  wanted = Said { first, rest: if second is some(more) { [more] } else { [] } }.words()
  old_wanted = old_words(typed(wanted).replace("'", "’")).filter(word => not word.plain.is_empty())
  if old_wanted.is_empty() { return }
  listed = plain(old_wanted)
  was = marked_of_old(speech, listed, places_in_model(old_wanted, old_words(speech), was_within))

  var now = copy was
  ids = now.doubt(listed, within_words)
  expect Set.of(ids).size == ids.size and now.occurrences.starts_with(was.occurrences)
  for place in find(key_of(listed), speech, within_words) {
    expect now.occurrences.any(each => ids.has(each.id) and each.place.overlaps(place))
  }

  // None is inside an old one, and there are no more of them than the times that it's spoken.
  for added in now.occurrences[was.occurrences.size..] {
    expect not was.occurrences.any(
      each => each.place.from <= added.place.from and added.place.to <= each.place.to
    )
  }

  // An old one that was found by dropping an ampersand may not be such a time.
  spoken = now.occurrences.count(
    each => key_of(speech[each.place.from..each.place.to]).contains(key_of(listed))
  )
  expect spoken <= find(key_of(listed), speech, true).size
  expect now.doubt(listed, within_words) == ids
}
