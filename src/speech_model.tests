// A slow model of speech, and of searching it.
import ./expressions { Place }

// What a transcriber may type between two pieces of speech.
pub table Joint | text: Str | parts_words: Bool {
  space         | " "       | true
  em_dash       | "—"       | true
  en_dash       | "–"       | true
  two_hyphens   | "--"      | true
  three_hyphens | "---"     | true
  ellipsis      | "…"       | true
  period        | "."       | true
  three_periods | "..."     | true
  comma         | ","       | true
  question      | "?"       | true
  exclamation   | "!"       | true
  full_stop     | "᙮"       | true
  mixed_run     | "?!--…"   | true
  run_and_space | "... "    | true
  hyphen        | "-"       | false
  apostrophe    | "'"       | false
}

pub table Piece | text: Str | plain: Str {
  sila          | "sila"    | "sila"
  capital       | "Sila"    | "sila"
  uni           | "uni"     | "uni"
  lateral       | "&uni"    | "&uni"
  only_lateral  | "&"       | "&"
}

// The model of a text. Its words are known from how it was put together, and not by reading it.
pub data Said { first: Piece, rest: List<(Joint, Piece)> }

// `typed` has the punctuation and the space that follow the word.
pub data SaidWord { typed: Text, plain: Text }

pub fn Said.words(self) -> List<SaidWord> {
  var words: List<SaidWord> = [SaidWord { typed: @first.text, plain: @first.plain }]
  for (joint, piece) in @rest {
    words[words.size - 1].typed.add(joint.text)
    if joint.parts_words {
      words.push(SaidWord { typed: piece.text, plain: piece.plain })
    } else {
      edit word = words[words.size - 1]
      word.typed.add(piece.text)
      word.plain.add(joint.text + piece.plain)
    }
  }

  words
}

pub fn typed(words: [SaidWord]) -> Text { words.map(word => word.typed).join("") }
pub fn plain(words: [SaidWord]) -> Text { words.map(word => word.plain).join(" ") }

pub fn places_in_model(wanted: [SaidWord], speech: [SaidWord], within_words: Bool) -> List<Place> {
  var places = List<Place>(), at = 0
  while at + wanted.size <= speech.size {
    here = speech[at..at + wanted.size]
    if plain(here) == plain(wanted) or within_words and plain(here).contains(plain(wanted)) {
      from = typed(speech[..at]).size
      places.push(Place { from, to: from + typed(here).trim_end().size })
      at += wanted.size
    } else {
      at += 1
    }
  }

  places
}
