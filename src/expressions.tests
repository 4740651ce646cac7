import ./samples { invisibles }
import ./speech_model { Joint, Piece, Said, places_in_model, typed }

fn found(expression: Str, speech: Str, within_words: Bool = false) -> List<Text> {
  find(key_of(expression), speech, within_words).map(place => copy speech[place.from..place.to])
}

test "case, spacing, punctuation and how an accent was typed don't matter" {
  expect found("sila", "Sila, sila silami “SILA”") == ["Sila,", "sila", "“SILA”"]
  expect found(" Qanuq  ippit? ", "qanuq —\nippit ai") == ["qanuq —\nippit"]
  expect found("\u{e9}t\u{e9}", "e\u{301}te\u{301} ete") == ["e\u{301}te\u{301}"]
  expect found("ᓯᓚ", "ᓯᓚ᙮ ᓯᓚᒥ") == ["ᓯᓚ᙮"]
}

test "a mark parts only words, which keep the rest of their punctuation" {
  expect found("sila", "...sila “sila,” —sila.)") == ["...sila", "“sila,”", "—sila.)"]
  expect found("sila", "“sila?”—“sila”") == ["“sila?”—", "“sila”"]
  expect found("sila", "sila-\u{ad}-una sila.\u{200b}") == ["sila-\u{ad}-", "sila.\u{200b}"]
  expect found("sila", "sila;una sila:una sila/una sila-'-una") == []
}

test "a search within words gives each whole word once" {
  expect found("siku", "siku sikumi sila sikusiku", within_words: true)
    == ["siku", "sikumi", "sikusiku"]
  expect found("mi si", "sikumi sila", within_words: true) == ["sikumi sila"]
}

test "places don't overlap" {
  expect found("ii ii", "ii ii ii ii ii") == ["ii ii", "ii ii"]
  expect found("ii", "") == []
}

test "punctuation alone is no expression" { expect key_of(" ?! — ") == "" }

test "any word is found in speech that has it" (
  before: Text,
  word: Text,
  after: Text,
  within_words: Bool,
) {
  if key_of(word).is_empty() { return }
  expect not found(word, "{before} {word} {after}", within_words).is_empty()
}

test "a word is found by how it looks, whatever invisible character it has" (
  before: Text,
  after: Text,
  pick: u8,
  within_words: Bool,
) {
  (plain, pasted) = (before + after, before + invisibles[pick % invisibles.size] + after)
  expect key_of(pasted) == key_of(plain)
  if key_of(plain).is_empty() { return }
  expect found(plain, pasted, within_words).size == 1
}

const apostrophes: List<Text> = ["'", "’", "‘", "\u{2bc}"]

test "which apostrophe was typed never matters, wherever it stands" (parts: List<Text>, pick: u8) {
  expect key_of(parts.join(apostrophes[pick % apostrophes.size])) == key_of(parts.join("'"))
}

// The letter here is one that combines with nothing, and has no capital.
test "an ampersand is taken as any letter is, wherever it stands" (parts: List<Text>) {
  expect key_of(parts.join("&")).replace("&", "ᖦ") == key_of(parts.join("&").replace("&", "ᖦ"))
}

test "an expression is found just where it's spoken, however either was typed" (
  speech: Said,
  first: Piece,
  second: (Joint, Piece)?,
  within_words: Bool,
) {
  wanted = Said { first, rest: if second is some(more) { [more] } else { [] } }.words()
  expect find(key_of(typed(wanted)), typed(speech.words()), within_words)
    == places_in_model(wanted, speech.words(), within_words)
}
