fn found(expression: Str, speech: Str, within_words: Bool = false) -> List<Text> {
  find(key_of(expression), speech, within_words).map(place => copy speech[place.from..place.to])
}

test "case, spacing, punctuation and how an accent was typed don't matter" {
  expect found("sila", "Sila, sila silami “SILA”") == ["Sila,", "sila", "“SILA”"]
  expect found(" Qanuq  ippit? ", "qanuq —\nippit ai") == ["qanuq —\nippit"]
  expect found("\u{e9}t\u{e9}", "e\u{301}te\u{301} ete") == ["e\u{301}te\u{301}"]
  expect found("ᓯᓚ", "ᓯᓚ᙮ ᓯᓚᒥ") == ["ᓯᓚ᙮"]
}

test "a search within words gives each whole word once" {
  expect found("siku", "siku sikumi sila sikusiku", within_words: true)
    == ["siku", "sikumi", "sikusiku"]
  expect found("mi si", "sikumi sila", within_words: true) == ["sikumi sila"]
}

test "places don't overlap" {
  expect found("ii ii", "ii ii ii ii ii") == ["ii ii", "ii ii"]
  expect found("ii", "") == []
}

test "punctuation alone is no expression" { expect key_of(" ?! — ") == "" }

test "any word is found in speech that has it" (
  before: Text,
  word: Text,
  after: Text,
  within_words: Bool,
) {
  if key_of(word).is_empty() { return }
  expect not found(word, "{before} {word} {after}", within_words).is_empty()
}

const invisibles: List<Text> = [
  "\u{ad}",
  "\u{200b}",
  "\u{200e}",
  "\u{2060}",
  "\u{fe0f}",
  "\u{feff}",
]

test "a word is found by how it looks, whatever invisible character it has" (
  before: Text,
  after: Text,
  pick: u8,
  within_words: Bool,
) {
  (plain, pasted) = (before + after, before + invisibles[pick % invisibles.size] + after)
  expect key_of(pasted) == key_of(plain)
  if key_of(plain).is_empty() { return }
  expect found(plain, pasted, within_words).size == 1
}
