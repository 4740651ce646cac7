import ./expressions
import ./samples { plain_passage }

test respell_text {
  "(Igloolik) Igloolik—Igloolik-born Igloolikmiut igloolik Igloolik2", "Igloolik", "Iglulik" =>
    ("(Iglulik) Iglulik—Iglulik-born Igloolikmiut igloolik Igloolik2", 3)
  "Igloolik's Igloolik’s", "Igloolik", "Iglulik" => ("Iglulik's Iglulik’s", 2)
  "ᓯᓚ᙮ ᓯᓚᒥ", "ᓯᓚ", "ᓯᑯ"                          => ("ᓯᑯ᙮ ᓯᓚᒥ", 1)
  "René Rene\u{301}", "Rene", "Renee"            => ("René Rene\u{301}", 0)
  "Kunuk met Kunuk.", "Kunuk", "Mr. Kunuk"       => ("Mr. Kunuk met Mr. Kunuk.", 2)
  "", "Kunuk", "Kunnuk"                          => ("", 0)
}

test "places don't overlap, and one that's inside a word doesn't hide the next" {
  expect respell_text("ha ha ha", "ha ha", "ho") == ("ho ha", 1)
  expect respell_text("aha ha ha", "ha ha", "ho") == ("aha ho", 1)
}

test "a place's neighbors are those that it had before anything was replaced" {
  expect respell_text("(a)(a)", "(a)", "b") == ("bb", 2)
  expect respell_text("-a-a", "-a", "b-") == ("b--a", 1)
}

test "a letter, an accent or a digit of any script hides a name, on either side" {
  neighbor =
    each("x", "ł", "ᒥ", "ᑦ", "Ж", "中", "𐐀", "&", "\u{301}", "\u{93e}", "\u{20dd}", "7", "٧")
  text = each("{neighbor}Bay", "Bay{neighbor}")
  expect respell_text(text, "Bay", "Cove") == (text, 0)
}

test "no other character does, and each is kept" {
  c = each(" ", "\t", "\r\n", "\u{a0}", "_", "\u{2bc}", "᙮", "²", "½", "🐕")
  expect respell_text("{c}Bay{c}{c}Bay{c}", "Bay", "Cove") == ("{c}Cove{c}{c}Cove{c}", 2)
}

test "an ampersand is a letter, and the apostrophe U+02BC isn't" {
  expect respell_text("Ak met Ak&aq and U&Ak.", "Ak", "Aq") == ("Aq met Ak&aq and U&Ak.", 1)
  expect respell_text("Ak & Ak", "Ak", "Aq") == ("Aq & Aq", 2)
  expect respell_text("Pond Inlet\u{2bc}s", "Pond Inlet", "Mittimatalik")
    == ("Mittimatalik\u{2bc}s", 1)
}

test "an invisible character is passed over and kept beside a name, but not inside one" {
  expect respell_text("Igloolik\u{ad}miut", each("Igloolik", "miut"), "Iglulik").1 == 0
  expect respell_text("\u{feff}Igloolik\u{ad}.", "Igloolik", "Iglulik")
    == ("\u{feff}Iglulik\u{ad}.", 1)
  expect respell_text("Igloo\u{ad}lik", "Igloolik", "Iglulik").1 == 0

  c = each("\u{ad}", "\u{200b}")
  expect respell_text("{c}Bay{c}{c}Bay{c}", "Bay", "Cove").1 == 0
  expect respell_text("{c}Bay{c} {c}Bay{c}", "Bay", "Cove") == ("{c}Cove{c} {c}Cove{c}", 2)
}

test "a name's spaces and accents match only as they were typed" {
  text = "Pond" + each("  ", "\n", "\t", "\u{a0}") + "Inlet"
  expect respell_text(text, "Pond Inlet", "Mittimatalik") == (text, 0)
  expect respell_text("Rene\u{301}", "René", "Renée") == ("Rene\u{301}", 0)
}

table Key     | typed: Str | is_in_word: Bool | is_seen: Bool {
  letter      | "a"        | true             | true
  syllabic    | "ᓯ"        | true             | true
  accent      | "\u{301}"  | true             | true
  ampersand   | "&"        | true             | true
  space       | " "        | false            | true
  stop        | "᙮"        | false            | true
  apostrophe  | "\u{2bc}"  | false            | true
  soft_hyphen | "\u{ad}"   | false            | false
  // Unicode counts these two as an accent and a letter.
  selector    | "\u{fe0f}" | false            | false
  filler      | "\u{3164}" | false            | false
}

fn typed(keys: [Key]) -> Text { keys.map(key => key.typed).join("") }

// A slow model, which goes by keys and not by bytes.
fn model(text: [Key], from: [Key], to: Str) -> (Text, Size) {
  var places = List<Int>()
  for at in 0..text.size - from.size + 1 {
    before = text[..at].last_where(key => key.is_seen) else Key.space
    after = text[at + from.size..].first_where(key => key.is_seen) else Key.space
    is_alone = not before.is_in_word and not after.is_in_word
    is_free = places.all(earlier => earlier + from.size <= at)
    if text[at..at + from.size] == from and is_alone and is_free { places.push(at) }
  }

  var pieces = text.map(key => copy key.typed)
  for place in places {
    for at in 0..from.size {
      pieces[place + at] = if at == 0 { to } else { "" }
    }
  }

  (pieces.join(""), places.size)
}

type Name = List<Key> where 1 <= it.size <= 3

// A none stands for the whole name, so that it's often there.
test "respelling agrees with a model" (strokes: List<Key?>, from: Name, to: Name) {
  text = strokes.flat_map(stroke => if stroke is some(key) { [key] } else { copy from[..] })
  expect respell_text(typed(text), typed(from), typed(to)) == model(text, from, typed(to))
}

type Keys = List<Key> where it.size <= 3

// Invisible keys, and then one other.
fn beside(keys: [Key], last: Key) -> List<Key> { keys.filter(key => not key.is_seen) + [last] }

test "a name is respelled just where a search would take it for a whole word" (
  before: (Keys, Key),
  after: (Keys, Key),
) {
  text = typed(beside(before.0, before.1).reversed()) + "Bay" + typed(beside(after.0, after.1))
  expect respell_text(text, "Bay", "Cove").1 == expressions.find("bay", text, false).size
}

fn translated(translation: Str, shortened: Str) -> Passage {
  Passage { ..plain_passage("Bay", translation, shortened), speaker: "Bay" }
}

const bay_as_cove = Respelling { from: "Bay", to: "Cove" }

test "a passage is revised once if either of its texts has the name, and otherwise not at all" {
  expect respell(translated("Bay to Bay", "Bay"), bay_as_cove)
    == (Passage { ..translated("Cove to Cove", "Cove"), revision: 2 }, 3)
  expect respell(translated("The inlet", "Bay"), bay_as_cove)
    == (Passage { ..translated("The inlet", "Cove"), revision: 2 }, 1)
  expect respell(translated("Bays", " "), bay_as_cove) == (translated("Bays", " "), 0)
}

test "a translation and a short form may each come to 4,000 bytes" {
  fits = "ᓯ".repeat(1_331) + "   Bay"
  expect respell(translated(fits, fits), bay_as_cove).0.shortened.size == 4_000
  expect respell(translated(" {fits}", "Bay"), bay_as_cove) fails :too_long(:respelling)
  expect respell(translated("Bay", " {fits}"), bay_as_cove) fails :too_long(:respelling)
}

test "a spelling has a letter or a digit, fits on a line, and has spaces only inside" {
  good = ["7", "ᓯ", "٧", "'a'", "Mr.  K", "Mr.\u{a0}K", "\u{2bc}", "é".repeat(100)]
  expect good.all(text => Spelling.of(text) is not none)

  bad = each(
    "",
    "&",
    "\u{301}",
    " a",
    "a ",
    "a\u{a0}",
    "\u{3000}a",
    "a\tb",
    "a\rb",
    "a\u{0}",
    "a\u{85}b",
    "a\u{2028}b",
    "é".repeat(100) + "e",
  )

  expect Spelling.of(bad) is none
}
