fn wrapped(text: Str, line_length: Int) -> List<Text> {
  wrap(words_of(text), line_length).map(line => line.text)
}

test "text that fits stays on one line" {
  expect wrapped("  We waited.\nNothing came. ", 24) == ["We waited. Nothing came."]
  expect wrapped(" ", 24) == []
}

test "two lines have similar lengths" {
  expect wrapped("we went out on the ice before dawn", 30)
    == ["we went out on the", "ice before dawn"]
}

test "a line ends at punctuation where it can" {
  expect wrapped(`He said "wait." So we all stayed there`, 30)
    == [`He said "wait."`, "So we all stayed there"]
}

test "a word that's too long gets a line to itself, whole" {
  expect wrapped("at Kangiqsualujjuaq we met", 10) == ["at", "Kangiqsualujjuaq", "we met"]
}

test "a no-break space keeps a name together" {
  expect wrapped("in Pond\u{a0}Inlet now", 10) == ["in", "Pond\u{a0}Inlet", "now"]
}

test "length counts what a viewer sees, and not bytes" {
  expect words_of("ᐃᓄᒃᑎᑐᑦ e\u{301}te\u{301}").map(word => word.length) == [6, 3]
}

test "wrapping uses as few lines as filling each in turn" (lengths: List<u8>, width: u8) {
  line_length = Int(width) % 20 + 1
  words = lengths.map(length => "a".repeat(length % 8 + 1))
  var count = 0, used = line_length
  for word in words {
    used += 1 + word.size
    if used > line_length { (count, used) = (count + 1, word.size) }
  }

  lines = wrapped(words.join(" "), line_length)
  expect lines.size == count and lines.join(" ") == words.join(" ")
  expect lines.all(line => line.size <= line_length or not line.has(' '))
}
