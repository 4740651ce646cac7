fn drafts_for(
  text: Str,
  end: Int,
  cuts: [Int] = [],
  aim: Aim = :natural,
  limits: Limits = Limits {},
) -> List<Draft> {
  divide(lines.words_of(text), Span { start: 0, end }, cuts, limits, aim)
}

fn texts(drafts: [Draft]) -> List<Text> {
  drafts.map(draft => draft.lines.map(line => line.text).join("/"))
}

test "what fits one subtitle stays in one" {
  expect texts(drafts_for("We waited. Nothing came.", 3_000)) == ["We waited. Nothing came."]
  expect drafts_for("", 3_000).is_empty()
}

test "a long passage is divided between its sentences" {
  text =
    "My father took us to the floe edge. We stayed there until the ice began to break up in June."
  expect texts(drafts_for(text, 7_000)) == [
    "My father took us to the floe edge.",
    "We stayed there until the ice/began to break up in June.",
  ]
}

test "a subtitle begins on a shot change in the speech" {
  drafts = drafts_for("The dogs knew the way home, even in the dark", 4_000, [2_300])
  expect texts(drafts) == ["The dogs knew the way home,", "even in the dark"]
  expect drafts[1].cue == 2_300
}

test "a shot change doesn't cut off a scrap" {
  expect drafts_for("So the dogs knew the way home in the dark", 3_000, [200]).size == 1
}

test "slow speech is covered by several subtitles" {
  expect texts(drafts_for("Long ago, before the ships came", 10_000))
    == ["Long ago,", "before the ships came"]

  // At this pace, what follows the comma would take longer than a subtitle may stay.
  expect texts(drafts_for("Long ago, before the ships came", 12_000))
    == ["Long ago, before", "the ships came"]
}

test "an invisible character that stands alone gets no subtitle to itself" {
  text = each("\u{200e} Yes.", "Yes. \u{feff} \u{200e}")
  expect texts(drafts_for(text, 30_000)) == [text]
}

// Each word may have an invisible one before it and after it.
test "every subtitle shows something, where its words leave room for that" (
  words: List<(Bool, u8, Bool)>,
  seconds: u8,
  cut: u16,
  aim: Aim,
) {
  text = words
    .map(((before, length, after)) => {
      (if before { "\u{200e} " } else { "" })
        + "a".repeat(length % 8 + 1)
        + if after { ". \u{ad}" } else { "" }
    })
    .join(" ")

  drafts = drafts_for(text, 1 + Int(seconds) * 1_000, [cut], aim)
  expect texts(drafts).all(shown => shown.contains("a"))
}

test "the quickest division gives up a break that costs time" {
  text = "Yes. We stayed out there until the ice began to break up and the first geese came back"
  total = drafts_for(text, 9_000, aim: :quickest).sum(draft => draft.need)
  expect total < 80 + 1_000 + 80 + (81 * 1_000).ceil_div(17)
  expect total <= drafts_for(text, 9_000).sum(draft => draft.need)
}

test "no subtitle has more than can be read in the longest time allowed" {
  drafts = drafts_for("aaaa bbbb cccc dddd", 2_000, limits: Limits {
    characters_per_second: 5,
    max_duration_ms: 2_000,
  })

  expect texts(drafts) == ["aaaa bbbb", "cccc dddd"]
}
