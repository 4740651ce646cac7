fn source(start: Int, end: Int, text: Str) -> Source {
  Source { speech: Span { start, end }, text }
}

fn shown(sources: [Source], cuts: [Int] = [], limits: Limits = Limits {}) -> List<Text> {
  lay_out(sources, cuts, limits).flat_map(layout => layout.subtitles).map(subtitle => {
    text = subtitle.lines.map(line => line.text).join("/")
    flags = subtitle.flags.map(flag => " !{flag.name}").join("")
    "{subtitle.time.start}-{subtitle.time.end} {text}{flags}"
  })
}

test "a subtitle follows its speech, and leaves a gap before the next" {
  expect shown([source(1_000, 3_000, "We waited."), source(3_000, 5_000, "Nothing came.")])
    == ["1000-2920 We waited.", "3000-5000 Nothing came."]
}

test "a subtitle borrows the time that it needs, and is flagged a millisecond short of that" {
  quick = source(1_000, 2_000, "We followed the tracks all morning")  // 34 characters take 2 s.
  expect shown([quick]) == ["1000-3000 We followed the tracks all morning"]
  expect shown([quick], [1_000, 2_999])
    == ["1000-2999 We followed the tracks all morning !too_fast"]
}

test "a passage that isn't translated yet lends none of its speech" {
  expect shown([source(0, 500, "Yes."), source(500, 9_000, "")]) == ["0-420 Yes. !too_brief"]
}

test "a word that's too long for a line is flagged, and not split" {
  expect shown([source(0, 3_000, "at Kangiqsualujjuaq")], limits: Limits { line_length: 10 })
    == ["0-3000 at/Kangiqsualujjuaq !line_too_long"]
}

test "no subtitle stays longer than it may" {
  expect shown([source(0, 30_000, "Yes.")]) == ["0-7000 Yes."]
}

test "no word is dropped, even from a millisecond of speech" {
  expect shown([source(5, 6, "a b c"), source(6, 7, "")], [5], Limits {
    line_length: 1,
    max_lines: 1,
  }) == ["5-6 a/b/c !too_many_lines !too_fast !too_brief"]
}

test "the gap after a passage has no subtitle in it, however crowded that is" {
  limits = Limits { line_length: 4, max_lines: 1, gap_ms: 400 }
  crowded = lay_out([source(1_000, 2_000, "aaaa bbbb cccc dddd eeee")], [1_000, 2_000], limits)[0]
  expect crowded.subtitles.map(subtitle => subtitle.time.start)
    == [1_000, 1_280, 1_560, 1_840, 1_999]
  expect crowded.subtitles.all(subtitle => subtitle.time.end <= 2_000)
}

type Small = Int where 0 <= it <= 7
data Utterance { pause: Small, length: Small, word_lengths: [Small; 7], word_count: Small }

// Short pauses are negative, so that some speeches overlap.
fn sources_of(utterances: [Utterance]) -> List<Source> {
  var sources = List<Source>(), now = 0
  for utterance in utterances {
    start = max(now + (utterance.pause - 2) * 400, 0)
    now = start + utterance.length * 600 + 1
    words = utterance.word_lengths[..utterance.word_count].map(
      n => "ᐊ".repeat(n + 1) + if n == 2 { "." } else { "" }
    )
    sources.push(source(start, now, words.join(" ")))
  }

  sources.sorted_by(each => each.speech.start)
}

fn limits_of(picks: [Small; 8]) -> Limits {
  Limits {
    line_length: 6 + picks[0] * 2,
    max_lines: 1 + picks[1] % 3,
    characters_per_second: 4 + picks[2] * 3,
    min_duration_ms: 1 + picks[3] * 200,
    max_duration_ms: 3_000,
    gap_ms: picks[4] * if picks[5] < 4 { 20 } else { 150 },
    max_lead_ms: picks[6] * 250,
    max_linger_ms: picks[7] * 250,
  }
}

// The least screen time for these words, from trying every way to divide them.
fn least_time(words: [Str], limits: Limits) -> Int {
  if words.is_empty() { return 0 }
  var least = Int.max_value(), line_count = 0, used = limits.line_length
  for at, word in words {
    used += 1 + word.char_count()
    if used > limits.line_length { (line_count, used) = (line_count + 1, word.char_count()) }
    reading =
      (words[..at + 1].join(" ").char_count() * 1_000).ceil_div(limits.characters_per_second)
    if line_count > limits.max_lines or reading > limits.max_duration_ms { break }
    time = max(reading, limits.min_duration_ms) + limits.gap_ms
    least = min(least, time + least_time(words[at + 1..], limits))
  }

  least
}

// The time that's borrowed is `start..end`, and `edge` is where that meets its own speech.
fn may_borrow(start: Int, end: Int, edge: Int, sources: [Source], shot_changes: [Int]) -> Bool {
  start >= end
    or sources.all(other => other.speech.end <= start or end <= other.speech.start)
      and shot_changes.all(cut => cut != edge and not start < cut < end)
}

test "any film keeps the rules" (utterances: List<Utterance>, cuts: List<u16>, picks: [Small; 8]) {
  (sources, limits) = (sources_of(utterances), limits_of(picks))
  shot_changes = cuts.map(cut => Int(cut) % 40 * 300).sorted()
  var free_from = 0
  for at, layout in lay_out(sources, shot_changes, limits) {
    var texts = List<Text>(), is_hurried = false
    for subtitle in layout.subtitles {
      expect free_from <= subtitle.time.start
      free_from = subtitle.time.end

      (Span { start, end }, speech) = (subtitle.time, sources[at].speech)
      expect speech.start - limits.max_lead_ms <= start
        and end <= layout.turn.end + limits.max_linger_ms
      expect may_borrow(start, speech.start, speech.start, sources, shot_changes)
      expect may_borrow(layout.turn.end, end, layout.turn.end, sources, shot_changes)

      duration = subtitle.time.end - subtitle.time.start
      text = subtitle.lines.map(line => line.text).join(" ")
      has_time = limits.min_duration_ms <= duration
        and text.char_count() * 1_000 <= limits.characters_per_second * duration
      has_space = subtitle.lines.size <= limits.max_lines
        and subtitle.lines.all(line => line.text.char_count() <= limits.line_length)
      expect subtitle.flags.is_empty() == (has_time and has_space)
      expect duration <= limits.max_duration_ms
      is_hurried = is_hurried or not has_time
      texts.push(text)
    }

    expect texts.join(" ") == sources[at].text

    // It's short of time only if no division of it would fit.
    least = least_time(sources[at].text.words().list(), limits)
    expect is_hurried == (least > layout.window.end - layout.window.start)
    expect layout.need == max(least, 1)
  }
}
