import server/scenarios
import ./clients {
  Team, add_film, add_passage, book_sitting, doubt, rule, save_translation, sign_up, with_server,
}
import ./replies { jobs }
import ./samples { invisibles, plain_passage }
import ./timing { Span }

test "the translator is asked to shorten only what borrowing can't save" with scenarios {
  with_server(() => {
    ann = sign_up("ann")
    film = add_film(ann)
    long = "We followed the tracks all morning"
    _ = add_passage(ann, film, 1_000, 2_000, "tumit", long)
    tight = add_passage(ann, film, 9_000, 10_000, "tumit", long)
    expect jobs(ann, film) == []

    _ = ann.patch(film, `{"shot_changes_ms":[9000,10500]}`)
    asked = ann.get("{film}/tasks")
    expect jobs(ann, film) == ["shorten|tumit"]
      and tight.ends_with(asked.text_at("tasks.0.passage.id"))
    expect asked.int_at("tasks.0.characters") == 34 and asked.int_at("tasks.0.room_for") == 25

    _ = save_translation(ann, tight, 1, long, "We tracked it all morning.")  // 26 characters
    expect ann.get("{film}/tasks").json_at("is_finished") == "false"
    _ = save_translation(ann, tight, 2, long, "We tracked it all morning")
    expect ann.get("{film}/tasks").json_at("is_finished") == "true"
  })
}

test "a passage that just fits isn't sent back, even if an accent sits on a space" with scenarios {
  with_server(() => {
    ann = sign_up("ann")
    film = add_film(ann)
    _ = ann.patch(film, `{"shot_changes_ms":[1000,3000]}`)
    _ = add_passage(ann, film, 1_000, 2_000, "tumit", "We followed the tracks all \u{301}morning")
    expect ann.get("{film}/subtitles").json_at("subtitles.0.flags") == "[]"
    expect jobs(ann, film) == []
  })
}

test "a translation that's only a no-break space takes no time from its neighbor" with scenarios {
  with_server(() => {
    ann = sign_up("ann")
    film = add_film(ann)
    _ = ann.patch(film, `{"shot_changes_ms":[1000,3000]}`)
    _ = add_passage(ann, film, 1_000, 1_200, "ii", "\u{a0}")
    _ = add_passage(ann, film, 2_100, 3_000, "tumit", "We followed the tracks")
    expect jobs(ann, film) == ["translate|ii"]
    expect ann.get("{film}/subtitles").int_at("subtitles.size") == 1
  })
}

test "an invisible character takes no time to read, and stays in the subtitle" with scenarios {
  with_server(() => {
    ann = sign_up("ann")
    film = add_film(ann)
    _ = ann.patch(film, `{"shot_changes_ms":[1400]}`)
    text = each(
      "We came to Igloo\u{ad}lik Bay",
      "\u{feff}We came to Igloolik Bay",
      "We came to Igloolik Bay\u{200e}",
      "\u{feff}We came to Igloo\u{ad}lik Bay\u{200e}",
    )

    path = add_passage(ann, film, 0, 1_400, "ii", text)
    list = ann.get("{film}/subtitles")
    expect list.int_at("subtitles.size") == 1 and list.text_at("subtitles.0.lines.0") == text
    expect list.int_at("subtitles.0.start_ms") == 0 and list.int_at("subtitles.0.end_ms") == 1_400
    expect list.json_at("subtitles.0.flags") == "[]"
    expect ann.get("{film}/tasks").json_at("is_finished") == "true"

    // Every space between words counts, even beside one that's invisible.
    for at, longer in [text.replace("Bay", "Cove"), text.replace("Bay", "\u{200b} Bay")] {
      _ = save_translation(ann, path, at + 1, longer)
      asked = ann.get("{film}/tasks")
      expect jobs(ann, film) == ["shorten|ii"]
      expect asked.int_at("tasks.0.characters") == 24 and asked.int_at("tasks.0.room_for") == 23
    }
  })
}

test "an invisible character takes no room on a line, and a joined emoji is one" with scenarios {
  with_server(() => {
    ann = sign_up("ann")
    film = add_film(ann)
    _ = ann.patch(film, `{"limits":{"line_length":12}}`)
    word = each("Mitti\u{ad}matalik", "Mittimatali\u{1f469}\u{200d}\u{1f467}")
    _ = add_passage(ann, film, 0, 4_000, "ii", word)
    expect ann.get("{film}/subtitles").json_at("subtitles.0.flags") == "[]"
    expect jobs(ann, film) == []
  })
}

test "a short form or a translation that's all invisible is blank" with scenarios {
  with_server(() => {
    ann = sign_up("ann")
    film = add_film(ann)
    path = add_passage(ann, film, 0, 4_000, "ii", "")
    _ = save_translation(ann, path, 1, "We left.", "\u{200e}")
    expect ann.get("{film}/subtitles").json_at("subtitles.0.lines") == `["We left."]`

    expect save_translation(ann, path, 2, "\u{200e} \u{ad}", "Left.").status() == 400
    expect save_translation(ann, path, 2, "\u{200e} \u{ad}", each("", "\u{200e}")).status() == 200
    expect ann.get("{film}/subtitles").int_at("subtitles.size") == 0
    expect jobs(ann, film) == ["translate|ii"]
    expect ann.get("{film}/tasks").json_at("is_finished") == "false"
  })
}

test "what shortening can't mend gets a job of its own" with scenarios {
  with_server(() => {
    ann = sign_up("ann")
    film = add_film(ann)
    _ = ann.patch(film, `{"limits":{"line_length":12}}`)
    _ = add_passage(ann, film, 0, 400, "ii", "Yes.")
    _ = add_passage(ann, film, 400, 3_000, "Kangiqsualujjuami", "in Kangiqsualujjuaq")
    _ = add_passage(ann, film, 5_000, 6_000, "aakka", "")
    expect jobs(ann, film) == ["translate|aakka", "retime|ii", "reword|Kangiqsualujjuami"]
    expect ann.get("{film}/tasks").json_at("tasks.2.words") == `["Kangiqsualujjuaq"]`
  })
}

test "the jobs are listed in the order in which they're best done" with scenarios {
  with_server(() => {
    Team { owner, elder, elder_id, film } = Team()
    settings = `{"limits":{"line_length":12},"shot_changes_ms":[10000,11000,30000,30400]}`
    _ = owner.patch(film, settings)
    _ = add_passage(owner, film, 0, 3_000, "sila", "Yes.")
    _ = add_passage(owner, film, 10_000, 11_000, "qimmiit", "We went out with the dogs.")
    _ = add_passage(owner, film, 20_000, 24_000, "nuna", "Kangiqsualujjuaq")
    _ = add_passage(owner, film, 30_000, 30_400, "ii", "Yes.")
    _ = add_passage(owner, film, 40_000, 46_000, "utaqqijugut", "We waited.")
    _ = add_passage(owner, film, 41_000, 41_500, "ilaa", "Yes.")
    _ = add_passage(owner, film, 50_000, 53_000, "aakka", "")
    _ = add_passage(owner, film, 60_000, 63_000, "siku", "Ice.")
    _ = doubt(owner, film, "sila")
    ids = doubt(owner, film, "siku")
    _ = rule(elder, book_sitting(owner, film, elder_id), "Sea ice", ids)
    expect jobs(owner, film) == [
      "review|siku", "translate|aakka", "untangle|ilaa", "retime|ii", "reword|nuna",
      "shorten|qimmiit", "ask_elder|sila",
    ]
  })
}

test "a film with no passages has no tasks and no subtitles, but isn't finished" with scenarios {
  with_server(() => {
    ann = sign_up("ann")
    film = add_film(ann)
    expect ann.get("{film}/tasks").body == `{"is_finished":false,"tasks":[]}`
    expect ann.get("{film}/subtitles").body == `{"subtitles":[]}`
    expect ann.get("{film}/subtitles.vtt").body == "WEBVTT\n"
  })
}

test "a remark that's talked over is raised, but a slight overlap isn't" with scenarios {
  with_server(() => {
    ann = sign_up("ann")
    film = add_film(ann)
    _ = add_passage(ann, film, 0, 6_000, "utaqqijugut", "We waited.")
    _ = add_passage(ann, film, 5_800, 8_000, "qanga", "When?")
    expect jobs(ann, film) == []

    _ = add_passage(ann, film, 1_000, 1_500, "ii", "Yes.")
    expect jobs(ann, film) == ["untangle|ii"]
  })
}

const long_answer = "We went out with the dogs in the spring, and stayed until the ice broke up."

test "a film isn't finished while a subtitle is over two seconds late" with scenarios {
  with_server(() => {
    ann = sign_up("ann")
    film = add_film(ann)
    _ = add_passage(ann, film, 0, 12_000, "qimuksiqtugut", long_answer)
    question = add_passage(ann, film, 6_000, 12_100, "namut", "Where did you go?")
    for at, start in [6_000, 9_999, 10_000] {
      _ = ann.patch(question, json.object().put("revision", at + 1).put("start_ms", start).finish())
      list = ann.get("{film}/subtitles")
      last = "subtitles.{list.int_at("subtitles.size") - 1}"
      expect list.int_at("{last}.start_ms") == 12_000
      expect list.int_at("{last}.end_ms") == 13_000
      expect list.json_at("{last}.flags") == `["cross_talk"]`

      asked = ann.get("{film}/tasks")
      if start == 10_000 {
        expect jobs(ann, film) == [] and asked.json_at("is_finished") == "true"
      } else {
        expect jobs(ann, film) == ["untangle|namut"] and asked.json_at("is_finished") == "false"
        expect question.ends_with(asked.text_at("tasks.0.passage.id"))
        expect asked.text_at("tasks.0.advice").contains("correct the times")
      }
    }
  })
}

test "a passage is untangled once, whether it's shown late, after it's said, or both"
    with scenarios {
  with_server(() => {
    ann = sign_up("ann")
    film = add_film(ann)
    _ = add_passage(ann, film, 0, 12_000, "qimuksiqtugut", long_answer)
    (start, end, translation) = each(
      (9_000, 16_000, "Where did you go that year, and who went with you?"),
      (11_000, 11_500, "Yes."),
      (6_000, 11_900, "Where did you go?"),
    )
    second = add_passage(ann, film, start, end, "namut", translation)
    list = ann.get("{film}/subtitles")
    expect list.int_at("subtitles.{list.int_at("subtitles.size") - 1}.start_ms") == 12_000
    expect jobs(ann, film) == ["untangle|namut"]
    expect second.ends_with(ann.get("{film}/tasks").text_at("tasks.0.passage.id"))
  })
}

test "the room for a shorter wording includes the time that it would get back" with scenarios {
  with_server(() => {
    ann = sign_up("ann")
    film = add_film(ann)
    long = "We went out on the ice and waited for a seal. "
    first = add_passage(ann, film, 0, 600, "utaqqijugut", long)
    _ = add_passage(ann, film, 1_100, 3_000, "nattiq", long.repeat(2))
    expect jobs(ann, film) == ["shorten|utaqqijugut", "shorten|nattiq"]
    expect ann.get("{film}/tasks").int_at("tasks.0.room_for") == 17

    _ = save_translation(ann, first, 1, long, "We waited for it.")
    expect ann.get("{film}/subtitles").json_at("subtitles.0.flags") == "[]"

    // These ten seconds are lent to an interruption only while the text is too long for them.
    other = add_film(ann)
    _ = add_passage(ann, other, 0, 10_000, "utaqqijugut", long.repeat(4))
    _ = add_passage(ann, other, 900, 10_500, "nattiq", long.repeat(4))
    expect ann.get("{other}/tasks").int_at("tasks.0.room_for") == 84 + 83
  })
}

test "the room in a window allows for the gaps between its subtitles" {
  expect room_in(10_000, Limits {}) == 84 + 83

  // A generated test found that long gaps left room for nothing.
  limits = Limits {
    line_length: 1,
    max_lines: 1,
    characters_per_second: 2,
    min_duration_ms: 1,
    max_duration_ms: 1,
    gap_ms: 486,
  }

  expect room_in(1_000, limits) == 1
}

type Small = Int where 0 <= it <= 7

// Each speech is its distance from the last one's start, its length, and the lengths of its words.
fn passages_of(speeches: [(Small, Small, List<Small>)]) -> List<(Text, Passage)> {
  var passages = List<(Text, Passage)>(), start = 0
  for (step, length, word_lengths) in speeches {
    start += step * 500
    translation = "a " + word_lengths.map(n => "a".repeat(n * n)).join(" ")
    time = Span { start, end: start + 1 + length * 500 }
    passages.push(("", plain_passage(translation: translation.first_bytes(4_000), time: time)))
  }

  passages
}

test "a passage has a task about the limits just when one of its subtitles misses one" (
  speeches: List<(Small, Small, List<Small>)>,
  limits: Limits,
) {
  film = Film { title: "Sila", limits, shot_changes: [] }
  for entry in script.lay_out(film, passages_of(speeches)) {
    is_flagged = entry.layout.subtitles.any(subtitle => not subtitle.flags.is_empty())
    found = tasks_for(entry, limits).filter(task => task.job != :untangle)
    expect is_flagged == not found.is_empty()
    expect found.all(task => task.room_for != 0)
  }
}

fn fits_as_one_word(film: Film, passages: [(Text, Passage)], at: Int, length: Int) -> Bool {
  var reworded = copy passages
  reworded[at].1.shortened = "a".repeat(length)
  script.lay_out(film, reworded)[at].layout.subtitles.all(subtitle => subtitle.flags.is_empty())
}

test "a short wording fits just when the task said that there was room for it" (
  speeches: [(Small, Small, List<Small>); 4],
  cuts: [Small; 2],
  other_limits: Limits?,
) {
  (passages, limits) = (passages_of(speeches), other_limits else Limits {})
  film = Film { title: "Sila", limits, shot_changes: cuts.map(cut => cut * 700) }
  longest_word = min(limits.line_length, limits.characters_in(limits.max_duration_ms))
  for at, entry in script.lay_out(film, passages) {
    task =
      tasks_for(entry, limits).first_where(each => each.job is :shorten | :retime) else continue
    room = task.room_for else 0
    for length in [1, room, room + 1] {
      if not 1 <= length <= longest_word or length == task.characters { continue }
      expect fits_as_one_word(film, passages, at, length) == (length <= room)
    }
  }
}

const blanks: List<Text> = [" ", "\n", "\u{a0}", "\u{2009}", "\u{3000}", "\u{200b}", "\u{feff}"]

fn blank_of(picks: [u8]) -> Text {
  unseen = blanks + invisibles
  picks.map(pick => unseen[pick % unseen.size]).join("")
}

test "a blank translation or short form is laid out as an empty one" (
  speeches: [(Small, Small, List<Small>); 3],
  picks: [[u8; 3]; 3],
  limits: Limits,
) {
  film = Film { title: "Sila", limits, shot_changes: [] }
  var passages = passages_of(speeches)
  passages[1].1.translation = ""
  expected = script.lay_out(film, passages).map(entry => entry.layout)

  passages[1].1.translation = blank_of(picks[0])
  passages[1].1.shortened = blank_of(picks[1])
  passages[2].1.shortened = blank_of(picks[2])
  entries = script.lay_out(film, passages)
  expect entries.map(entry => entry.layout) == expected
  expect tasks_for(entries[1], limits).map(task => task.job) == [:translate]
}

// The Korean letters make one character together, and so does the Thai one with what's before it.
const pieces: List<Text> = [
  "we",
  "Igloolik",
  "ᓯᓚ",
  "e\u{301}",
  "\u{301}",
  "\u{1100}",
  "\u{1161}",
  "\u{e33}",
  "(\u{1f469}\u{200d}\u{1f467})",
  ".",
  ",",
  "”",
]

// Part of a word, with an invisible character on each side.
data Piece { before: u8, seen: u8, after: u8, ends_word: Bool }
type Pieces = List<Piece> where it.size <= 40

fn Piece.typed(self) -> Text {
  invisibles[@before % invisibles.size]
    + pieces[@seen % pieces.size]
    + invisibles[@after % invisibles.size]
    + if @ends_word { " " } else { "" }
}

fn without_invisibles(text: Str) -> Text {
  var seen = copy text
  for invisible in invisibles { seen = seen.replace(invisible, "") }

  seen.replace("\u{1f469}\u{1f467}", "\u{1f469}\u{200d}\u{1f467}")
}

// All that a viewer and the translator can see of a film's subtitles and tasks.
fn as_seen(film: Film, passages: [(Text, Passage)]) -> List<Text> {
  var seen = List<Text>()
  for entry in script.lay_out(film, passages) {
    for subtitle in entry.layout.subtitles {
      text = without_invisibles(subtitle.lines.map(line => line.text).join("/"))
      seen.push("{subtitle.time} {entry.flags(subtitle)} {text}")
    }

    for task in tasks_for(entry, film.limits) {
      words = without_invisibles((task.words else []).join(" "))
      seen.push("{task.job} {task.characters else -1} {task.room_for else -1} {words}")
    }
  }

  seen
}

test "invisible characters in or beside its words change nothing that's seen of a film" (
  speeches: [(Small, Small, List<Small>); 3],
  texts: [Pieces; 3],
  cuts: [Small; 2],
  other_limits: Limits?,
) {
  limits = other_limits else Limits { line_length: 16 }
  film = Film { title: "Sila", limits, shot_changes: cuts.map(cut => cut * 700) }
  var typed = passages_of(speeches), plain = passages_of(speeches)
  for at, text in texts {
    typed[at].1.translation = text.map(piece => piece.typed()).join("")
    plain[at].1.translation = without_invisibles(typed[at].1.translation)
  }

  expect as_seen(film, typed) == as_seen(film, plain)
}
