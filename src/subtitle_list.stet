// The routes for a film's timed subtitle list, as JSON and as WebVTT.
import json { Json }
import server/http { Request, Response, SignedIn }
import server/verbs { Verbs }
import ./access
import ./borrowing { Track }
import ./characters
import ./limits { Limits }
import ./lines
import ./passage { Passage }
import ./script { Entry }
import ./state { database, Film }
import ./subtitles { Subtitle }
import ./timing

pub fn add_routes(edit router: http.Router<Text>) {
  router.with(script.route_options, group => {
    group.read("GET /films/:film/subtitles", as_json)
    group.read("GET /films/:film/subtitles.vtt", as_webvtt)
  })
}

data SubtitleView {
  passage: Text,
  start_ms: Int,
  end_ms: Int,
  lines: List<Text>,
  flags: List<Text>,
}

data SubtitleList is Json { subtitles: List<SubtitleView> }

fn SubtitleView.new(entry: Entry, subtitle: Subtitle) -> SubtitleView {
  SubtitleView {
    passage: entry.id,
    start_ms: subtitle.time.start,
    end_ms: subtitle.time.end,
    lines: subtitle.lines.map(line => line.text),
    flags: entry.flags(subtitle),
  }
}

spec fn never_overlap(list: [SubtitleView]) -> Bool {
  every j in 0..list.size {
    list[j].start_ms < list[j].end_ms and every i in 0..j { list[i].end_ms <= list[j].start_ms }
  }
}

// It has the flag for each limit that its text misses, and for no other.
spec fn is_flagged_rightly(view: SubtitleView, limits: Limits) -> Bool {
  duration = view.end_ms - view.start_ms
  lengths = view.lines.map(line => characters.count(line))
  total = lengths.sum() + lengths.size - 1
  view.flags.has("line_too_long") == (any length in lengths { length > limits.line_length })
    and view.flags.has("too_many_lines") == (lengths.size > limits.max_lines)
    and view.flags.has("too_fast") == (total * 1_000 > limits.characters_per_second * duration)
    and view.flags.has("too_brief") == (duration < limits.min_duration_ms)
    and duration <= limits.max_duration_ms
}

spec fn words_served(list: [SubtitleView]) -> [[u8]] {
  list.flat_map(view => view.lines.flat_map(line => line.word_list()))
}

// It borrows fairly around its passage's turn, is flagged if that ends later than the speech, and
// says if the passage is reopened.
spec fn suits_its_passage(view: SubtitleView, track: Track, passages: [(Text, Passage)]) -> Bool {
  any at, (id, passage) in passages {
    view.passage == id
      and track.borrows_fairly(at, view.start_ms, view.end_ms)
      and (view.flags.has("cross_talk") or track.turns.get(at)?.end == passage.time.end)
      and view.flags.has("reopened") == any each in passage.occurrences { each.awaits_review }
  }
}

// Unless it's flagged, no other passage's subtitle is on the screen while its own is spoken.
spec fn keeps_the_screen(
  view: SubtitleView,
  list: [SubtitleView],
  passages: [(Text, Passage)],
) -> Bool {
  view.flags.has("cross_talk") or any (id, passage) in passages {
    view.passage == id and every other in list {
      other.passage == id
        or other.end_ms <= passage.time.start
        or passage.time.end <= other.start_ms
    }
  }
}

// It's inside its passage's window, and is flagged unless that covers all of the speech.
spec fn is_in_its_window(view: SubtitleView, entries: [Entry]) -> Bool {
  any entry in entries {
    view.passage == entry.id
      and entry.layout.window.start <= view.start_ms
      and view.end_ms <= entry.layout.window.end
      and (view.flags.has("cross_talk") or entry.covers_its_speech())
  }
}

// The list that both routes send.
fn subtitles_of(film: Film, passages: [(Text, Passage)]) -> List<SubtitleView> {
  proved require timing.start_in_order(script.speeches_of(passages))
  claim never_overlap(result)
  claim every view in result { is_flagged_rightly(view, film.limits) }
  claim every view in result { keeps_the_screen(view, result, passages) }
  claim words_served(result)
    == passages.flat_map(((_, passage)) => passage.subtitle_text().word_list())

  spec turns = script.lay_out(film, passages).map(entry => entry.layout.turn)
  spec track = script.track_of(film, passages, turns)
  claim borrowing.are_turns(track.turns, track.speeches)
  claim every view in result { suits_its_passage(view, track, passages) }

  entries = script.lay_out(film, passages)
  var list = List<SubtitleView>()
  for at, entry in entries {
    invariant never_overlap(list)
    invariant every view in list { at > 0 and view.end_ms <= entries[at - 1].layout.window.end }
    invariant every view in list { is_flagged_rightly(view, film.limits) }
    invariant every view in list { is_in_its_window(view, entries) }
    invariant every view in list { suits_its_passage(view, track, passages) }
    invariant words_served(list)
      == passages[..at].flat_map(((_, passage)) => passage.subtitle_text().word_list())

    list.append(views_of(entry))
  }

  prove every view in list { keeps_the_screen(view, list, passages) } by {
    window_keeps_the_screen(view, list, entries, passages)
  }

  list
}

proof fn window_keeps_the_screen(
  view: SubtitleView,
  list: [SubtitleView],
  entries: [Entry],
  passages: [(Text, Passage)],
) {
  require entries.size == passages.size and every at, entry in entries {
    entry.id == passages[at].0 and entry.passage == passages[at].1
  }

  require every j in 0..entries.size {
    every i in 0..j {
      entries[i].layout.window.end <= entries[j].layout.window.start
    }
  }

  require is_in_its_window(view, entries), every other in list { is_in_its_window(other, entries) }
  claim keeps_the_screen(view, list, passages)
}

fn views_of(entry: Entry) -> List<SubtitleView> {
  claim result.size == entry.layout.subtitles.size
  claim every at, subtitle in entry.layout.subtitles {
    result[at].start_ms == subtitle.time.start and result[at].end_ms == subtitle.time.end
  }

  claim every limits: Limits {
    every at, subtitle in entry.layout.subtitles {
      if subtitles.has_right_flags(subtitle, limits) { is_flagged_rightly(result[at], limits) }
    }
  }

  claim words_served(result) == lines.spelled(subtitles.words_shown(entry.layout.subtitles))

  views = entry.layout.subtitles.map(subtitle => SubtitleView(entry, subtitle))
  proof views_keep_words(views, entry.layout.subtitles)
  views
}

proof fn views_keep_words(views: [SubtitleView], shown: [Subtitle]) {
  require views.size == shown.size
  require every at, view in views { view.lines == shown[at].lines.map(line => line.text) }
  decreases views.size
  claim words_served(views) == lines.spelled(subtitles.words_shown(shown))

  if shown.last() is some(last) {
    views_keep_words(views[..views.size - 1], shown[..shown.size - 1])
    lines.lines_keep_words(last.lines)
  }
}

fn as_json(caller: SignedIn<Text>, request: Request, film: Str) -> Response {
  http.json(200, database.read(request, state => {
    viewer = access.admit_to_see(state, caller, film)
    json.encode(SubtitleList { subtitles: subtitles_of(viewer.film(state), viewer.script(state)) })
  }))
}

fn timestamp(ms: Int) -> Text {
  (hours, minutes, seconds) = (ms / 3_600_000, ms / 60_000 % 60, ms / 1_000 % 60)
  "{hours.zero_pad(2)}:{minutes.zero_pad(2)}:{seconds.zero_pad(2)}.{(ms % 1_000).zero_pad(3)}"
}

// Without this, a player would take some words for markup or for a timing, and not show them.
fn escaped(line: Str) -> Text {
  line.replace("&", "&amp;").replace("<", "&lt;").replace(">", "&gt;")
}

// A subtitle's flags go in a note before it, which players don't show.
fn webvtt(list: [SubtitleView]) -> Text {
  var file = "WEBVTT\n"
  for at, subtitle in list {
    if not subtitle.flags.is_empty() {
      file.add("\nNOTE {at + 1} is flagged: {subtitle.flags.join(", ")}\n")
    }

    file.add("\n{at + 1}\n{timestamp(subtitle.start_ms)} --> {timestamp(subtitle.end_ms)}\n")
    for line in subtitle.lines { file.add("{escaped(line)}\n") }
  }

  file
}

fn as_webvtt(caller: SignedIn<Text>, request: Request, film: Str) -> Response {
  file = database.read(request, state => {
    viewer = access.admit_to_see(state, caller, film)
    webvtt(subtitles_of(viewer.film(state), viewer.script(state)))
  })

  http.bytes(200, "text/vtt; charset=utf-8", file.into_bytes())
}
