// A film's passages, each with its subtitles. These are worked out for each request and never
// stored, so they can't fall behind a change to the text, the shot changes or the limits.
import server/http
import ./borrowing { Track }
import ./lines
import ./passage { Passage }
import ./state { Film }
import ./subtitles { Layout, Source, Subtitle }
import ./timing { Span }

// For the routes that lay a film out. The largest one allowed can have a million subtitles.
pub const route_options = http.Options { memory: 1_200_000_000, slow: :finish }

pub data Entry { id: Text, passage: Passage, layout: Layout }

pub spec fn speeches_of(passages: [(Text, Passage)]) -> [Span] {
  passages.map(((_, passage)) => passage.time)
}

// The film's track, if its passages have these turns.
pub spec fn track_of(film: Film, passages: [(Text, Passage)], turns: [Span]) -> Track {
  Track {
    speeches: speeches_of(passages),
    turns,
    shot_changes: film.shot_changes.map(cut => Int(cut)).sorted(),
    limits: film.limits,
  }
}

// No timing that the film allows would give this passage the time that it needs, except at the cost
// of an earlier passage that now fits.
pub spec fn cannot_fit(film: Film, passages: [(Text, Passage)], entries: [Entry], at: Int) -> Bool {
  track = track_of(film, passages, entries.map(entry => entry.layout.turn))
  windows = entries.map(entry => entry.layout.window)
  borrowing.are_turns(track.turns, track.speeches)
    and track.allows(windows)
    and track.cannot_fit(windows, entries.map(entry => entry.layout.need), at)
}

pub fn lay_out(film: Film, passages: [(Text, Passage)]) -> List<Entry> {
  proved require timing.start_in_order(speeches_of(passages))
  claim result.size == passages.size and every at, entry in result {
    entry.id == passages[at].0 and entry.passage == passages[at].1
  }

  claim every at, entry in result {
    lines.spelled(subtitles.words_shown(entry.layout.subtitles))
      == passages[at].1.subtitle_text().word_list()
  }

  claim every at, entry in result {
    entry.layout.need <= entry.layout.window.end - entry.layout.window.start
      or cannot_fit(film, passages, result, at)
  }

  // No subtitle borrows time that it may not.
  spec turns = result.map(entry => entry.layout.turn)
  claim borrowing.are_turns(turns, speeches_of(passages))
  claim every at, entry in result {
    every subtitle in entry.layout.subtitles {
      track_of(film, passages, turns).borrows_fairly(at, subtitle.time.start, subtitle.time.end)
    }
  }

  sources =
    passages.map(((_, passage)) => Source { speech: passage.time, text: passage.subtitle_text() })

  // They're stored in order, but `Film` says so only in a comment. The proofs are about any film
  // that its type allows, so they need this sort.
  shot_changes = film.shot_changes.map(cut => Int(cut)).sorted()
  layouts = subtitles.lay_out(sources, shot_changes, film.limits)
  entries = List.filled_by(passages.size, at => Entry {
    id: passages[at].0,
    passage: passages[at].1,
    layout: layouts[at],
  })

  spec track = subtitles.track_of(sources, layouts, shot_changes, film.limits)
  prove identical(track, track_of(film, passages, entries.map(entry => entry.layout.turn)))
  prove entries.map(entry => entry.layout.window) == layouts.map(layout => layout.window)
  prove entries.map(entry => entry.layout.need) == layouts.map(layout => layout.need)
  entries
}

pub spec fn Entry.covers_its_speech(self) -> Bool {
  @layout.window.start <= @passage.time.start and @passage.time.end <= @layout.window.end
}

fn Entry.has_cross_talk(self) -> Bool {
  has_waited = @layout.window.start > @passage.time.start
  has_given_way = @layout.window.end < @passage.time.end
  is_talked_over = @layout.turn.end > @passage.time.end
  has_waited or has_given_way or is_talked_over
}

// The limits that one of this passage's subtitles misses, and any other reason to look at it.
pub fn Entry.flags(self, subtitle: Subtitle) -> List<Text> {
  claim result.has("line_too_long") == subtitle.flags.has(:line_too_long)
  claim result.has("too_many_lines") == subtitle.flags.has(:too_many_lines)
  claim result.has("too_fast") == subtitle.flags.has(:too_fast)
  claim result.has("too_brief") == subtitle.flags.has(:too_brief)
  claim result.has("cross_talk") or @covers_its_speech() and @layout.turn.end <= @passage.time.end
  claim result.has("reopened") == any each in @passage.occurrences { each.awaits_review }

  var flags: List<Text> = subtitle.flags.map(flag => copy flag.name)
  if @has_cross_talk() { flags.push("cross_talk") }
  if @passage.is_in_doubt() { flags.push("in_doubt") }
  if @passage.is_reopened() { flags.push("reopened") }
  flags
}
