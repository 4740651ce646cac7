// Turns a film's timed text into subtitles, and flags those that miss a limit.
import ./borrowing { Track }
import ./division { Draft }
import ./limits { Limits, Margin }
import ./lines { Line, Word }
import ./timing { Demand, Span }

pub type Flag = line_too_long | too_many_lines | too_fast | too_brief
pub data Subtitle { time: Span, lines: List<Line>, flags: List<Flag> }

pub fn Subtitle.is_hurried(self) -> Bool { @flags.has(:too_fast) or @flags.has(:too_brief) }

// A passage's speech, and the text to show for it.
pub data Source { speech: Span, text: Text }

pub data Layout {
  subtitles: List<Subtitle>,
  turn: Span,      // its speech, less what an earlier speaker talks over
  window: Span,    // the screen time that it was given
  need: Int,       // the least screen time in which it could be read
  most_time: Int,  // the most that it could be given, if that were enough
}

pub spec fn words_shown(subtitles: [Subtitle]) -> [Word] {
  subtitles.flat_map(subtitle => subtitle.lines.flat_map(line => line.words))
}

pub spec fn has_right_flags(subtitle: Subtitle, limits: Limits) -> Bool {
  Subtitle { time, lines, flags } = subtitle
  duration = time.end - time.start
  characters = lines.sum(line => line.length) + lines.size - 1
  flags.has(:line_too_long) == (any line in lines { line.length > limits.line_length })
    and flags.has(:too_many_lines) == (lines.size > limits.max_lines)
    and flags.has(:too_fast) == (characters * 1_000 > limits.characters_per_second * duration)
    and flags.has(:too_brief) == (duration < limits.min_duration_ms)
    and duration <= limits.max_duration_ms
}

// Each subtitle is flagged if it misses a limit, and only then.
spec fn are_flagged_rightly(subtitles: [Subtitle], limits: Limits) -> Bool {
  every subtitle in subtitles { has_right_flags(subtitle, limits) }
}

// The subtitles are shown one after another, inside the window.
spec fn take_turns_in(subtitles: [Subtitle], window: Span) -> Bool {
  (every subtitle in subtitles {
    window.start <= subtitle.time.start and subtitle.time.end <= window.end
  })
    and every j in 0..subtitles.size {
      every i in 0..j { subtitles[i].time.end <= subtitles[j].time.start }
    }
}

// No subtitle is in the gap that ends a window, unless the window has no other time.
spec fn leave_gap_free(subtitles: [Subtitle], window: Span, limits: Limits) -> Bool {
  every subtitle in subtitles {
    subtitle.time.end <= max(window.end - limits.gap_ms, window.start + 1)
  }
}

// A break between two lines is read as the space that it replaces.
fn character_count(lines: [Line]) -> Int { lines.sum(line => line.length) + lines.size - 1 }

fn flags_for(lines: [Line], duration: Int, limits: Limits) -> List<Flag> {
  var flags = List<Flag>()
  if lines.any(line => line.length > limits.line_length) { flags.push(:line_too_long) }
  if lines.size > limits.max_lines { flags.push(:too_many_lines) }
  if character_count(lines) > limits.characters_in(duration) { flags.push(:too_fast) }
  if duration < limits.min_duration_ms { flags.push(:too_brief) }
  flags
}

// Shows lines from the start of a slot until the gap before its end.
fn show(lines: [Line], slot: Span, limits: Limits) -> Subtitle {
  claim result.lines == lines and result.time.start == slot.start and result.time.end <= slot.end
  claim result.time.end <= max(slot.end - limits.gap_ms, slot.start + 1)
  claim has_right_flags(result, limits)

  duration = (slot.end - slot.start - limits.gap_ms).clamp(1, limits.max_duration_ms)
  time = Span { start: slot.start, end: slot.start + duration }
  Subtitle { time, lines: copy lines, flags: flags_for(lines, duration, limits) }
}

fn total_need(drafts: [Draft]) -> Int { drafts.sum(draft => draft.need) }

// Cuts a window into a slot for each draft. If there's time for all of them, each begins as near
// to its cue as that allows. Otherwise they all fall short in proportion. None
// begins in the window's last `gap`, which may lie past a shot change.
fn slots_for(drafts: [Draft], window: Span, gap: Margin) -> List<Span> {
  require drafts.size <= window.end - gap - window.start
  claim result.size == drafts.size and timing.are_in_order(result)
  claim every slot in result {
    window.start <= slot.start < window.end - gap and slot.end <= window.end
  }

  (total, available) = (total_need(drafts), window.end - window.start)
  var slots = List<Span>(), start = window.start, still_needed = total
  for at, draft in drafts {
    invariant slots.size == at and timing.are_in_order(slots)
    invariant window.start <= start <= window.end
    invariant if at < drafts.size { start <= window.end - gap - (drafts.size - at) }
    invariant every slot in slots {
      window.start <= slot.start < window.end - gap and slot.end <= start
    }

    still_needed -= draft.need
    var end = window.end
    if at + 1 < drafts.size {
      best_end = if total <= available {
        drafts[at + 1].cue.clamp(start + draft.need, window.end - still_needed)
      } else {
        window.end - available * still_needed / total
      }

      // Every slot gets at least a millisecond.
      end = best_end.clamp(start + 1, window.end - gap - (drafts.size - at - 1))
    }

    slots.push(Span { start, end })
    start = end
  }

  slots
}

fn place(drafts: [Draft], window: Span, limits: Limits) -> List<Subtitle> {
  claim words_shown(result) == division.words_in(drafts)
  claim take_turns_in(result, window) and are_flagged_rightly(result, limits)
  claim leave_gap_free(result, window, limits)

  if drafts.is_empty() { return [] }

  // No word may be dropped, even if there isn't a millisecond for each subtitle.
  if drafts.size > window.end - limits.gap_ms - window.start {
    return [show(drafts.flat_map(draft => draft.lines), window, limits)]
  }

  slots = slots_for(drafts, window, limits.gap_ms)
  subtitles = List.filled_by(drafts.size, at => show(drafts[at].lines, slots[at], limits))
  proof flat_map_same(
    subtitles,
    subtitle => subtitle.lines.flat_map(line => line.words),
    drafts,
    draft => draft.lines.flat_map(line => line.words),
  )
  subtitles
}

// The two ways in which a passage may be divided.
data Divisions { natural: List<Draft>, quickest: List<Draft> }

fn Divisions.new(text: Str, turn: Span, shot_changes: [Int], limits: Limits) -> Divisions {
  proved require shot_changes.is_sorted()

  words = lines.words_of(text)
  Divisions {
    natural: division.divide(words, turn, shot_changes, limits, :natural),
    quickest: division.divide(words, turn, shot_changes, limits, :quickest),
  }
}

// A passage with no text still gets a window, since its speech isn't a pause for others to borrow.
fn Divisions.demand(self) -> Demand {
  Demand { need: max(total_need(@quickest), 1), wish: max(total_need(@natural), 1) }
}

// The natural division is given up only if that's what makes the passage fit.
fn Divisions.lay_out(self, turn: Span, window: Span, most_time: Int, limits: Limits) -> Layout {
  Demand { need, wish } = @demand()
  drafts = if need <= window.end - window.start < wish { @quickest } else { @natural }
  Layout { subtitles: place(drafts, window, limits), turn, window, need, most_time }
}

pub spec fn track_of(
  sources: [Source],
  layouts: [Layout],
  shot_changes: [Int],
  limits: Limits,
) -> Track {
  Track {
    speeches: sources.map(source => source.speech),
    turns: layouts.map(layout => layout.turn),
    shot_changes,
    limits,
  }
}

// Returns a layout for each source.
pub fn lay_out(sources: [Source], shot_changes: [Int], limits: Limits) -> List<Layout> {
  proved require timing.start_in_order(sources.map(source => source.speech))
  proved require shot_changes.is_sorted()
  claim result.size == sources.size

  // No word is dropped, split, changed or moved.
  claim every i in 0..sources.size {
    words_shown(result[i].subtitles) == lines.words_of(sources[i].text)
  }

  claim every layout in result { are_flagged_rightly(layout.subtitles, limits) }

  // No two subtitles overlap, within a passage or between two.
  claim every layout in result { take_turns_in(layout.subtitles, layout.window) }
  claim every j in 0..result.size {
    every i in 0..j { result[i].window.end <= result[j].window.start }
  }

  // No subtitle borrows time that it may not.
  spec track = track_of(sources, result, shot_changes, limits)
  claim borrowing.are_turns(track.turns, track.speeches)
  claim if timing.are_in_order(track.speeches) { track.turns == track.speeches }
  claim every at, layout in result {
    every subtitle in layout.subtitles {
      track.borrows_fairly(at, subtitle.time.start, subtitle.time.end)
    }
  }

  // The timing is an allowed one, and a passage is short of time only if it has to be.
  spec chosen = result.map(layout => layout.window)
  claim track.allows(chosen)
  claim every at, layout in result {
    layout.need <= layout.window.end - layout.window.start
      or track.cannot_fit(chosen, result.map(each => each.need), at)
  }

  speeches = sources.map(source => source.speech)
  turns = timing.take_turns(speeches)
  divisions =
    List.filled_by(sources.size, at => Divisions(sources[at].text, turns[at], shot_changes, limits))
  demands = divisions.map(each => each.demand())
  rooms = timing.rooms_for(speeches, turns, demands, shot_changes, limits)
  windows = timing.windows_in(rooms)
  most_times = timing.most_times(rooms)
  layouts = List.filled_by(sources.size, at => {
    divisions[at].lay_out(turns[at], windows[at], most_times[at], limits)
  })

  spec given = Track { speeches, turns, shot_changes, limits }
  prove identical(track_of(sources, layouts, shot_changes, limits), given)
  prove every at, layout in layouts {
    every subtitle in layout.subtitles {
      given.borrows_fairly(at, subtitle.time.start, subtitle.time.end)
    }
  } by {
    borrowing.window_is_fair(given, at, layout.window, subtitle.time)
  }

  spec needs = layouts.map(each => each.need)
  prove layouts.map(layout => layout.window) == windows
  prove every at, layout in layouts {
    layout.need <= layout.window.end - layout.window.start or given.cannot_fit(windows, needs, at)
  } by {
    timing.no_allowed_timing_does_better(given, rooms, windows, needs, at)
  }

  layouts
}
