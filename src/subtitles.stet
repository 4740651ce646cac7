// Turns a film's timed text into subtitles, and flags those that miss a limit.
import ./division { Draft }
import ./limits { Limits }
import ./lines { Line }
import ./timing { Demand, Span }

pub type Flag = line_too_long | too_many_lines | too_fast | too_brief
pub data Subtitle { time: Span, lines: List<Line>, flags: List<Flag> }

// A passage's speech, and the text to show for it.
pub data Source { speech: Span, text: Text }

pub data Layout {
  subtitles: List<Subtitle>,
  window: Span,  // the screen time that it was given
  need: Int,     // the least screen time in which it could be read
}

// A break between two lines is read as the space that it replaces.
fn character_count(lines: [Line]) -> Int { lines.sum(line => line.length) + lines.size - 1 }

fn flags_for(lines: [Line], duration: Int, limits: Limits) -> List<Flag> {
  var flags = List<Flag>()
  if lines.any(line => line.length > limits.line_length) { flags.push(:line_too_long) }
  if lines.size > limits.max_lines { flags.push(:too_many_lines) }
  if character_count(lines) > limits.characters_in(duration) { flags.push(:too_fast) }
  if duration < limits.min_duration_ms { flags.push(:too_brief) }
  flags
}

// Shows lines from the start of a slot until the gap before its end.
fn show(lines: [Line], slot: Span, limits: Limits) -> Subtitle {
  duration = (slot.end - slot.start - limits.gap_ms).clamp(1, limits.max_duration_ms)
  time = Span { start: slot.start, end: slot.start + duration }
  Subtitle { time, lines: copy lines, flags: flags_for(lines, duration, limits) }
}

fn total_need(drafts: [Draft]) -> Int { drafts.sum(draft => draft.need) }

// Cuts a window into a slot for each draft. If there's time for all of them, each begins as near
// to its cue as that allows. Otherwise they all fall short in proportion.
fn slots_for(drafts: [Draft], window: Span) -> List<Span> {
  require drafts.size <= window.end - window.start

  (total, available) = (total_need(drafts), window.end - window.start)
  var slots = List<Span>(), start = window.start, still_needed = total
  for at, draft in drafts {
    still_needed -= draft.need
    best_end = if at + 1 == drafts.size {
      window.end
    } else if total <= available {
      drafts[at + 1].cue.clamp(start + draft.need, window.end - still_needed)
    } else {
      window.end - available * still_needed / total
    }

    // Every slot gets at least a millisecond.
    end = best_end.clamp(start + 1, window.end - (drafts.size - at - 1))
    slots.push(Span { start, end })
    start = end
  }

  slots
}

fn place(drafts: [Draft], window: Span, limits: Limits) -> List<Subtitle> {
  // No word may be dropped, even if there isn't a millisecond for each subtitle.
  if drafts.size > window.end - window.start {
    return [show(drafts.flat_map(draft => draft.lines), window, limits)]
  }

  slots = slots_for(drafts, window)
  List.filled_by(drafts.size, at => show(drafts[at].lines, slots[at], limits))
}

// The two ways in which a passage may be divided.
data Divisions { natural: List<Draft>, quickest: List<Draft> }

fn Divisions.new(text: Str, turn: Span, shot_changes: [Int], limits: Limits) -> Divisions {
  words = lines.words_of(text)
  Divisions {
    natural: division.divide(words, turn, shot_changes, limits, :natural),
    quickest: division.divide(words, turn, shot_changes, limits, :quickest),
  }
}

// A passage with no text still gets a window, since its speech isn't a pause for others to borrow.
fn Divisions.demand(self) -> Demand {
  Demand { need: max(total_need(@quickest), 1), wish: max(total_need(@natural), 1) }
}

// The natural division is given up only if that's what makes the passage fit.
fn Divisions.lay_out(self, window: Span, limits: Limits) -> Layout {
  Demand { need, wish } = @demand()
  drafts = if need <= window.end - window.start < wish { @quickest } else { @natural }
  Layout { subtitles: place(drafts, window, limits), window, need }
}

// Returns a layout for each source. The sources are in order of their starts, and `shot_changes` is
// sorted.
pub fn lay_out(sources: [Source], shot_changes: [Int], limits: Limits) -> List<Layout> {
  speeches = sources.map(source => source.speech)
  turns = timing.take_turns(speeches)
  divisions =
    List.filled_by(sources.size, at => Divisions(sources[at].text, turns[at], shot_changes, limits))
  demands = divisions.map(each => each.demand())
  windows = timing.windows_in(timing.rooms_for(speeches, turns, demands, shot_changes, limits))
  List.filled_by(sources.size, at => divisions[at].lay_out(windows[at], limits))
}
