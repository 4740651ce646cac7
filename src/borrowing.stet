// The README's rules on borrowing time, for claims to use. No code calls these.
import ./limits { Limits }
import ./timing { Span }

// All that limits a film's timing. It has a speech and a turn for each passage.
pub spec data Track {
  speeches: List<Span>,
  turns: List<Span>,
  shot_changes: List<Int>,
  limits: Limits,
}

// A turn is its speech, begun no sooner than the last turn ends, and at least an instant long.
pub spec fn are_turns(turns: [Span], speeches: [Span]) -> Bool {
  turns.size == speeches.size and every at, turn in turns {
    turn.start
        == (if at == 0 { speeches[0].start } else { max(speeches[at].start, turns[at - 1].end) })
      and turn.end == max(speeches[at].end, turn.start + 1)
  }
}

// Whether a passage's first subtitle may appear at this time.
pub spec fn Track.may_appear(self, at: Int, time: Int) -> Bool {
  speech = @speeches.get(at) else return false
  max(speech.start - @limits.max_lead_ms, 0) <= time
    and (every cut in @shot_changes { not time < cut <= speech.start })
    and (if @turns.get(at - 1) is some(before) { min(before.end, speech.start) <= time })
}

// Whether its last subtitle may stay until this time, and then have its gap.
pub spec fn Track.may_stay(self, at: Int, time: Int) -> Bool {
  turn = @turns.get(at) else return false
  time <= turn.end + @limits.max_linger_ms
    and (every cut in @shot_changes { not turn.end <= cut < time })
    and (if @turns.get(at + 1) is some(next) { time + @limits.gap_ms <= next.start })
}

// A passage's window covers the end of its own speech and the gap, until the next speaker starts.
pub spec fn Track.holds_until(self, at: Int) -> Int {
  speech = @speeches.get(at) else return 0
  end = speech.end + @limits.gap_ms
  min(end, @speeches.get(at + 1)?.start else end)
}

// Whether the passages may have these windows of screen time, each of which ends with its gap.
pub spec fn Track.allows(self, windows: [Span]) -> Bool {
  windows.size == @speeches.size and timing.are_in_order(windows) and every at, window in windows {
    @may_appear(at, window.start)
      and @may_stay(at, window.end - @limits.gap_ms)
      and @holds_until(at) <= window.end
  }
}

spec fn fits(windows: [Span], needs: [Int], at: Int) -> Bool {
  windows.get(at) is some(window)
    and needs.get(at) is some(need)
    and need <= window.end - window.start
}

// Any allowed timing in which this passage fits takes the time from an earlier one that fits in
// `given`.
pub spec fn Track.cannot_fit(self, given: [Span], needs: [Int], at: Int) -> Bool {
  opaque

  every other: List<Span> {
    if @allows(other) and fits(other, needs, at) {
      any i in 0..at { fits(given, needs, i) and not fits(other, needs, i) }
    }
  }
}

// Nobody is speaking at any time from `start` until `end`.
spec fn Track.is_pause(self, start: Int, end: Int) -> Bool {
  every speech in @speeches { min(speech.end, end) <= max(speech.start, start) }
}

// What a viewer can count on. Whatever time a subtitle has before its speech or after its turn is
// a pause, within the film's limits, and in the same shot.
pub spec fn Track.borrows_fairly(self, at: Int, start: Int, end: Int) -> Bool {
  speech = @speeches.get(at) else return false
  turn = @turns.get(at) else return false
  max(speech.start - @limits.max_lead_ms, 0) <= start
    and end <= turn.end + @limits.max_linger_ms
    and @is_pause(start, speech.start)
    and @is_pause(turn.end, end)
    and every cut in @shot_changes {
      not start < cut <= speech.start and not turn.end <= cut < end
    }
}

// A window includes the gap after its last subtitle, unless it's too short for one.
pub proof fn window_is_fair(track: Track, at: Int, window: Span, shown: Span) {
  require timing.start_in_order(track.speeches), timing.are_in_order(track.turns)
  require are_turns(track.turns, track.speeches), 0 <= at < track.turns.size
  require track.may_appear(at, window.start), track.may_stay(at, window.end - track.limits.gap_ms)
  require window.start <= min(shown.start, track.turns[at].start)
  require shown.end <= max(window.end - track.limits.gap_ms, window.start + 1)
  claim track.borrows_fairly(at, shown.start, shown.end)
}
