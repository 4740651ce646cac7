// Gives each passage of speech a window of screen time, borrowing from the pauses around it.
//
// Times are milliseconds from the film's start. A window includes the gap after its last subtitle,
// so one window may begin just where another ends.
import ./limits { Limits }

pub data Span { start: Int, end: Int } where start < end

pub spec fn are_in_order(spans: [Span]) -> Bool {
  every i in 1..spans.size { spans[i - 1].end <= spans[i].start }
}

// A passage's turn is its speech, less whatever an earlier speaker is still talking over. One
// that's talked over to its end gets an instant after that. The speeches are in order of their
// starts.
pub fn take_turns(speeches: [Span]) -> List<Span> {
  var turns = List<Span>()
  for speech in speeches {
    start = max(speech.start, turns.last()?.end else speech.start)
    turns.push(Span { start, end: max(speech.end, start + 1) })
  }

  turns
}

// The screen time that a passage asks for. It can be read in `need`, and reads best in `wish`.
pub data Demand { need: Int, wish: Int } where 1 <= need <= wish

// Where a passage's window may lie.
pub data Room {
  earliest: Int,    // It may start this early.
  turn: Span,       // It starts and ends here if nobody borrows.
  held_until: Int,  // No other passage may borrow the time before this.
  latest: Int,      // It may end this late.
  demand: Demand,
} where earliest <= turn.start and turn.end <= latest and held_until <= latest

// Borrowing stops at a shot change, at the next passage's turn, and at the film's limits on it.
// The three lists have an item for each passage, and `shot_changes` is sorted.
pub fn rooms_for(
  speeches: [Span],
  turns: [Span],
  demands: [Demand],
  shot_changes: [Int],
  limits: Limits,
) -> List<Room> {
  List.filled_by(speeches.size, at => {
    (speech, turn) = (speeches[at], turns[at])
    var earliest = max(speech.start - limits.max_lead_ms, 0)
    if shot_changes[..shot_changes.partition_point(cut => cut <= speech.start)].last()
        is some(cut) {
      earliest = max(earliest, cut)
    }

    var latest = turn.end + limits.max_linger_ms + limits.gap_ms
    if shot_changes.get(shot_changes.partition_point(cut => cut < turn.end)) is some(cut) {
      latest = min(latest, cut + limits.gap_ms)
    }

    var held_until = speech.end + limits.gap_ms
    if at + 1 < speeches.size {
      latest = min(latest, turns[at + 1].start)
      held_until = min(held_until, speeches[at + 1].start)
    }

    Room { earliest, turn, held_until, latest, demand: demands[at] }
  })
}

// The soonest that a window can end if it opens at `start`. A passage that can't be read in any
// case lays no claim to the pause after it, which may be all that the next one needs.
fn Room.soonest_end(self, start: Int) -> Int {
  read_by = start + @demand.need
  max(@held_until, if read_by <= @latest { read_by } else { start + 1 })
}

// The soonest that each window can open, if all the earlier ones hurry.
fn soonest_starts(rooms: [Room]) -> List<Int> {
  var starts = List<Int>()
  for at, room in rooms {
    free_from = if at == 0 { room.earliest } else { rooms[at - 1].soonest_end(starts[at - 1]) }
    starts.push(max(room.earliest, free_from))
  }

  starts
}

// The window that keeps closest to the speech, between `soonest` and `limit`. It stays on after
// the speech for more time, and only comes early if that isn't enough.
fn Room.window(self, soonest: Int, limit: Int, gap: Int) -> Span {
  end = min(limit, max(@turn.end + gap, @turn.start + @demand.wish))
  Span { start: max(soonest, min(@turn.start, end - @demand.wish)), end }
}

// Returns a window in each room. Working backward from the soonest starts lets a passage take any
// time that the earlier ones can spare, even if they have to borrow in turn.
pub fn windows_in(rooms: [Room], gap: Int) -> List<Span> {
  starts = soonest_starts(rooms)
  var windows = rooms.map(room => room.turn)
  for at, room in reverse rooms {
    limit = if at + 1 < rooms.size { min(room.latest, windows[at + 1].start) } else { room.latest }
    windows[at] = room.window(starts[at], limit, gap)
  }

  windows
}
