// Gives each passage of speech a window of screen time, borrowing from the pauses around it.
//
// Times are milliseconds from the film's start. A window includes the gap after its last subtitle,
// so one window may begin just where another ends.
import ./borrowing { Track }
import ./limits { Limits }

pub data Span { start: Int, end: Int } where start < end

pub spec fn are_in_order(spans: [Span]) -> Bool {
  every j in 0..spans.size {
    every i in 0..j { spans[i].end <= spans[j].start }
  }
}

pub spec fn start_in_order(speeches: [Span]) -> Bool {
  every j in 0..speeches.size {
    every i in 0..j { speeches[i].start <= speeches[j].start }
  }
}

// A passage's turn is its speech, less whatever an earlier speaker is still talking over. One
// that's talked over to its end gets an instant after that.
pub fn take_turns(speeches: [Span]) -> List<Span> {
  proved require start_in_order(speeches)
  claim borrowing.are_turns(result, speeches) and are_in_order(result)

  var turns = List<Span>()
  for speech in speeches {
    start = max(speech.start, turns.last()?.end else speech.start)
    turns.push(Span { start, end: max(speech.end, start + 1) })
  }

  turns
}

// The screen time that a passage asks for. It can be read in `need`, and reads best in `wish`.
pub data Demand { need: Int, wish: Int } where 1 <= need <= wish

// Where a passage's window may lie.
pub data Room {
  earliest: Int,    // It may start this early.
  usual: Span,      // It starts and ends here if nobody borrows.
  held_until: Int,  // No other passage may borrow the time before this.
  latest: Int,      // It may end this late.
  demand: Demand,
} where earliest <= usual.start and held_until <= usual.end <= latest

// No room reaches into the next one's turn.
pub spec fn leave_turns_free(rooms: [Room]) -> Bool {
  every i in 1..rooms.size { rooms[i - 1].latest <= rooms[i].usual.start }
}

// Each room has all the time that the rules on borrowing allow, and no more.
pub spec fn are_rooms_of(rooms: [Room], track: Track) -> Bool {
  rooms.size == track.speeches.size and every at, room in rooms {
    room.held_until == track.holds_until(at)
      and track.may_appear(at, room.earliest)
      and not track.may_appear(at, room.earliest - 1)
      and track.may_stay(at, room.latest - track.limits.gap_ms)
      and not track.may_stay(at, room.latest - track.limits.gap_ms + 1)
  }
}

// Borrowing stops at a shot change, at another passage's turn, and at the film's limits on it.
// The three lists have an item for each passage.
pub fn rooms_for(
  speeches: [Span],
  turns: [Span],
  demands: [Demand],
  shot_changes: [Int],
  limits: Limits,
) -> List<Room> {
  proved require shot_changes.is_sorted(), borrowing.are_turns(turns, speeches)
  claim result.size == speeches.size and leave_turns_free(result)
  claim are_rooms_of(result, Track { speeches, turns, shot_changes, limits })
  claim every at, room in result {
    room.usual.start == turns[at].start and room.demand == demands[at]
  }

  List.filled_by(speeches.size, at => {
    (speech, turn) = (speeches[at], turns[at])
    var earliest = max(speech.start - limits.max_lead_ms, 0)
    if shot_changes[..shot_changes.partition_point(cut => cut <= speech.start)].last()
        is some(cut) {
      earliest = max(earliest, cut)
    }

    if at > 0 {
      earliest = max(earliest, min(turns[at - 1].end, speech.start))
    }

    var latest = turn.end + limits.max_linger_ms + limits.gap_ms
    if shot_changes.get(shot_changes.partition_point(cut => cut < turn.end)) is some(cut) {
      latest = min(latest, cut + limits.gap_ms)
    }

    var held_until = speech.end + limits.gap_ms
    if at + 1 < speeches.size {
      latest = min(latest, turns[at + 1].start)
      held_until = min(held_until, speeches[at + 1].start)
    }

    usual = Span { start: turn.start, end: min(turn.end + limits.gap_ms, latest) }
    Room { earliest, usual, held_until, latest, demand: demands[at] }
  })
}

// The soonest that a window can end if it opens at `start`. A passage that can't be read in any
// case lays no claim to the pause after it, which may be all that the next one needs.
fn Room.soonest_end(self, start: Int) -> Int {
  read_by = start + @demand.need
  max(@held_until, if read_by <= @latest { read_by } else { start + 1 })
}

spec fn soonest_start(rooms: [Room], at: Int) -> Int {
  decreases at

  room = rooms.get(at) else return 0
  before = rooms.get(at - 1) else return room.earliest
  start = soonest_start(rooms, at - 1)
  read_by = start + if start + before.demand.need <= before.latest { before.demand.need } else { 1 }
  max(room.earliest, max(before.held_until, read_by))
}

spec fn can_fit(rooms: [Room], at: Int) -> Bool {
  rooms.get(at) is some(room) and soonest_start(rooms, at) + room.demand.need <= room.latest
}

// The soonest that each window can open, if all the earlier ones hurry.
fn soonest_starts(rooms: [Room]) -> List<Int> {
  claim result.size == rooms.size
    and every i in 0..rooms.size { result[i] == soonest_start(rooms, i) }

  var starts = List<Int>()
  for at, room in rooms {
    free_from = if at == 0 { room.earliest } else { rooms[at - 1].soonest_end(starts[at - 1]) }
    starts.push(max(room.earliest, free_from))
  }

  starts
}

// The most time that each passage would be given if it needed that. One that needs even more may
// have less, since it lays no claim to the time after it.
pub fn most_times(rooms: [Room]) -> List<Int> {
  claim result.size == rooms.size
    and every i in 0..rooms.size { (rooms[i].demand.need <= result[i]) == can_fit(rooms, i) }

  starts = soonest_starts(rooms)
  List.filled_by(rooms.size, at => rooms[at].latest - starts[at])
}

// The window that keeps closest to the speech, between `soonest` and `limit`. It stays on after
// the speech for more time, and only comes early if that isn't enough.
fn Room.window(self, soonest: Int, limit: Int) -> Span {
  end = min(limit, max(@usual.end, @usual.start + @demand.wish))
  Span { start: max(soonest, min(@usual.start, end - @demand.wish)), end }
}

spec fn is_within(window: Span, room: Room) -> Bool {
  room.earliest <= window.start and room.held_until <= window.end <= room.latest
}

// Whether these windows would be an allowed timing.
pub spec fn is_timing(windows: [Span], rooms: [Room]) -> Bool {
  windows.size == rooms.size
    and are_in_order(windows)
    and every i in 0..rooms.size { is_within(windows[i], rooms[i]) }
}

spec fn is_enough(window: Span, room: Room) -> Bool {
  window.end - window.start >= room.demand.need
}

// Returns a window in each room. Working backward from the soonest starts lets a passage take any
// time that the earlier ones can spare, even if they have to borrow in turn.
pub fn windows_in(rooms: [Room]) -> List<Span> {
  proved require leave_turns_free(rooms)
  claim is_timing(result, rooms)
  claim every i in 0..rooms.size { result[i].start <= rooms[i].usual.start }
  claim every i in 0..rooms.size { is_enough(result[i], rooms[i]) == can_fit(rooms, i) }

  starts = soonest_starts(rooms)

  // However much the earlier passages borrow, each can still start with its own turn.
  prove every i in 0..rooms.size { starts[i] <= rooms[i].usual.start }

  var windows = rooms.map(room => room.usual)
  for at, room in reverse rooms {
    invariant every i in at..rooms.size {
      starts[i] <= windows[i].start <= rooms[i].usual.start
        and is_within(windows[i], rooms[i])
        and is_enough(windows[i], rooms[i]) == can_fit(rooms, i)
    }

    limit = if at + 1 < rooms.size { min(room.latest, windows[at + 1].start) } else { room.latest }
    windows[at] = room.window(starts[at], limit)
  }

  windows
}

// A passage is short of time only if no timing that the film's speech, shot changes and limits
// allow has enough for it, without taking that from an earlier passage which has enough.
pub proof fn no_allowed_timing_does_better(
  track: Track,
  rooms: [Room],
  windows: [Span],
  needs: [Int],
  at: Int,
) {
  require are_rooms_of(rooms, track), leave_turns_free(rooms), 0 <= at < rooms.size
  require needs == rooms.map(room => room.demand.need), windows.size == rooms.size
  require every i in 0..rooms.size { is_enough(windows[i], rooms[i]) == can_fit(rooms, i) }
  claim is_enough(windows[at], rooms[at]) or track.cannot_fit(windows, needs, at)

  prove every other: List<Span> {
    if track.allows(other) {
      soonest_start(rooms, at) <= other[at].start
        or any i in 0..at { can_fit(rooms, i) and not is_enough(other[i], rooms[i]) }
    }
  } by {
    none_starts_sooner(rooms, other, at)
  }
}

proof fn none_starts_sooner(rooms: [Room], other: [Span], at: Int) {
  require is_timing(other, rooms), 0 <= at < rooms.size
  claim soonest_start(rooms, at) <= other[at].start
    or any i in 0..at { can_fit(rooms, i) and not is_enough(other[i], rooms[i]) }

  if at > 0 { none_starts_sooner(rooms, other, at - 1) }
}
