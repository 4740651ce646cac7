// Divides a passage's words into subtitles, which have no times yet.
import ./limits { Limits }
import ./lines { Line, Ruler, Word }
import ./partition
import ./timing { Span }

pub data Draft {
  lines: List<Line>,
  cue: Int,   // when it would best appear
  need: Int,  // the screen time that it takes to read, and the gap after it
}

// Whether to divide where the text reads best, or so that it takes the least screen time.
pub type Aim = natural | quickest

// A shot change this close to the start of a word counts as falling there.
const shot_change_reach_ms = 500

// These are on the scale of `Break.cost`.
const subtitle_cost = 100
const shot_change_bonus = 300

// This outweighs the others for the longest speech. The quickest division doesn't need it, since a
// subtitle that shows nothing only takes time.
const empty_cost = 100_000_000

// One millisecond of screen time outweighs all other costs when the aim is :quickest.
const millisecond_cost = 1_000_000_000

// The moment at which a word begins.
data Cue { time: Int, is_shot_change: Bool = false }

// Returns a cue for each word, and one for the end. Only the passage is timed, so this takes its
// words to be spoken at an even pace.
fn cues_for(ruler: Ruler, word_count: Int, turn: Span, shot_changes: [Int]) -> List<Cue> {
  times = List.filled_by(word_count + 1, at => {
    turn.start + (turn.end - turn.start) * ruler.offset(at) / ruler.offset(word_count)
  })

  var cues = times.map(time => Cue { time })
  for cut in shot_changes[shot_changes.partition_point(cut => cut <= turn.start)..] {
    if cut >= turn.end { break }
    after = times.partition_point(time => time < cut)
    nearest = if times[after] - cut < cut - times[after - 1] { after } else { after - 1 }
    if 0 < nearest < word_count and (times[nearest] - cut).abs() <= shot_change_reach_ms {
      cues[nearest] = Cue { time: cut, is_shot_change: true }
    }
  }

  cues
}

// Where the longest subtitle ends that begins at the word `from`.
fn reach(ruler: Ruler, from: Int, limits: Limits) -> Int {
  var to = from
  for _ in 0..limits.max_lines { to = ruler.reach(to, limits.line_length) }

  min(to, ruler.reach(from, limits.characters_in(limits.max_duration_ms)))
}

// One word may take longer to read than any subtitle may stay, and more time wouldn't help it.
fn need_for(characters: Int, limits: Limits) -> Int {
  min(limits.reading_time(characters), limits.max_duration_ms) + limits.gap_ms
}

// How badly a subtitle suits its speech. Fuller ones cost more, which evens their lengths out.
fn awkwardness(characters: Int, spoken_ms: Int, limits: Limits) -> Int {
  capacity = limits.line_length * limits.max_lines
  fullness = min(characters, capacity)
  subtitle_cost
    + 100 * fullness * fullness / (capacity * capacity)
    + max(limits.min_duration_ms - spoken_ms, 0) / 2
    + max(spoken_ms - limits.max_duration_ms, 0) / 10
}

pub spec fn words_in(drafts: [Draft]) -> [Word] {
  drafts.flat_map(draft => draft.lines.flat_map(line => line.words))
}

pub fn divide(
  words: [Word],
  turn: Span,
  shot_changes: [Int],
  limits: Limits,
  aim: Aim,
) -> List<Draft> {
  proved require shot_changes.is_sorted()
  claim words_in(result) == words

  if words.is_empty() { return [] }

  ruler = Ruler(words)
  cues = cues_for(ruler, words.size, turn, shot_changes)
  breaks = words.map(word => word.break_after().cost)
  parts = partition.cheapest(
    words,
    from => reach(ruler, from, limits),
    (from, to) => {
      characters = ruler.length(from, to)
      cost = awkwardness(characters, cues[to].time - cues[from].time, limits)
        + breaks[to - 1]
        - if cues[to].is_shot_change { shot_change_bonus } else { 0 }
      is_only_spaces = characters == to - from - 1
      match aim {
        :natural => cost + if is_only_spaces { empty_cost } else { 0 }
        :quickest => cost + need_for(characters, limits) * millisecond_cost
      }
    },
  )

  var drafts = List<Draft>(), from = 0
  for at, part in parts {
    invariant words_in(drafts) == parts[..at].flat_map(each => each)

    need = need_for(ruler.length(from, from + part.size), limits)
    drafts.push(Draft { lines: lines.wrap(part, limits.line_length), cue: cues[from].time, need })
    from += part.size
  }

  drafts
}
