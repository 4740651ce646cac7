// A film's reading limits.
import json { Json }

pub type LineLength = Int where 1 <= it <= 120
pub type LineCount = Int where 1 <= it <= 4
pub type ReadingSpeed = Int where 1 <= it <= 100
pub type ScreenTime = Int where 1 <= it <= 60_000
pub type Margin = Int where 0 <= it <= 60_000

// The defaults are usual for films in English.
pub data Limits {
  line_length: LineLength = 42,  // in characters, counting spaces
  max_lines: LineCount = 2,
  characters_per_second: ReadingSpeed = 17,
  min_duration_ms: ScreenTime = 1_000,
  max_duration_ms: ScreenTime = 7_000,
  gap_ms: Margin = 80,            // the blank screen between two subtitles
  max_lead_ms: Margin = 500,      // how long before its speech a subtitle may appear
  max_linger_ms: Margin = 1_500,  // how long after its speech a subtitle may stay
} where min_duration_ms <= max_duration_ms, "min_duration_ms is over max_duration_ms"

pub Limits is Json

// The shortest time for which a subtitle with this many characters may be shown.
pub fn Limits.reading_time(self, characters: Int) -> Int {
  max(@min_duration_ms, (characters * 1_000).ceil_div(@characters_per_second))
}

// How many characters can be read in this time.
pub fn Limits.characters_in(self, duration: Int) -> Int {
  duration * @characters_per_second / 1_000
}
