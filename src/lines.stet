// Words, and how a subtitle's words are broken into lines.
part lines_proofs

import unicode
import ./characters
import ./partition

// `length` counts the characters that a viewer sees, so a syllabic or an accented letter is one.
pub data Word { text: Text, length: Int }

// What these words come to as text, for comparing with the words of another text.
pub spec fn spelled(words: [Word]) -> [[u8]] { words.flat_map(word => word.text.word_list()) }

// A no-break space joins two words into one, which lets a translator keep a name together.
pub fn words_of(text: Str) -> List<Word> {
  claim result.map(word => word.text) == text.word_list()
  claim spelled(result) == text.word_list()

  words = text.words().map(word => Word { text: word, length: characters.count(word) })
  proof spells_words_of(words, text)
  words
}

pub type Line { pub readonly words: List<Word>, pub readonly text: Text, pub readonly length: Size }
  // The text that's served has just these words, and is what was measured.
  claim @text.word_list() == spelled(@words)
  claim @length == characters.count(@text)

fn Line.new(take words: List<Word>) -> Line {
  text = words.map(word => word.text).join(" ")
  proof joining_keeps_words(words)
  Line { words, text, length: characters.count(text) }
}

// How much it disturbs a reader if the text breaks off after a word.
pub table Break | cost: Int {
  sentence      | 0
  clause        | 50
  mid_phrase    | 150
}

const closing_marks: List<Char> = ['"', '\'', '”', '’', '»', ')', ']']

pub fn Word.break_after(self) -> Break {
  last = unicode
    .trim_where(@text, c => closing_marks.has(c) or unicode.is_default_ignorable(c))
    .char_list()
    .last()
  match last else return :mid_phrase {
    '.' | '?' | '!' | '…' | '᙮' => :sentence
    ',' | ';' | ':' | '—' => :clause
    else => :mid_phrase
  }
}

// Measures any run of some words, as if they stood on one line.
pub type Ruler { offsets: List<Int> }

pub fn Ruler.new(words: [Word]) -> Ruler {
  var offsets: List<Int> = [0]
  for at, word in words { offsets.push(offsets[at] + word.length + 1) }

  Ruler { offsets }
}

// The characters before a word, counting a space after each earlier one.
pub fn Ruler.offset(self, at: Int) -> Int { @offsets[at] }

pub fn Ruler.length(self, from: Int, to: Int) -> Int { @offsets[to] - @offsets[from] - 1 }

// Where the longest run ends that begins at `from` and has at most `length` characters. A word
// that's longer than that makes a run by itself.
pub fn Ruler.reach(self, from: Int, length: Int) -> Int {
  limit = @offsets[from] + length + 1
  farthest = @offsets.partition_point(offset => offset <= limit) - 1
  min(max(farthest, from + 1), @offsets.size - 1)
}

// This outweighs every other cost, so that no line is added for the sake of a better break.
const line_cost = 1_000_000

// Breaks words into as few lines as they need, of similar lengths, and at punctuation if it can.
pub fn wrap(words: [Word], line_length: Int) -> List<Line> {
  claim result.flat_map(line => line.words) == words

  ruler = Ruler(words)
  breaks = words.map(word => word.break_after().cost)
  parts = partition.cheapest(
    words,
    from => ruler.reach(from, line_length),
    (from, to) => {
      length = min(ruler.length(from, to), line_length)
      line_cost + 500 * length * length / (line_length * line_length) + breaks[to - 1]
    },
  )

  lines = parts.map(part => Line(part))
  proof flat_map_same(lines, line => line.words, parts, part => part)
  lines
}
