// Lemmas about splitting text into words, and joining it up again.
part of lines

proof fn joining_keeps_words(words: [Word]) {
  decreases words.size
  claim words.map(word => word.text).join(" ").word_list() == spelled(words)

  if words.size > 1 {
    spec earlier = words[..words.size - 1]
    joining_keeps_words(earlier)
  }
}

proof fn spells_words_of(words: [Word], text: [u8]) {
  require words.map(word => word.text) == text.word_list()
  claim spelled(words) == text.word_list()
}

pub proof fn lines_keep_words(lines: [Line]) {
  decreases lines.size
  claim lines.map(line => line.text).flat_map(text => text.word_list())
    == spelled(lines.flat_map(line => line.words))

  if lines.size > 0 { lines_keep_words(lines[..lines.size - 1]) }
}
