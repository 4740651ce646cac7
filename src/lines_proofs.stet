// Lemmas about splitting text into words, and joining it up again.
part of lines

proof fn splits_at_space(a: [u8], b: [u8]) {
  decreases a.size
  claim (a + " " + b).word_list() == a.word_list() + b.word_list()

  spec whole = a + " " + b
  spec start = a.word_start(0)
  if start == a.size {
    skips_spaces(a + " ", b)
  } else {
    spec end = a.word_end(start + 1)
    prove whole.word_start(0) == start
    prove whole.word_end(start + 1) == end
    prove whole[end..] == a[end..] + " " + b
    prove whole[start..end] == a[start..end]
    splits_at_space(a[end..], b)
  }
}

proof fn skips_spaces(spaces: [u8], b: [u8]) {
  require spaces.word_start(0) == spaces.size
  claim (spaces + b).word_list() == b.word_list()

  spec whole = spaces + b
  spec start = b.word_start(0)
  prove whole.word_start(0) == spaces.size + start
  if start < b.size {
    spec end = b.word_end(start + 1)
    prove whole.word_end(spaces.size + start + 1) == spaces.size + end
    prove whole[spaces.size + end..] == b[end..]
    prove whole[spaces.size + start..spaces.size + end] == b[start..end]
  }
}

proof fn joining_keeps_words(words: [Word]) {
  decreases words.size
  claim words.map(word => word.text).join(" ").word_list() == spelled(words)

  if words.size > 1 {
    spec earlier = words[..words.size - 1]
    joining_keeps_words(earlier)
    splits_at_space(earlier.map(word => word.text).join(" "), words[words.size - 1].text)
  }
}

proof fn words_are_whole(text: [u8]) {
  decreases text.size
  claim every word in text.word_list() { word.word_list() == [word] }

  spec start = text.word_start(0)
  if start < text.size {
    spec end = text.word_end(start + 1)
    spec word = text[start..end]
    prove word.word_start(0) == 0 and word.word_end(1) == word.size
    prove word.word_list() == [word]
    words_are_whole(text[end..])
  }
}

proof fn spells_words_of(words: [Word], text: [u8]) {
  require words.map(word => word.text) == text.word_list()
  claim spelled(words) == text.word_list()

  words_are_whole(text)
  spells_whole_words(words)
}

proof fn spells_whole_words(words: [Word]) {
  require every word in words { word.text.word_list() == [word.text] }
  claim spelled(words) == words.map(word => word.text)
}

pub proof fn lines_keep_words(lines: [Line]) {
  decreases lines.size
  claim lines.map(line => line.text).flat_map(text => text.word_list())
    == spelled(lines.flat_map(line => line.words))

  if lines.size > 0 { lines_keep_words(lines[..lines.size - 1]) }
}
