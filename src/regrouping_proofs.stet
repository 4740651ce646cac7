// Lemmas about the spaces that a join drops and adds.
part of regrouping

proof fn trimming_keeps_blankness(text: Str) {
  claim characters.shows_nothing(text.trim_end()) == characters.shows_nothing(text)
  claim characters.shows_nothing(text.trim_start()) == characters.shows_nothing(text)

  trimming_both_ends_keeps_blankness(text)
  prove text.trim_end().trim() == text.trim()
  prove text.trim_start().trim() == text.trim()
}

proof fn trimming_both_ends_keeps_blankness(text: Str) {
  claim characters.shows_nothing(text.trim()) == characters.shows_nothing(text)

  utf8_chars_trimmed(text, char => not characters.is_unseen(char))
}

proof fn spaces_part_words(head: [u8], gap: [u8], tail: [u8]) {
  require every byte in gap { byte.is_space() }
  require gap.size > 0 or head.size == 0 or tail.size == 0
  claim (head + gap + tail).word_list() == head.word_list() + tail.word_list()
}

proof fn trimming_keeps_words(text: Str) {
  claim text.trim_end().word_list() == text.word_list()
  claim text.trim_start().word_list() == text.word_list()

  spaces_part_words(text.trim_end(), text.bytes[text.trim_end().size..], [])
  spaces_part_words([], text.bytes[..text.size - text.trim_start().size], text.trim_start())
}
