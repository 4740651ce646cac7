test count {
  "Igloo\u{ad}lik Bay\u{200e}" => 12
  "\u{feff}\u{200d}\u{3164}"   => 0
  "a \u{200b} b\u{a0}"         => 5
  "e\u{ad}\u{301}"             => 1
  "\u{200d}\u{1f467}"          => 1
  "\u{1f469}\u{200b}\u{1f467}" => 2
}

test "an emoji is one character, however it's put together" {
  emoji = each(
    "\u{1f469}\u{200d}\u{1f467}\u{200d}\u{1f466}",
    "\u{1f469}\u{1f3fd}\u{200d}\u{2695}\u{fe0f}",
    "\u{1f3f3}\u{fe0f}\u{200d}\u{1f308}",
    "\u{1f642}\u{200d}\u{2194}\u{fe0f}",
    "\u{1f1ec}\u{1f1f1}",
    "\u{1f3f4}\u{e0067}\u{e0062}\u{e0073}\u{e0063}\u{e0074}\u{e007f}",
    "1\u{fe0f}\u{20e3}",
  )

  expect count("a\u{ad}{emoji}{emoji}") == 3
}
