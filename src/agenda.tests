// Each letter is an occurrence of that expression, in capitals if the elder has seen it before.
fn planned(letters: Str, minutes: Minutes) -> List<Text> {
  waiting = List.filled_by(letters.size, at => {
    letter = letters[at..at + 1]
    expression = letter.lower_ascii()
    Waiting { expression, spot: Spot { occurrence: "{at}" }, was_shown: letter != expression }
  })

  plan(waiting, minutes)
    .map(topic => topic.expression + topic.spots.map(spot => spot.occurrence).join(""))
}

test "the commonest expression comes first, and ties keep the film's order" {
  expect planned("cabab", 15) == ["a13", "b24", "c0"]
  expect planned("", 15) == []
}

test "an expression that wouldn't fit whole makes way for one that does" {
  expect planned("aaabbc", 4) == ["a012", "c5"]
}

test "an expression that overruns any sitting is brought in parts" {
  expect planned("aaaaab", 2) == ["a01"]
}

test "what the elder has left unanswered doesn't crowd out what's new" {
  expect planned("AAAb", 2) == ["b3"]
  expect planned("AAaaa", 2) == ["a23"]
  expect planned("AA", 2) == ["a01"]
}
