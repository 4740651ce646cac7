// Each letter is an occurrence of that expression, in capitals if the elder has seen it before.
fn planned(letters: Str, minutes: Minutes) -> List<Text> {
  waiting = List.filled_by(letters.size, at => {
    letter = letters[at..at + 1]
    expression = letter.lower_ascii()
    Waiting { expression, spot: Spot { occurrence: "{at}" }, was_shown: letter != expression }
  })

  plan(waiting, minutes)
    .map(topic => topic.expression + topic.spots.map(spot => spot.occurrence).join(""))
}

test "the commonest expression comes first, and ties keep the film's order" {
  expect planned("cabab", 15) == ["a13", "b24", "c0"]
  expect planned("", 15) == []
}

test "an expression that wouldn't fit whole makes way for one that does" {
  expect planned("aaabbc", 4) == ["a012", "c5"]
}

test "an expression that overruns any sitting is brought in parts" {
  expect planned("aaaaab", 2) == ["a01"]
}

test "what the elder has left unanswered doesn't crowd out what's new" {
  expect planned("AAAb", 2) == ["b3"]
  expect planned("AAaaa", 2) == ["a23"]
  expect planned("AA", 2) == ["a01"]
}

test "repeats follow in the film's order, whole, and not without their expression's new places" {
  expect planned("CBBAa", 7) == ["a43", "c0", "b12"]
  expect planned("BBBBCa", 3) == ["a5", "c4"]
  expect planned("Baaabb", 4) == ["a123"]
}

type Expression = sila | siku | nanuq | qimmiq
type ShortSitting = Int where 2 <= it <= 16

// Each place is its expression, and whether the elder has left it unanswered.
fn waiting_at(places: [(Expression, Bool)]) -> List<Waiting> {
  List.filled_by(places.size, at => {
    Waiting {
      expression: places[at].0.name,
      spot: Spot { occurrence: "{at}" },
      was_shown: places[at].1,
    }
  })
}

test "what an elder has left unanswered never changes which new places they're brought" (
  places: List<(Expression, Bool)>,
  minutes: ShortSitting,
) {
  waiting = waiting_at(places)
  new = waiting.filter(each => not each.was_shown)
  brought = plan(waiting, minutes).flat_map(topic => topic.spots)
  expect brought.filter(spot => new.any(each => each.spot == spot))
    == plan(new, minutes).flat_map(topic => topic.spots)
}

fn spots_of(waiting: [Waiting], expression: Str) -> List<Spot> {
  waiting.filter(each => each.expression == expression).map(each => each.spot)
}

fn expressions_in(waiting: [Waiting]) -> List<Text> {
  Set.of(waiting.map(each => each.expression)).keys()
}

fn fits(topics: [Topic], minutes: Int) -> Bool {
  topics.sum(topic => 2 + topic.spots.size) <= 2 * minutes
}

// A slow model, which tries each addition and sees whether the whole still fits.
fn model(waiting: [Waiting], minutes: Int) -> List<Topic> {
  new = waiting.filter(each => not each.was_shown)
  repeats = waiting.filter(each => each.was_shown)
  order = if new.is_empty() {
    expressions_in(repeats)
  } else {
    expressions_in(new).sorted_by(expression => -spots_of(new, expression).size)
  }

  var topics = List<Topic>()
  for expression in order {
    topics.push(Topic {
      expression,
      spots: spots_of(if new.is_empty() { repeats } else { new }, expression),
    })

    while topics.size == 1 and not fits(topics, minutes) { _ = topics[0].spots.pop() }

    if not fits(topics, minutes) { _ = topics.pop() }
  }

  if new.is_empty() { return topics }
  for expression in expressions_in(repeats) {
    var longer = copy topics
    if longer.all(topic => topic.expression != expression) {
      longer.push(Topic { expression, spots: [] })
    }

    edit topic = longer.first_where(each => each.expression == expression) else panic("it's there")
    if topic.spots != spots_of(new, expression) { continue }
    topic.spots.append(spots_of(repeats, expression))
    if fits(longer, minutes) { topics = longer }
  }

  topics
}

test "a plan agrees with a model" (places: List<(Expression, Bool)>, minutes: ShortSitting) {
  waiting = waiting_at(places)
  expect plan(waiting, minutes) == model(waiting, minutes)

  repeats = waiting.filter(each => each.was_shown)
  expect plan(repeats, minutes) == model(repeats, minutes)
}
