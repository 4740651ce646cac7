// Chooses what to bring to a sitting, so that an elder's time goes furthest.
import server/store

pub type Minutes = Int where 2 <= it <= 120

// The time allowed to talk an expression over, and to hear it in one context.
const seconds_per_topic = 60
const seconds_per_occurrence = 30

// Names an occurrence by its id alone, since a split or a join can move it to another passage.
pub data Spot { occurrence: Text }
pub Spot is store.Row { removed = ["passage"] }

pub data Topic { expression: Text, spots: List<Spot> }

pub fn Topic.seconds(self) -> Int { seconds_per_topic + seconds_per_occurrence * @spots.size }

// An occurrence that has no ruling. `was_shown` says that this elder has left it unanswered before.
pub data Waiting { expression: Text, spot: Spot, was_shown: Bool }

// A topic for each expression, in the order of their first places.
fn topics_of(waiting: [Waiting]) -> List<Topic> {
  var groups = Map<Text, List<Spot>>()
  for each in waiting { groups.get_or_insert(each.expression, []).push(each.spot) }

  groups.map((expression, spots) => Topic { expression, spots })
}

// An expression is brought whole, so that the elder needn't come back to it. Only one that would
// overrun a sitting by itself is brought in parts.
fn fill(wanted: [Topic], minutes: Minutes) -> List<Topic> {
  claim result.sum(topic => 60 + 30 * topic.spots.size) <= 60 * minutes

  var topics = List<Topic>(), seconds_left = 60 * minutes
  for found in wanted {
    var topic = copy found
    if topics.is_empty() {
      topic.spots.truncate((seconds_left - seconds_per_topic) / seconds_per_occurrence)
    }

    if topic.seconds() > seconds_left { continue }
    seconds_left -= topic.seconds()
    topics.push(topic)
  }

  topics
}

// What's new to the elder is chosen first, commonest first, and repeats get only the time that's
// left. `waiting` is in the film's order.
pub fn plan(waiting: [Waiting], minutes: Minutes) -> List<Topic> {
  claim result.sum(topic => 60 + 30 * topic.spots.size) <= 60 * minutes

  new = topics_of(waiting.filter(each => not each.was_shown))
  repeats = topics_of(waiting.filter(each => each.was_shown))
  if new.is_empty() { return fill(repeats, minutes) }

  has_new = Set.of(new.map(topic => topic.expression))
  var topics = fill(new.sorted_by(topic => -topic.spots.size), minutes)
  var seconds_left = 60 * minutes - topics.sum(topic => topic.seconds())
  for repeat in repeats {
    if topics.find_where(topic => topic.expression == repeat.expression) is some(at) {
      // If only some of its new places were brought, they've left no time.
      seconds = seconds_per_occurrence * repeat.spots.size
      if seconds > seconds_left { continue }
      seconds_left -= seconds
      topics[at].spots.extend(repeat.spots)
    } else if not has_new.has(repeat.expression) and repeat.seconds() <= seconds_left {
      seconds_left -= repeat.seconds()
      topics.push(repeat)
    }
  }

  topics
}
