// Chooses what to bring to a sitting, so that an elder's time goes furthest.
import server/store

pub type Minutes = Int where 2 <= it <= 120

// The time allowed to talk an expression over, and to hear it in one context.
const seconds_per_topic = 60
const seconds_per_occurrence = 30

// Names an occurrence by its id alone, since a split or a join can move it to another passage.
pub data Spot { occurrence: Text }
pub Spot is store.Row { removed = ["passage"] }

pub data Topic { expression: Text, spots: List<Spot> }

pub fn Topic.seconds(self) -> Int { seconds_per_topic + seconds_per_occurrence * @spots.size }

// An occurrence that has no ruling. `was_shown` says that this elder has left it unanswered before.
pub data Waiting { expression: Text, spot: Spot, was_shown: Bool }

// The expression that's new to the elder in most places comes first, and ties keep the film's
// order.
fn topics_by_worth(waiting: [Waiting]) -> List<Topic> {
  var groups = Map<Text, List<Waiting>>()
  for each in waiting { groups.get_or_insert(each.expression, []).push(each) }

  groups.values().sorted_by(group => -group.count(each => not each.was_shown)).map(group => Topic {
    expression: group[0].expression,
    spots: group.sorted_by(each => each.was_shown).map(each => each.spot),
  })
}

// An expression is brought whole, so that the elder needn't come back to it. Only one that would
// overrun a sitting by itself is brought in parts. `waiting` is in the film's order.
pub fn plan(waiting: [Waiting], minutes: Minutes) -> List<Topic> {
  claim result.sum(topic => 60 + 30 * topic.spots.size) <= 60 * minutes

  var topics = List<Topic>(), seconds_left = 60 * minutes
  for found in topics_by_worth(waiting) {
    var topic = copy found
    if topics.is_empty() {
      topic.spots.truncate((seconds_left - seconds_per_topic) / seconds_per_occurrence)
    }

    if topic.seconds() > seconds_left { continue }
    seconds_left -= topic.seconds()
    topics.push(topic)
  }

  topics
}
