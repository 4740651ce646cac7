import json
import tasks
import server/scenarios { TestClient }
import ./clients {
  Team, add_interview, add_passage, add_to_crew, book_sitting, doubt, rule, sign_up, with_server,
}

with scenarios

fn try_to_book(client: TestClient, film: Str, elder: Str) -> scenarios.Reply {
  client.post("{film}/sittings", json.object().put("elder", elder).finish())
}

test "an elder sees each occurrence with the speech around it" {
  with_server(() => {
    Team { owner, elder, elder_id, film } = Team()
    (passages, _) = add_interview(owner, film)
    sitting = book_sitting(owner, film, elder_id)
    shown = elder.get(sitting)
    expect shown.int_at("estimated_seconds") == 150 and shown.int_at("topics.0.contexts.size") == 3
    expect shown.text_at("topics.0.contexts.1.occurrence.words") == "sila"
    expect shown.text_at("topics.0.contexts.1.previous.speech") == "sila ann 0"
    expect shown.text_at("topics.0.contexts.1.passage.translation") == "weather ann 1"
    expect shown.int_at("topics.0.contexts.1.next.start_ms") == 10_000
    expect elder.get("{film}/sittings").json_at("sittings.0.expressions") == `["sila"]`

    _ = owner.delete("{passages[0]}?revision=1")
    expect elder.get(sitting).int_at("topics.0.contexts.size") == 2
  })
}

test "a sitting doesn't announce an expression that's been withdrawn" {
  with_server(() => {
    Team { owner, elder, elder_id, film } = Team()
    _ = add_interview(owner, film)
    _ = doubt(owner, film, "2")
    sitting = book_sitting(owner, film, elder_id)
    _ = owner.delete("{film}/doubts?expression=sila")
    expect elder.get(sitting).int_at("estimated_seconds") == 90
    expect elder.get("{film}/sittings").json_at("sittings.0.expressions") == `["2"]`
  })
}

test "however its doubts are withdrawn, a sitting's estimate and summary are of what's left" {
  with_server(() => {
    Team { owner, elder, elder_id, film } = Team()
    (passages, occurrences) = add_interview(owner, film)
    _ = doubt(owner, film, "2")
    sitting = book_sitting(owner, film, elder_id)
    withdrawals = [
      "{passages[0]}?revision=1",
      "{passages[2]}?revision=1",
      "{passages[1]}/occurrences/{occurrences[1]}",
      "{film}/doubts?expression=sila",
      "{film}/doubts?expression=2",
    ]

    for _ in 0..2 { _ = owner.delete(withdrawals[each(0..5)]) }

    left = owner.get("{film}/doubts")
    var seconds = 0, expressions = List<Text>()
    for at in 0..left.int_at("doubts.size") {
      seconds += 60 + 30 * left.int_at("doubts.{at}.occurrences.size")
      expressions.push(left.text_at("doubts.{at}.expression"))
    }

    expect elder.get(sitting).int_at("estimated_seconds") == seconds
    expect elder.get(sitting).int_at("topics.size") == expressions.size
    expect elder.get("{film}/sittings").json_at("sittings.0.expressions")
      == json.encode(expressions)
  })
}

test "what a sitting has no time for comes first in the next" {
  with_server(() => {
    Team { owner, elder, elder_id, film } = Team()
    (_, occurrences) = add_interview(owner, film)
    first = book_sitting(owner, film, elder_id, minutes: 2)
    expect elder.get(first).int_at("topics.0.contexts.size") == 2
    expect elder.post("{first}/close", "").status() == 204

    second = elder.get(book_sitting(owner, film, elder_id, minutes: 2))
    expect second.text_at("topics.0.contexts.0.occurrence.id") == occurrences[2]
  })
}

test "a sitting has 2 to 120 minutes, or usually 15, and may be closed twice" {
  with_server(() => {
    Team { owner, elder_id, film, .. } = Team()
    _ = add_passage(owner, film, 0, 9_000, "sila ".repeat(240), "")
    expect doubt(owner, film, "sila").size == 240
    for minutes in [1, 121] {
      asked = json.object().put("elder", elder_id).put("minutes", minutes).finish()
      expect owner.post("{film}/sittings", asked).status() == 400
    }

    (sitting, places, seconds) = match each(0..3) {
      0 => ("{film}/sittings/" + try_to_book(owner, film, elder_id).text_at("id"), 28, 900)
      1 => (book_sitting(owner, film, elder_id, minutes: 2), 2, 120)
      else => (book_sitting(owner, film, elder_id, minutes: 120), 238, 7_200)
    }

    shown = owner.get(sitting)
    expect shown.int_at("topics.0.contexts.size") == places
    expect shown.int_at("estimated_seconds") == seconds
    for _ in 0..2 { expect owner.post("{sitting}/close", "").status() == 204 }
  })
}

// Adds a passage for each of these numbers, which begins at that second, and marks its one word.
fn add_doubts(owner: TestClient, film: Str, word: Str, first: Int, last: Int) -> List<Text> {
  for number in first..=last {
    _ = add_passage(owner, film, number * 1_000, number * 1_000 + 900, word, "")
  }

  doubt(owner, film, word)
}

fn numbers(first: Int, last: Int) -> Text {
  List.filled_by(last - first + 1, at => " {first + at}").join("")
}

// Each expression with the numbers of its passages, and then the estimate.
fn agenda_of(client: TestClient, sitting: Str) -> List<Text> {
  shown = json.parse(client.get(sitting).body)
  var agenda = List<Text>()
  for topic in shown.at("topics").items() {
    var line = copy topic.at("expression").text()
    for context in topic.at("contexts").items() {
      line.add(" {context.at("passage").at("start_ms").int() / 1_000}")
    }

    agenda.push(line)
  }

  agenda + ["{shown.at("estimated_seconds").int()} s"]
}

test "a second sitting brings what's new to its elder, and repeats only in the time that's left" {
  with_server(() => {
    Team { owner, elder, elder_id, film } = Team()
    _ = sign_up("iqa")
    other = add_to_crew(owner, film, "iqa", "elder")
    ids = add_doubts(owner, film, "sila", 1, 40)
    _ = add_doubts(owner, film, "siku", 41, 45)
    _ = add_doubts(owner, film, "nanuq", 46, 48)
    first = book_sitting(owner, film, elder_id)
    expect agenda_of(owner, first) == ["sila" + numbers(1, 28), "900 s"]
    _ = rule(elder, first, "The air", ids[..10])
    _ = elder.post("{first}/close", "")

    (sila, siku, nanuq) = ("sila" + numbers(29, 40), "siku 41 42 43 44 45", "nanuq 46 47 48")
    (booked, minutes, wanted): (Text, Int, List<Text>) = match each(0..5) {
      0 => (elder_id, 15, [sila, siku, nanuq, "780 s"])
      1 => (elder_id, 21, [sila, siku, nanuq, "780 s"])
      2 => (elder_id, 22, [sila + numbers(11, 28), siku, nanuq, "1320 s"])
      3 => (elder_id, 10, [sila, nanuq, "570 s"])
      else => (other, 15, ["sila" + numbers(11, 38), "900 s"])
    }

    expect agenda_of(owner, book_sitting(owner, film, booked, minutes)) == wanted
  })
}

test "an expression's repeat isn't brought without its new places" {
  with_server(() => {
    Team { owner, elder_id, film, .. } = Team()
    _ = add_doubts(owner, film, "siku", 1, 1)
    _ = owner.post("{book_sitting(owner, film, elder_id)}/close", "")
    _ = add_doubts(owner, film, "sila", 2, 5)
    _ = add_doubts(owner, film, "siku", 6, 8)
    if each(false, true) {
      expect agenda_of(owner, book_sitting(owner, film, elder_id, 5)) == ["sila 2 3 4 5", "180 s"]
    } else {
      expect agenda_of(owner, book_sitting(owner, film, elder_id, 6))
        == ["sila 2 3 4 5", "siku 6 7 8 1", "360 s"]
    }
  })
}

test "two bookings at once don't ask about the same occurrence" {
  with_server(() => {
    Team { owner, elder_id, film, .. } = Team()
    _ = add_interview(owner, film)
    statuses =
      simulate(only: [], () => tasks.map_index(2, _ => try_to_book(owner, film, elder_id).status()))
    expect statuses.sorted() == [201, 409]
  })
}

test "a sitting is for an elder in the crew, and ends if they leave" {
  with_server(() => {
    Team { owner, elder, elder_id, film } = Team()
    _ = add_interview(owner, film)
    other = sign_up("uqi")
    other_id = add_to_crew(owner, film, "uqi", "elder")
    expect try_to_book(owner, film, "nobody").status() == 400
    expect try_to_book(elder, film, elder_id).status() == 403

    sitting = book_sitting(owner, film, elder_id)
    expect other.post("{sitting}/close", "").status() == 403
    _ = elder.delete("{film}/crew/{elder_id}")
    expect owner.get(sitting).json_at("is_open") == "false"
    expect try_to_book(owner, film, other_id).int_at("topics.0.contexts.size") == 3
  })
}
