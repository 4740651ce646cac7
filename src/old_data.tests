// Tests of searching, splitting, joining and withdrawing what earlier versions stored. These make
// that data by hand. The scripts test/before_*.py open data that those versions really saved.
import json { Json }
import unicode
import server/http
import server/saved_state
import server/scenarios { TestClient }
import server/verbs { Verbs }
import ./access
import ./clients { Team, add_film, add_passage, book_sitting, doubt, rule, sign_up }
import ./main
import ./regrouping { Join, Split }
import ./samples { marks, plain_occurrence, plain_passage }
import ./speech_model { Joint, Piece, Said, SaidWord, places_in_model, plain, typed }
import ./state { database }

// The search as it was when only spaces parted words, and Unicode said what's punctuation.
fn old_words(text: Str) -> List<SaidWord> {
  text.split(' ').map(word => SaidWord {
    typed: "{word} ",
    plain: unicode.name_key(unicode.trim_where(word, c => unicode.is_punctuation_or_symbol(c))),
  })
}

fn marked_of_old(speech: Str, key: Str, places: [Place]) -> Passage {
  occurrences = places.map(place => plain_occurrence("old {place.from}", key, place.from, place.to))
  Passage { ..plain_passage(speech), occurrences }
}

// Marks an expression as the route does, and returns the ids that it would reply with.
fn Passage.doubt(edit self, expression: Str, within_words: Bool) -> List<Text> {
  var ids = List<Text>()
  for (key, place) in @search(expressions.key_of(expression), within_words) {
    ids.push(@mark(plain_occurrence("{@occurrences.size}", key, place.from, place.to)).id)
  }

  ids
}

test "a place that was marked in part of a repetition isn't marked again, but the next one is" {
  var repeated = marked_of_old("aa,ii ii ii", "ii ii", [Place { from: 6, to: 11 }])
  expect repeated.doubt("ii ii", false) == ["old 6"]

  var run_on = marked_of_old("sila una,sila una", "sila una", [Place { from: 0, to: 13 }])
  expect run_on.doubt("sila una", false) == ["old 0", "1"]
}

test "after any earlier search, a doubt reaches each place, and marks none twice" (
  said: Said,
  first: Piece,
  second: (Joint, Piece)?,
  was_within: Bool,
  within_words: Bool,
) {
  speech = typed(said.words()).replace("'", "’").first_bytes(4_000)
  wanted = Said { first, rest: if second is some(more) { [more] } else { [] } }.words()
  old_wanted = old_words(typed(wanted).replace("'", "’")).filter(word => not word.plain.is_empty())
  if old_wanted.is_empty() { return }
  listed = plain(old_wanted)
  was = marked_of_old(speech, listed, places_in_model(old_wanted, old_words(speech), was_within))

  var now = copy was
  ids = now.doubt(listed, within_words)
  expect Set.of(ids).size == ids.size and now.occurrences.starts_with(was.occurrences)
  for place in expressions.find(expressions.key_of(listed), speech, within_words) {
    expect now.occurrences.any(each => ids.has(each.id) and each.place.overlaps(place))
  }

  // None is inside an old one, and there are no more of them than the times that it's spoken.
  for added in now.occurrences[was.occurrences.size..] {
    expect not was.occurrences.any(
      each => each.place.from <= added.place.from and added.place.to <= each.place.to
    )
  }

  // An old one that was found by dropping an ampersand may not be such a time.
  spoken = now.occurrences.count(
    each => expressions.key_of(speech[each.place.from..each.place.to])
      .contains(expressions.key_of(listed))
  )
  expect spoken <= expressions.find(expressions.key_of(listed), speech, true).size
  expect now.doubt(listed, within_words) == ids
}

fn split_after(whole: Passage, speech: Str) -> (Passage, Passage) {
  regrouping.split(whole, Split { revision: 1, until_ms: 4_000, speech })
}

fn joined(first: Passage, second: Passage) -> Passage {
  regrouping.join(first, second, Join { revision: 1, next: "", next_revision: 1 }, true)
}

test "an occurrence isn't split, even one that an earlier search took for one word" {
  var whole = plain_passage("sila,sila una")
  whole.occurrences.push(plain_occurrence("o", "sila", 0, 9))

  expect split_after(whole, "sila,") fails :splits_occurrence
  expect marks(split_after(whole, "sila,sila").0) == ["[o:sila,sila]"]
}

test "an invisible character that an early version marked isn't lost" {
  var invisible = plain_passage("\u{200b}")
  invisible.occurrences.push(plain_occurrence("o", "\u{200b}", 0, 3))

  expect marks(joined(plain_passage("ii"), invisible)) == ["ii [o:\u{200b}]"]
  expect marks(joined(invisible, plain_passage("ii"))) == ["[o:\u{200b}] ii"]
  expect split_after(invisible, "") fails :splits_occurrence
}

data OldKey is Json { expression: Text }

// Marks the whole of a passage's speech, under a key that today's search would never make.
fn mark_under_old_key(
  caller: http.SignedIn<Text>,
  request: http.Request,
  film: Str,
  id: Str,
  key: OldKey,
) -> http.Response {
  database.write(request, caller, (state, tx) => {
    var marked = access.admit(state, tx, film, :translate).passage(state, id)
    occurrence = plain_occurrence(tx.new_id(), key.expression, 0, marked.speech.size)
    marked.occurrences.push(occurrence)
    state.save_passage(film, id, marked)
    http.text(200, occurrence.id)
  })
}

fn add_routes_with_old_keys(edit router: http.Router<Text>) {
  main.add_routes(edit router)
  router.write("POST /films/:film/passages/:id/old_key", mark_under_old_key)
}

fn serve_with_old_keys() {
  with saved_state.Store = database.open() {
    http.serve(
      "127.0.0.1",
      8090,
      http.Config {},
      main.sign_in,
      http.coded_errors,
      add_routes_with_old_keys,
      store: database.upkeep(),
    )
  }
}

// The server, with one more route that stores occurrences as earlier versions did.
fn main_with_old_keys() -> u8 {
  serve_with_old_keys() catch _ { return 1 }
  0
}

// Adds a passage whose speech is marked under this key, and returns the occurrence's id.
fn add_old_occurrence(owner: TestClient, film: Str, speech: Str, expression: Str) -> Text {
  path = add_passage(owner, film, 0, 3_000, speech, "")
  owner.post("{path}/old_key", json.encode(OldKey { expression })).body
}

test "occurrences under an old spelling keep their ids and rulings, and can be withdrawn"
    with scenarios {
  scenarios.run(main_with_old_keys, () => {
    Team { owner, elder, elder_id, film } = Team()
    ids = List.filled_by(2, _ => add_old_occurrence(owner, film, "ma’na", "ma’na"))
    expect rule(elder, book_sitting(owner, film, elder_id), "now", [ids[0]]).status() == 201
    stored = owner.get("{film}/passages").body

    expect doubt(owner, film, "ma'na") == ids
    expect owner.get("{film}/passages").body == stored
    again = owner.post("{film}/doubts", `{"expression":"ma'na","question":"Now?"}`)
    expect again.text_at("occurrences.0.ruling.meaning") == "now"
    expect again.text_at("occurrences.1.question") == "Now?"

    expect owner.delete("{film}/doubts?expression={"ma’na".percent_encode()}").status() == 204
    left = owner.get("{film}/doubts")
    expect left.int_at("doubts.size") == 1 and left.int_at("doubts.0.occurrences.size") == 1
    expect left.text_at("doubts.0.occurrences.0.id") == ids[0]
  })
}

test "words that were marked as one aren't marked again now that they're two" with scenarios {
  scenarios.run(main_with_old_keys, () => {
    ann = sign_up("ann")
    film = add_film(ann)

    // A search within words gave these.
    ids = ["sila—una", "sila,sila"].map(speech => add_old_occurrence(ann, film, speech, "sila"))
    expect doubt(ann, film, "sila") == ids
    expect ann.get("{film}/doubts").int_at("doubts.0.occurrences.size") == 2
  })
}

test "whatever an occurrence is listed under withdraws it, even if that's no expression today"
    with scenarios {
  scenarios.run(main_with_old_keys, () => {
    ann = sign_up("ann")
    film = add_film(ann)
    _ = add_old_occurrence(ann, film, "\u{2bc}\u{2bc}", "\u{2bc}\u{2bc}")

    // The last is over 400 bytes, which a key can be since İ is longer in lower case.
    listed = each("sila—una", "asij\u{ad}jiqtuq", "\u{2bc}", "i\u{307}".repeat(200))
    _ = add_old_occurrence(ann, film, listed, listed)
    expect ann.delete("{film}/doubts?expression={listed.percent_encode()}").status() == 204
    expect ann.get("{film}/doubts").int_at("doubts.size") == 1

    expect ann.delete("{film}/doubts?expression=%3F").text_at("field") == "expression"
    expect ann.delete("{film}/doubts?expression={"a".repeat(401)}").status() == 400
  })
}
