// What earlier versions stored that today's never would, and the code that allows for it. Nothing
// rewrites such data, so any film may still hold:
//
// - An occurrence whose key isn't what `expressions.key_of` makes today. It may have another
//   apostrophe, an invisible character or a mark between words, as in `sila—una`. It may not even
//   be a valid expression now.
// - An occurrence whose place has more words than its expression, because only spaces parted words.
//   So one occurrence of `sila` may be on all of `sila—una`, or of `sila,sila`.
// - An occurrence on an invisible character, in a speech that's blank. `changes.said_in` allows for
//   this separately, since it checks the code here.
// - A short form on a translation of only invisible characters, which is blank now. This needs no
//   code, as `Passage.subtitle_text` shows any short form.
// - A sitting that names each occurrence's passage. `agenda.Spot` has the store drop that field.
//
// Each function says what it would come to without old data.
import ./expressions { Place }
import ./passage { Occurrence, Passage }

// Without old data, this is `stored == key`.
fn is_same_expression(stored: Str, key: Str) -> Bool {
  not key.is_empty() and (stored == key or expressions.key_of(stored) == key)
}

// Where the expression is spoken inside a place that was stored for it. Without old data, that's
// the whole place.
fn find_inside(key: Str, speech: Str, stored: Place) -> List<Place> {
  require not key.is_empty()

  expressions.find(key, speech[stored.from..stored.to], within_words: true)
    .map(place => Place { from: stored.from + place.from, to: stored.from + place.to })
}

// Each occurrence of this expression, with the places that it stands for. Without old data, they're
// the occurrences with this key, each with its own place.
pub fn marked_places(passage: Passage, key: Str) -> List<(Occurrence, List<Place>)> {
  require not key.is_empty()

  passage.occurrences
    .filter(each => is_same_expression(each.expression, key))
    .map(each => (each, find_inside(key, passage.speech, each.place)))
}

// The keys under which a film lists this expression. An old one names its own occurrences, whatever
// it is. Without old data, there's at most one, which is the expression's key.
pub fn spellings_of(named: Str, script: [(Text, Passage)]) -> Set<Text> {
  var listed =
    Set.of(script.flat_map(((_, passage)) => passage.occurrences.map(each => each.expression)))
  key = expressions.key_of(named)
  listed.retain(each => each == named or is_same_expression(each, key))
  listed
}

// What a join keeps of a passage's speech. Without old data, it drops any that's blank.
pub fn speech_to_join(passage: Passage) -> Str {
  if passage.occurrences.is_empty() and passage.speech.is_blank() { "" } else { passage.speech }
}
