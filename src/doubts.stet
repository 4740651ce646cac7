// The routes for marking doubtful expressions, and for seeing them in groups.
import error
import json { Json }
import server/http { Request, Response, SignedIn }
import server/verbs { Verbs }
import ./access { Viewer }
import ./expressions
import ./old_data
import ./passage { is_only_marked, is_only_withdrawn, Occurrence, Passage, Question }
import ./quotas
import ./state { database, State }
import ./views { OccurrenceView }

pub fn add_routes(edit router: http.Router<Text>) {
  router.read("GET /films/:film/doubts", list)

  // These go through the whole script.
  router.with(http.Options { cpu: 3s }, group => {
    group.write("POST /films/:film/doubts", mark)
    group.write("DELETE /films/:film/doubts", withdraw_all)
  })
}

type Expression = Text
  where it.size <= 400 and not expressions.key_of(it).is_empty(),
    "must have a word, and at most 400 bytes"

data NewDoubt is Json {
  expression: Expression,
  question: Question = "",
  passages: List<Text>? = none,  // where to look, if not in the whole film
  within_words: Bool = false,
}

data Doubt is Json { expression: Text, occurrences: List<OccurrenceView> }

fn passages_to_search(state: State, viewer: Viewer, ids: List<Text>?) -> List<(Text, Passage)> {
  claim if succeeds {
    every (id, passage) in result { viewer.stored_passage(state, id) == some(passage) }
  }

  var chosen = List<(Text, Passage)>()
  for id in Set.of(ids else return viewer.script(state)) {
    chosen.push((id, viewer.passage(state, id)))
  }

  chosen
}

fn mark(caller: SignedIn<Text>, request: Request, film: Str, new: NewDoubt) -> Response {
  expression = expressions.key_of(new.expression)
  database.write(request, caller, (state, tx) => {
    viewer = access.admit(state, tx, film, :translate)
    searched = passages_to_search(state, viewer, new.passages)
    var marked = List<OccurrenceView>()
    spec before = state
    for (id, found) in searched {
      invariant viewer.edits_passages(before, state, is_only_marked)

      places = found.search(expression, new.within_words)
      if places.is_empty() { continue }

      var passage = copy found
      for (key, place) in places {
        invariant is_only_marked(found, passage)

        occurrence = passage.mark(Occurrence {
          id: tx.new_id(),
          expression: key,
          place,
          question: new.question,
        })

        marked.push(OccurrenceView(id, passage, occurrence))
      }

      prove viewer.stored_passage(before, id) == some(found) and is_only_marked(found, passage)
      state.save_passage(film, id, passage)
      prove viewer.stored_passage(state, id) == some(passage)

      // The store's rule would refuse this too, but only after a common word had filled the memory.
      quotas.check_doubts(state, film)
    }

    if marked.is_empty() {
      fail error.conflict("the speech doesn't have that expression", code: "not_spoken")
    }

    http.json_of(200, Doubt { expression, occurrences: marked })
  })
}

data DoubtList is Json { doubts: List<Doubt> }

fn list(caller: SignedIn<Text>, request: Request, film: Str) -> DoubtList {
  database.read(request, state => {
    var groups = Map<Text, List<OccurrenceView>>()
    for (id, passage) in access.admit_to_see(state, caller, film).script(state) {
      for occurrence in passage.occurrences {
        groups.get_or_insert(occurrence.expression, [])
          .push(OccurrenceView(id, passage, occurrence))
      }
    }

    DoubtList { doubts: groups.map((expression, occurrences) => Doubt { expression, occurrences }) }
  })
}

data Named is http.Query { expression: Text }

fn check_expression(text: Str) {
  _ = error.check_field(
    "expression",
    Expression.of(text),
    "it must have a word, and at most 400 bytes",
  )
}

fn withdraw_all(caller: SignedIn<Text>, request: Request, film: Str, named: Named) -> Response {
  database.write(request, caller, (state, tx) => {
    viewer = access.admit(state, tx, film, :translate)
    script = viewer.script(state)
    spellings = old_data.spellings_of(named.expression, script)
    if not spellings.has(named.expression) { check_expression(named.expression) }

    spec before = state
    for (id, found) in script {
      invariant viewer.edits_passages(before, state, is_only_withdrawn)

      var passage = copy found
      passage.withdraw_expression(spellings)
      if passage == found { continue }

      prove viewer.stored_passage(before, id) == some(found) and is_only_withdrawn(found, passage)
      state.save_passage(film, id, passage)
      prove viewer.stored_passage(state, id) == some(passage)
    }

    http.empty(204)
  })
}
