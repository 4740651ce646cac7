// The route that saves a passage's translation and its short form.
import json { Json }
import server/http { Request, Response, SignedIn }
import server/verbs { Verbs }
import ./characters
import ./passage { Prose }
import ./passages

pub fn add_routes(edit router: http.Router<Text>) {
  router.write("PUT /films/:film/passages/:id/translation", save)
}

data Wording { revision: Int, translation: Prose, shortened: Prose? = none }
  where shortened is not some(text)
      or characters.shows_nothing(text)
      or not characters.shows_nothing(translation), "there's no translation to shorten"

Wording is Json { null_is_none = false }

fn save(
  caller: SignedIn<Text>,
  request: Request,
  film: Str,
  id: Str,
  wording: Wording,
) -> Response {
  passages.update(caller, request, film, id, passage => {
    passage.translate(wording.revision, wording.translation, wording.shortened)
  })
}
