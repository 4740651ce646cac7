// Why a change to a passage may be refused, and what the client is told of each reason.
import error

pub type SplitField = until_ms | resume_ms | speech | translation | shortened

pub type Lengthening = join | respelling

pub type Refusal =
  | stale_revision
  | ends_too_soon
  | speech_is_marked
  | no_such_occurrence
  | awaits_review
  | bad_split(SplitField)
  | splits_occurrence
  | not_next
  | different_speakers
  | half_translated
  | too_long(Lengthening)

fn bad_split(field: SplitField) -> error.Error {
  reason: error.Sentence = match field {
    :until_ms => "must be after the passage starts, and before it ends"
    :resume_ms => "can't be before the first part ends, and must be before the passage does"
    :speech | :translation | :shortened =>
      "must be how that text begins, up to a word's end but not its last, or blank if it is"
  }

  error.with_field(error.bad_request(reason, code: "bad_split"), field.name)
}

pub fn error_for(refusal: Refusal) -> error.Error {
  match refusal {
    :speech_is_marked => error.conflict(
      "withdraw its occurrences before you change the speech",
      code: "speech_is_marked",
    )
    :awaits_review =>
      error.conflict("save the translation first, to answer the ruling", code: "awaits_review")
    :no_such_occurrence => error.not_found()
    :stale_revision =>
      error.conflict("the passage has changed, so read it again", code: "stale_revision")
    :ends_too_soon => error.bad_request("must end after it starts")
    :bad_split(field) => bad_split(field)
    :splits_occurrence =>
      error.conflict("that's inside a doubtful expression", code: "splits_occurrence")
    :not_next =>
      error.conflict("that passage doesn't come straight after this one", code: "not_next")
    :different_speakers =>
      error.conflict("their speakers differ, so give a speaker", code: "different_speakers")
    :half_translated => error.conflict("translate the other passage first", code: "half_translated")
    :too_long(:join) => error.conflict("a joined text would be over 4,000 bytes", code: "too_long")
    :too_long(:respelling) =>
      error.conflict("a respelled text would be over 4,000 bytes", code: "too_long")
  }
}
