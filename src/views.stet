// The JSON for records that several routes send.
import json { Json }
import ./passage { Passage }

pub data PassageView {
  id: Text,
  revision: Int,
  start_ms: Int,
  end_ms: Int,
  speaker: Text,
  speech: Text,
  translation: Text,
  shortened: Text,
}

pub PassageView is Json

pub fn PassageView.new(id: Str, passage: Passage) -> PassageView {
  Passage { time, speaker, speech, translation, shortened, revision } = passage
  PassageView {
    id,
    revision,
    start_ms: time.start,
    end_ms: time.end,
    speaker,
    speech,
    translation,
    shortened,
  }
}
