// Helpers that read the server's replies as short texts, for tests to compare.
import server/scenarios { Reply, TestClient }

pub fn refusal_in(reply: Reply) -> Text { "{reply.status()} {reply.text_at("error")}" }

// These fields of each item in one of a reply's lists, with a bar between the fields.
pub fn columns(reply: Reply, list: Str, fields: [Str]) -> List<Text> {
  List.filled_by(reply.int_at("{list}.size"), at => {
    fields.map(field => copy reply.json_at("{list}.{at}.{field}").trim_chars(`"`)).join("|")
  })
}

pub fn wordings(reply: Reply) -> List<Text> {
  columns(reply, "passages", ["revision", "translation", "shortened"])
}

pub fn timed_flags(client: TestClient, film: Str) -> List<Text> {
  columns(client.get("{film}/subtitles"), "subtitles", ["start_ms", "end_ms", "flags"])
}

// Each task's job, and the speech of its passage.
pub fn jobs(client: TestClient, film: Str) -> List<Text> {
  columns(client.get("{film}/tasks"), "tasks", ["job", "passage.speech"])
}
