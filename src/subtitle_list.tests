import server/scenarios
import ./clients { add_film, add_passage, save_translation, sign_up, with_server }
import ./samples { plain_passage }
import ./timing { Span }

with scenarios

test "the list follows a change to the shot changes, the limits or the wording" {
  with_server(() => {
    ann = sign_up("ann")
    film = add_film(ann)
    passage = add_passage(ann, film, 1_000, 2_000, "tumit", "We followed the tracks all morning")
    expect ann.get("{film}/subtitles").int_at("subtitles.0.end_ms") == 3_000

    _ = ann.patch(film, `{"shot_changes_ms":[2200],"limits":{"line_length":20}}`)
    hurried = ann.get("{film}/subtitles")
    expect hurried.int_at("subtitles.0.start_ms") == 500
      and hurried.int_at("subtitles.0.end_ms") == 2_200
    expect hurried.json_at("subtitles.0.lines") == `["We followed the","tracks all morning"]`
    expect hurried.json_at("subtitles.0.flags") == `["too_fast"]`

    _ = save_translation(ann, passage, 1, "We followed the tracks all morning", "We tracked it")
    shortened = ann.get("{film}/subtitles")
    expect shortened.json_at("subtitles.0.lines") == `["We tracked it"]`
    expect shortened.json_at("subtitles.0.flags") == "[]"
  })
}

test "WebVTT shows every word as it was written, and keeps the flags" {
  with_server(() => {
    ann = sign_up("ann")
    film = add_film(ann)
    _ = add_passage(ann, film, 3_723_004, 3_726_000, "ᐄ", "<i>ᐄ & -->\n\nyes")
    _ = add_passage(ann, film, 3_725_000, 3_728_000, "aakka", "No.")
    expect ann.get("{film}/subtitles.vtt").body == """
      WEBVTT

      1
      01:02:03.004 --> 01:02:05.920
      &lt;i&gt;ᐄ &amp; --&gt; yes

      NOTE 2 is flagged: cross_talk

      2
      01:02:06.000 --> 01:02:08.000
      No.

      """
  })
}

test "a remark that's talked over is flagged, even if its subtitle starts on time" {
  with_server(() => {
    ann = sign_up("ann")
    film = add_film(ann)
    _ = add_passage(ann, film, 0, 6_000, "utaqqijugut", "We waited.")
    _ = add_passage(
      ann,
      film,
      4_501,
      5_500,
      "qanga",
      "That was the year the ice came so late to our cove.",
    )

    // It stays for longer than a subtitle may linger after its own speech.
    expect ann.get("{film}/subtitles").int_at("subtitles.1.start_ms") == 4_501
    expect ann.get("{film}/subtitles").int_at("subtitles.1.end_ms") == 7_501
    expect ann.get("{film}/subtitles").json_at("subtitles.1.flags") == `["cross_talk"]`
  })
}

test "a speaker who loses the screen to an interruption is flagged" {
  with_server(() => {
    ann = sign_up("ann")
    film = add_film(ann)
    _ = add_passage(ann, film, 0, 6_000, "utaqqijugut", "We waited.")
    _ = add_passage(
      ann,
      film,
      3_588,
      6_500,
      "siku",
      "That was the year the ice came so late to our cove, and we all went hungry.",
    )

    // The first speaker goes on for 2.4 s under the second one's subtitle.
    list = ann.get("{film}/subtitles")
    expect list.int_at("subtitles.1.start_ms") == 3_588
    expect list.json_at("subtitles.0.flags") == `["cross_talk"]`
  })
}

// The start, end and lines of each subtitle in a WebVTT file, as a player would read them.
fn played(file: Str) -> List<(Int, Int, List<Text>)> {
  var shown = List<(Int, Int, List<Text>)>()
  for block in file.split_text("\n\n") {
    rows = block.lines()
    if block.starts_with("WEBVTT") or block.starts_with("NOTE ") { continue }
    expect rows[2..].all(row => not row.contains("-->") and not row.has('<'))
    texts =
      rows[2..].map(row => row.replace("&lt;", "<").replace("&gt;", ">").replace("&amp;", "&"))
    expect rows[1].size == 29 and rows[1][12..17] == " --> "
    shown.push((ms_in(rows[1][..12]), ms_in(rows[1][17..]), texts))
  }

  shown
}

fn ms_in(time: Str) -> Int {
  [hours, minutes, seconds, ms] = time.replace(".", ":")
      .split(':')
      .map(part => part.to_int() else -1)
    else panic("a time has four parts")
  expect 0 <= minutes < 60 and 0 <= seconds < 60
  ((hours * 60 + minutes) * 60 + seconds) * 1_000 + ms
}

// These are what WebVTT could take for something other than text.
const awkward: List<Text> = [
  "-->",
  "<b>",
  "&amp;",
  "&lt;",
  "&",
  "NOTE",
  "1",
  "ᓯᓚ",
  "\u{301}",
  "\u{a0}",
  " ",
  "\n\n",
  "\r",
  "\t",
]

test "a player reads the same subtitles in the WebVTT as the JSON list has" (
  speeches: List<(state.Millis, u16, List<u8>)>,
  limits: Limits,
) {
  passages: List<(Text, Passage)> = speeches
    .sorted_by(speech => speech.0)
    .map(((start, length, picks)) => {
      translation = picks.first_items(500).map(pick => awkward[pick % awkward.size]).join("")
      ("", plain_passage(translation: translation, time: Span { start, end: start + 1 + length }))
    })

  list = subtitles_of(Film { title: "Sila", limits, shot_changes: [] }, passages)
  expect played(webvtt(list)) == list.map(view => (view.start_ms, view.end_ms, view.lines))
}
