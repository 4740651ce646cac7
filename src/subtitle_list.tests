import server/scenarios
import ./clients { add_film, add_passage, reword, sign_up, with_server }

with scenarios

test "the list follows a change to the shot changes, the limits or the wording" {
  with_server(() => {
    ann = sign_up("ann")
    film = add_film(ann)
    passage = add_passage(ann, film, 1_000, 2_000, "tumit", "We followed the tracks all morning")
    expect ann.get("{film}/subtitles").int_at("subtitles.0.end_ms") == 3_000

    _ = ann.patch(film, `{"shot_changes_ms":[2200],"limits":{"line_length":20}}`)
    hurried = ann.get("{film}/subtitles")
    expect hurried.int_at("subtitles.0.start_ms") == 500
      and hurried.int_at("subtitles.0.end_ms") == 2_200
    expect hurried.json_at("subtitles.0.lines") == `["We followed the","tracks all morning"]`
    expect hurried.json_at("subtitles.0.flags") == `["too_fast"]`

    _ = reword(ann, passage, 1, "We followed the tracks all morning", "We tracked it")
    shortened = ann.get("{film}/subtitles")
    expect shortened.json_at("subtitles.0.lines") == `["We tracked it"]`
    expect shortened.json_at("subtitles.0.flags") == "[]"
  })
}

test "WebVTT shows every word as it was written, and keeps the flags" {
  with_server(() => {
    ann = sign_up("ann")
    film = add_film(ann)
    _ = add_passage(ann, film, 3_723_004, 3_726_000, "ᐄ", "<i>ᐄ & -->\n\nyes")
    _ = add_passage(ann, film, 3_725_000, 3_728_000, "aakka", "No.")
    expect ann.get("{film}/subtitles.vtt").body == """
      WEBVTT

      1
      01:02:03.004 --> 01:02:05.920
      &lt;i&gt;ᐄ &amp; --&gt; yes

      NOTE 2 is flagged: cross_talk

      2
      01:02:06.000 --> 01:02:08.000
      No.

      """
  })
}

test "a remark that's talked over is flagged, even if its subtitle starts on time" {
  with_server(() => {
    ann = sign_up("ann")
    film = add_film(ann)
    _ = add_passage(ann, film, 0, 6_000, "utaqqijugut", "We waited.")
    _ = add_passage(
      ann,
      film,
      4_501,
      5_500,
      "qanga",
      "That was the year the ice came so late to our cove.",
    )

    // It stays for longer than a subtitle may linger after its own speech.
    expect ann.get("{film}/subtitles").int_at("subtitles.1.start_ms") == 4_501
    expect ann.get("{film}/subtitles").int_at("subtitles.1.end_ms") == 7_501
    expect ann.get("{film}/subtitles").json_at("subtitles.1.flags") == `["cross_talk"]`
  })
}
