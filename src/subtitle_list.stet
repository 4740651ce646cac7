// The routes for a film's timed subtitle list, as JSON and as WebVTT.
import json { Json }
import server/http { Request, Response, SignedIn }
import server/verbs { Verbs }
import ./access
import ./script { Entry }
import ./state { database }

pub fn add_routes(edit router: http.Router<Text>) {
  router.with(script.route_options, group => {
    group.read("GET /films/:film/subtitles", as_json)
    group.read("GET /films/:film/subtitles.vtt", as_webvtt)
  })
}

data SubtitleView {
  passage: Text,
  start_ms: Int,
  end_ms: Int,
  lines: List<Text>,
  flags: List<Text>,
}

data SubtitleList is Json { subtitles: List<SubtitleView> }

fn views_of(entries: [Entry]) -> List<SubtitleView> {
  entries.flat_map(entry => entry.layout.subtitles.map(subtitle => SubtitleView {
    passage: entry.id,
    start_ms: subtitle.time.start,
    end_ms: subtitle.time.end,
    lines: subtitle.lines.map(line => line.text),
    flags: entry.flags(subtitle),
  }))
}

fn as_json(caller: SignedIn<Text>, request: Request, film: Str) -> Response {
  http.json(200, database.read(request, state => {
    viewer = access.admit_to_see(state, caller, film)
    entries = script.lay_out(viewer.film(state), viewer.script(state))
    json.encode(SubtitleList { subtitles: views_of(entries) })
  }))
}

fn timestamp(ms: Int) -> Text {
  (hours, minutes, seconds) = (ms / 3_600_000, ms / 60_000 % 60, ms / 1_000 % 60)
  "{hours.zero_pad(2)}:{minutes.zero_pad(2)}:{seconds.zero_pad(2)}.{(ms % 1_000).zero_pad(3)}"
}

// Without this, a player would take some words for markup or for a timing, and not show them.
fn escaped(line: Str) -> Text {
  line.replace("&", "&amp;").replace("<", "&lt;").replace(">", "&gt;")
}

// A subtitle's flags go in a note before it, which players don't show.
fn webvtt(list: [SubtitleView]) -> Text {
  var file = "WEBVTT\n"
  for at, subtitle in list {
    if not subtitle.flags.is_empty() {
      file.add("\nNOTE {at + 1} is flagged: {subtitle.flags.join(", ")}\n")
    }

    file.add("\n{at + 1}\n{timestamp(subtitle.start_ms)} --> {timestamp(subtitle.end_ms)}\n")
    for line in subtitle.lines { file.add("{escaped(line)}\n") }
  }

  file
}

fn as_webvtt(caller: SignedIn<Text>, request: Request, film: Str) -> Response {
  file = database.read(request, state => {
    viewer = access.admit_to_see(state, caller, film)
    webvtt(views_of(script.lay_out(viewer.film(state), viewer.script(state))))
  })

  http.bytes(200, "text/vtt; charset=utf-8", file.into_bytes())
}
