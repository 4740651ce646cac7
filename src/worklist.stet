// What's left for a film's translator to do, and the route that lists it.
import json { Json }
import server/http { Request, Response, SignedIn }
import server/verbs { Verbs }
import ./access
import ./characters
import ./limits { Limits }
import ./lines
import ./passage { Passage }
import ./script { Entry }
import ./state { database, Film }
import ./timing
import ./views { PassageView }

pub fn add_routes(edit router: http.Router<Text>) {
  router.with(script.route_options, group => group.read("GET /films/:film/tasks", list))
}

// In the order in which they're best done, since each can change what the later ones have to fit.
table Job   | advice: Str {
  review    | "An elder has ruled on this. Save its translation again, changed or not."
  translate | "Translate this passage."
  untangle  | "This is talked over, and shown late. Split the other passage, or correct the times."
  retime    | "No subtitle could be read in this time. Retime it, or join it to a neighbor."
  reword    | "These words are too long for a subtitle, and are never split for you."
  shorten   | "This won't fit, even with time from the pauses. Say it in fewer characters."
  ask_elder | "This has a doubtful expression, which needs a sitting with an elder."
}

Job is Json

data Task is Json {
  job: Job,
  advice: Text,
  characters: Int? = none,    // to shorten: how many it has,
  room_for: Int? = none,      // and about how many would fit
  words: List<Text>? = none,  // to reword
  passage: PassageView,
}

// About how many characters can be read in a window: as many full subtitles as it has time for,
// and one more if the time that's left is enough for any.
fn room_in(window: Int, limits: Limits) -> Int {
  capacity = limits.line_length * limits.max_lines
  full_slot = limits.reading_time(capacity) + limits.gap_ms
  time_left = window % full_slot - limits.gap_ms
  in_last = if time_left >= limits.min_duration_ms { limits.characters_in(time_left) } else { 0 }
  window / full_slot * capacity + in_last
}

fn Task.new(job: Job, entry: Entry) -> Task {
  Task { job, advice: job.advice, passage: PassageView(entry.id, entry.passage) }
}

// It has less time than it needs, and one of its subtitles is flagged for that.
spec fn is_short_of_time(entry: Entry) -> Bool {
  entry.layout.window.end - entry.layout.window.start < entry.layout.need
    and any subtitle in entry.layout.subtitles {
      subtitle.flags.has(:too_fast) or subtitle.flags.has(:too_brief)
    }
}

// How long after its speech starts a passage's first subtitle may appear in a finished film.
const max_delay_ms = 2_000

fn is_shown_late(entry: Entry) -> Bool {
  first = entry.layout.subtitles.first() else return false
  speech = entry.passage.time
  first.time.start > speech.start + max_delay_ms or first.time.start >= speech.end
}

fn tasks_for(entry: Entry, limits: Limits) -> List<Task> {
  claim every task in result { task.passage.id == entry.id }
  claim if entry.passage.is_reopened() { result.size == 1 and result[0].job is :review }
  claim if is_short_of_time(entry) and not entry.passage.is_reopened() {
    any task in result { task.job is :shorten | :retime }
  }

  claim every task in result {
    task.job is not :shorten | :retime or is_short_of_time(entry)
  }

  // It's untangled just if it's shown over two seconds late or after it's said, and only once.
  spec is_behind = entry.layout.subtitles.first() is some(first)
    and (first.time.start - entry.passage.time.start > 2_000
      or first.time.start >= entry.passage.time.end)
  claim result.count(task => task.job is :untangle)
    == if is_behind and not entry.passage.is_reopened() { 1 } else { 0 }

  // This follows from the claims above, but the proof of `worklist_of` is slow without it.
  claim if is_behind {
    any task in result { task.job is :untangle | :review }
  }

  // Its wording may be about to change, so other work on it would be wasted.
  if entry.passage.is_reopened() { return [Task(:review, entry)] }

  var found = List<Task>()
  if characters.shows_nothing(entry.passage.translation) { found.push(Task(:translate, entry)) }

  if is_shown_late(entry) { found.push(Task(:untangle, entry)) }

  words = lines.words_of(entry.passage.subtitle_text())
  longest = min(limits.line_length, limits.characters_in(limits.max_duration_ms))
  too_long = words.filter(word => word.length > longest).map(word => word.text)
  if not too_long.is_empty() { found.push(Task { ..Task(:reword, entry), words: too_long }) }

  // The need is counted word by word, which is a little high if an accent has joined a space.
  window = entry.layout.window.end - entry.layout.window.start
  if window < entry.layout.need and entry.layout.subtitles.any(subtitle => subtitle.is_hurried()) {
    if entry.layout.most_time < limits.reading_time(1) + limits.gap_ms {
      found.push(Task(:retime, entry))
    } else {
      characters = words.sum(word => word.length + 1) - 1
      room_for = min(room_in(entry.layout.most_time, limits), characters - 1)
      found.push(Task { ..Task(:shorten, entry), characters, room_for })
    }
  }

  if found.is_empty() and entry.passage.is_in_doubt() { found.push(Task(:ask_elder, entry)) }
  found
}

data Worklist is Json { is_finished: Bool, tasks: List<Task> }

fn worklist_of(film: Film, passages: [(Text, Passage)]) -> Worklist {
  proved require timing.start_in_order(script.speeches_of(passages))

  // The translator is asked to shorten or retime only what borrowing can't save.
  spec laid_out = script.lay_out(film, passages)
  claim every task in result.tasks {
    task.job is not :shorten | :retime or any at, entry in laid_out {
      task.passage.id == passages[at].0
        and is_short_of_time(entry)
        and script.cannot_fit(film, passages, laid_out, at)
    }
  }

  // A reopened passage is listed for review, and the film isn't finished until then.
  claim every (id, passage) in passages {
    if any each in passage.occurrences { each.awaits_review } {
      not result.is_finished
        and any task in result.tasks { task.job is :review and task.passage.id == id }
    }
  }

  // Nor is it finished while a passage's first subtitle is over two seconds behind its speech.
  claim every at, entry in laid_out {
    if entry.layout.subtitles.first() is some(first)
        and first.time.start - passages[at].1.time.start > 2_000 {
      not result.is_finished and any task in result.tasks {
        task.job is :untangle | :review and task.passage.id == passages[at].0
      }
    }
  }

  entries = script.lay_out(film, passages)
  var tasks = entries.flat_map(entry => tasks_for(entry, film.limits))
  tasks.sort_by(task => Int(task.job))
  Worklist { is_finished: tasks.is_empty() and not entries.is_empty(), tasks }
}

fn list(caller: SignedIn<Text>, request: Request, film: Str) -> Response {
  body = database.read(request, state => {
    viewer = access.admit_to_see(state, caller, film)
    json.encode(worklist_of(viewer.film(state), viewer.script(state)))
  })

  http.json(200, body)
}
