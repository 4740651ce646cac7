// Tests that every route which changes a passage refuses a request from an old revision.
import json
import tasks
import server/scenarios { TestClient }
import ./clients {
  add_film, add_passage, id_in, save_translation, sign_up, split_passage, with_server,
}
import ./regrouping { Join, Split }
import ./replies { refusal_in }

with scenarios

// Each way to change a passage that someone has read.
type Write = delete | save | speech | speaker | time | split | join_next | join_previous

// Adds three passages, and returns their ids.
fn add_three(ann: TestClient, film: Str) -> List<Text> {
  List.filled_by(3, at => {
    copy id_in(add_passage(ann, film, at * 4_000, at * 4_000 + 4_000, "sila una", "The air."))
  })
}

// Changes the second of those passages, from this revision of it.
fn Write.send(self, ann: TestClient, film: Str, ids: [Text], revision: Int) -> scenarios.Reply {
  (path, read) = ("{film}/passages/{ids[1]}", json.object().put("revision", revision))
  match self {
    :delete => ann.delete("{path}?revision={revision}")
    :save => save_translation(ann, path, revision, "The sky.")
    :speech => ann.patch(path, read.put("speech", "siku una").finish())
    :speaker => ann.patch(path, read.put("speaker", "A").finish())
    :time => ann.patch(path, read.put("start_ms", 7_000).finish())
    :split => split_passage(ann, path, Split {
      revision,
      until_ms: 6_000,
      speech: "sila",
      translation: "The",
    })
    :join_next =>
      ann.post("{path}/join", json.encode(Join { revision, next: ids[2], next_revision: 1 }))
    :join_previous => {
      asked = Join { revision: 1, next: ids[1], next_revision: revision }
      ann.post("{film}/passages/{ids[0]}/join", json.encode(asked))
    }
  }
}

test "however a passage has changed, no request from its old revision changes anything" {
  with_server(() => {
    ann = sign_up("ann")
    film = add_film(ann)
    ids = add_three(ann, film)
    first = each(Write.all)
    expect first.send(ann, film, ids, 1).end is :status(200 | 201 | 204)

    saved = ann.get("{film}/passages").body
    for late in Write.all {
      reply = late.send(ann, film, ids, 1)
      expect ann.get("{film}/passages").body == saved
      is_gone = first is :delete | :join_previous or first is :join_next and late is :join_next
      expect refusal_in(reply) == if is_gone { "404 not_found" } else { "409 stale_revision" }
    }
  })
}

test "of any two changes at once from the same revision, just one is made" {
  with_server(() => {
    ann = sign_up("ann")
    film = add_film(ann)
    ids = add_three(ann, film)
    writes = [each(Write.delete, Write.speech), each(Write.all)]
    statuses = simulate(
      only: [],
      () => tasks.map_index(2, at => writes[at].send(ann, film, ids, 1).status()),
    )
    expect statuses.count(status => status is 200 | 201 | 204) == 1
    expect statuses.count(status => status is 404 | 409) == 1
  })
}
