// A service that times a film's subtitles, and gathers doubtful expressions for a fluent elder.
// NOTES.md lists the rules that must always hold, and README.md says what checks each of them.
import cores
import settings
import system
import server/auth
import server/config
import server/http
import server/members
import server/private_rows
import server/saved_state
import ./access
import ./accounts
import ./crew
import ./films
import ./passage
import ./passages
import ./translations
import ./regrouping_routes
import ./respelling_routes
import ./subtitle_list
import ./worklist
import ./doubts
import ./sittings
import ./rulings
import ./state { database }

// A film's rows can only be opened for a member of its crew, or to check a change to them.
claim never uses private_rows.read_as except [access.admit_member, state.State.rules]

// Only a translator's own request to save a translation settles a reopened passage.
claim never uses passage.Passage.translate except [translations.save]

pub fn add_routes(edit router: http.Router<Text>) {
  accounts.add_routes(edit router)
  films.add_routes(edit router)
  crew.add_routes(edit router)
  passages.add_routes(edit router)
  translations.add_routes(edit router)
  regrouping_routes.add_routes(edit router)
  respelling_routes.add_routes(edit router)
  subtitle_list.add_routes(edit router)
  worklist.add_routes(edit router)
  doubts.add_routes(edit router)
  sittings.add_routes(edit router)
  rulings.add_routes(edit router)
  router.health("/healthz", () => true)
}

pub fn sign_in(request: http.SignInRequest) -> auth.SignIn<Text> {
  members.identify_caller(request, database.members())
}

fn main() {
  system.private_file_modes()  // so that this machine's other users can't read what it saves
  host = settings.host("HOST") else "127.0.0.1"
  port = settings.port("PORT") else 8080
  http_config = http.Config { max_body: 65_536, logged_params: ["film"] }

  // Check the settings first, since opening the data may upgrade it, and that can't be undone.
  http_config.validate(host)
  with saved_state.Store = database.open() {
    cores.each(config.core_count(port), _ => {
      http.serve(
        host,
        port,
        http_config,
        sign_in,
        http.coded_errors,
        add_routes,
        store: database.upkeep(),
      )
    })
  }
}
