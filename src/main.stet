// Judges surf heats. NOTES.md has the rules that must always hold, and README.md says what checks
// each of them.
import cores
import settings
import system
import server/config
import server/http
import server/saved_state
import ./access
import ./flag_routes
import ./heat_routes
import ./judge_routes
import ./ride_routes
import ./state { State, database }

// Only two routes can reach a sealed mark, each by a function that blindness.stet covers.
claim never uses State.own_mark except [ride_routes.show_own_mark]
claim never uses State.give_mark except [ride_routes.give_mark]

fn add_routes(edit router: http.Router<Text>) {
  judge_routes.add(edit router)
  heat_routes.add(edit router)
  ride_routes.add(edit router)
  flag_routes.add(edit router)
  router.health("/healthz", () => true)
}

fn main() {
  system.private_file_modes()  // so that this machine's other users can't read the marks
  host = settings.host("HOST") else "127.0.0.1"
  port = settings.port("PORT") else 8080
  organizers = config.tokens_from_env("ORGANIZER_TOKENS")
  http_config = http.Config {
    max_body: 65_536,
    staff_role: state.organizer_role,
    logged_params: ["id"],
  }

  // Check the settings first, since opening the data may upgrade it, and that can't be undone.
  http_config.validate(host)
  with saved_state.Store = database.open() {
    cores.each(config.core_count(port), _ => {
      http.serve(
        host,
        port,
        http_config,
        request => access.sign_in(request, organizers),
        http.coded_errors,
        add_routes,
        store: database.upkeep(),
      )
    })
  }
}
