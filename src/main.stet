// Snails at the Gate: players defend a lettuce bed, and send snails to raid each other's overnight.
// NOTES.md lists the rules that must always hold, and README.md says what checks each.

import cores
import settings
import system
import server/auth
import server/config
import server/http
import server/members
import server/saved_state
import ./accounts
import ./garden
import ./garden_routes
import ./league_routes
import ./nightfall
import ./raid_routes
import ./raiding
import ./renaming
import ./rival_routes
import ./state { database }

// Only tending, planting, saving a layout or sending a raid counts as returning. A new route that
// should count too has to be listed here.
claim never uses garden.Garden.come_back except [state.State.make_move]
claim never uses garden.Garden.plant except [garden_routes.plant]
claim never uses garden.Garden.new except [accounts.join]

// An account is edited on the app's own say only once its owner has given their password.
claim never uses members.allowed_by_app except [accounts.change_name]

claim never uses state.State.make_move except [
  garden_routes.tend,
  garden_routes.plant,
  garden_routes.lay_out,
  raiding.send,
]

// main.tests searches all of these for leaks, apart from the rehearsals, which it has to leave out.
fn add_routes(edit router: http.Router<Text>, has_rehearsals: Bool) {
  accounts.add_routes(edit router)
  garden_routes.add_routes(edit router)
  rival_routes.add_routes(edit router)
  raid_routes.add_routes(edit router)
  league_routes.add_routes(edit router)
  router.health("/healthz", () => true)
  if has_rehearsals { garden_routes.add_rehearsal_routes(edit router) }
}

fn sign_in(request: http.SignInRequest) -> auth.SignIn<Text> {
  members.identify_caller(request, database.members())
}

fn main() { serve(has_rehearsals: true) }

// HOSTS lists the names that the server answers to, and DATA is the folder for its data.
fn serve(has_rehearsals: Bool) {
  system.private_file_modes()  // so that this machine's other users can't read what it saves
  host = settings.host("HOST") else "127.0.0.1"
  port = settings.port("PORT") else 8080
  night = nightfall.from_settings()

  http_config = http.Config {
    max_body: 65_536,
    logged_params: ["id"],  // The log shows each write's :id, so it mustn't be a secret.
  }

  // Check the settings first, since opening the data may upgrade it, and that can't be undone.
  http_config.validate(host)
  with saved_state.Store = database.open(),
      settings.Given = settings.give(night),
      renaming.Renames = renaming.RenamesUnderWay() {
    // Up to four cores serve requests. They share what's provided above.
    cores.each(config.core_count(port), _ => {
      http.serve(
        host,
        port,
        http_config,
        sign_in,
        http.coded_errors,
        router => add_routes(edit router, has_rehearsals),
        store: database.upkeep(),
      )
    })
  }
}
