// A map of peat fires, which patrols' observations keep up to date. README.md has the API, and
// NOTES.md the rules that must always hold.

import cores
import settings
import system
import server/auth
import server/config
import server/http
import server/members
import server/saved_state
import ./accounts
import ./commanders
import ./districts
import ./downloads
import ./fires
import ./patrols
import ./policy
import ./squares
import ./state { commander_role, database }
import ./upgrade

fn add_routes(edit router: http.Router<Text>) {
  accounts.add_routes(edit router)
  commanders.add_routes(edit router)
  districts.add_routes(edit router)
  patrols.add_routes(edit router)
  policy.add_routes(edit router)
  squares.add_routes(edit router)
  fires.add_routes(edit router)
  downloads.add_routes(edit router)
  router.health("/healthz", () => true)
}

fn sign_in(request: http.SignInRequest) -> auth.SignIn<Text> {
  members.identify_caller(request, database.members())
}

pub fn main() { serve() }

// A test that calls this, and not `main`, shares the server's line of writes.
pub fn serve() {
  system.private_file_modes()  // so that this machine's other users can't read what it saves
  host = settings.host("HOST") else "127.0.0.1"
  port = settings.port("PORT") else 8080
  rank = commanders.rank_from_settings()
  http_config = http.Config { max_body: 65_536, staff_role: commander_role }

  // Check the settings first, since opening the data may upgrade it, and that can't be undone.
  http_config.validate(host)
  with saved_state.Store = upgrade.open_database() {
    members.add_admin_from_env("COMMANDER_NAME", "COMMANDER_PASSWORD", database, rank)
    cores.each(config.core_count(port), _ => {
      http.serve(
        host,
        port,
        http_config,
        sign_in,
        http.coded_errors,
        add_routes,
        store: database.upkeep(),
      )
    })
  }
}
