// Keeps traffic signal settings files from repair visits, and finds the changes that no visit
// explains. NOTES.md lists the rules that must always hold, and README.md says what checks each.

import cores
import settings
import system
import server/auth
import server/config
import server/http
import server/members
import server/saved_state
import server/saved_state_disk
import ./accounts
import ./caches
import ./closures
import ./findings
import ./intersections
import ./models
import ./refresh
import ./replacements
import ./roles { Role }
import ./state { database }
import ./visits

fn add_routes(edit router: http.Router<Text>) {
  // Only these two answer someone who isn't signed in.
  claim before http.Router.adds(_, route, _) {
    route.entry is :credential | :staff
      or route.text == "POST /login"
      or route.text == "GET /healthz"
  }

  accounts.add_routes(edit router)
  intersections.add_routes(edit router)
  models.add_routes(edit router)
  visits.add_routes(edit router)
  findings.add_routes(edit router)
  closures.add_routes(edit router)
  replacements.add_routes(edit router)
  refresh.add_job(edit router)
  router.health("/healthz", () => true)
}

fn sign_in(request: http.SignInRequest) -> auth.SignIn<Text> {
  members.identify_caller(request, database.members())
}

fn main() {
  system.private_file_modes()  // so that this machine's other users can't read what it saves
  host = settings.host("HOST") else "127.0.0.1"
  port = settings.port("PORT") else 8080
  http_config = http.Config {
    max_body: 65_536,
    staff_role: Int(Role.admin),
    logged_params: ["intersection", "member", "model", "visit", "side"],
  }

  // Check the settings first, since opening the data may upgrade it, and that can't be undone.
  http_config.validate(host)
  with saved_state.Store = saved_state_disk.open(database) {
    members.add_admin_from_env("ADMIN_NAME", "ADMIN_PASSWORD", database, role: Int(Role.admin))
    caches.save_missing()
    cores.each(config.core_count(port), _ => {
      http.serve(
        host,
        port,
        http_config,
        sign_in,
        http.coded_errors,
        add_routes,
        store: database.upkeep(),
      )
    })
  }
}
