// Starts the dispatcher. NOTES.md lists the rules that it keeps, and README.md has its settings.

import cores
import settings
import system
import server/auth
import server/config
import server/http
import server/members
import server/saved_state
import ./access
import ./accounts
import ./ladle_routes
import ./mold_routes
import ./order_routes
import ./state { database }
import ./supervisor_routes

fn add_routes(edit router: http.Router<Text>) {
  accounts.add_routes(edit router)
  mold_routes.add_routes(edit router)
  order_routes.add_routes(edit router)
  ladle_routes.add_routes(edit router)
  supervisor_routes.add_routes(edit router)
  router.health("/healthz", () => true)
}

fn sign_in(request: http.SignInRequest) -> auth.SignIn<Text> {
  members.identify_caller(request, database.members())
}

// Adds the head whose name is in the settings. If that name is taken, the library adds nobody, and
// warns unless the account works and has at least the rank that it's given. So any head's will do.
fn add_head() {
  staff = database.members()
  is_taken = settings.text("ADMIN_NAME") is some(name) and staff.by_name(name) is not none
  rank = if is_taken {
    access.first_head_rank
  } else {
    access.head_rank(staff.list().items.map(member => member.role))
  }

  members.add_admin_from_env("ADMIN_NAME", "ADMIN_PASSWORD", database, role: rank)
}

fn main() {
  system.private_file_modes()  // so that this machine's other users can't read what it saves
  host = settings.host("HOST") else "127.0.0.1"
  port = settings.port("PORT") else 8080
  http_config = http.Config {
    max_body: 65_536,
    staff_role: access.Role.supervisor.rank,
    logged_params: ["id"],
  }

  // Check the settings first, since opening the data may upgrade it, and that can't be undone.
  http_config.validate(host)
  with saved_state.Store = database.open() {
    add_head()
    cores.each(config.core_count(port), _ => {
      http.serve(
        host,
        port,
        http_config,
        sign_in,
        http.coded_errors,
        add_routes,
        store: database.upkeep(),
      )
    })
  }
}
