// A service that helps a motorist describe a minor collision. NOTES.md lists the rules that must
// always hold, and README.md says what checks each of them.
import cores
import settings
import system
import server/auth
import server/config
import server/http
import server/members
import server/private_rows
import server/saved_state
import ./access
import ./accounts
import ./answering
import ./approving
import ./correcting
import ./interviews
import ./handling
import ./privacy
import ./queries
import ./staff
import ./state { admin_role, database }

// A saved interview, query or reference can be read only by these, and src/access.stet claims whom
// it lets in.
claim never uses private_rows.read_as except [
  access.read_interview,
  access.read_approved,
  access.queries,
  access.close_query,
  access.read_reference,
  state.State.rules,
]

fn add_routes(edit router: http.Router<Text>) {
  accounts.add_routes(edit router)
  staff.add_routes(edit router)
  interviews.add_routes(edit router)
  answering.add_routes(edit router)
  approving.add_routes(edit router)
  correcting.add_routes(edit router)
  handling.add_routes(edit router)
  queries.add_routes(edit router)
  router.health("/healthz", () => true)
}

fn sign_in(request: http.SignInRequest) -> auth.SignIn<Text> {
  members.identify_caller(request, database.members())
}

fn main() {
  system.private_file_modes()  // so that this machine's other users can't read what it saves
  host = settings.host("HOST") else "127.0.0.1"
  port = settings.port("PORT") else 8080
  http_config = http.Config { max_body: 65_536, logged_params: ["id"], staff_role: admin_role }

  // Check the settings first, since opening the data may upgrade it, and that can't be undone.
  http_config.validate(host)
  with saved_state.Store = database.open() {
    members.add_admin_from_env("ADMIN_NAME", "ADMIN_PASSWORD", database, admin_role)
    cores.each(config.core_count(port), _ => {
      http.serve(
        host,
        port,
        http_config,
        sign_in,
        http.coded_errors,
        add_routes,
        store: database.upkeep(),
      )
    })
  }
}
