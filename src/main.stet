// Reviews splits, merges and renamings in a census language list. NOTES.md lists what must always
// hold, and README.md says how each of those rules is checked.
//
// Settings: HOST, PORT, HOSTS (the service's host names), DATA (the folder for its data), and
// ADMIN_NAME and ADMIN_PASSWORD (the account that appoints the panel).

import cores
import settings
import system
import server/auth
import server/config
import server/http
import server/members
import server/saved_state
import ./accounts
import ./admin
import ./bodies
import ./comparison_routes
import ./edition_routes
import ./panel_routes
import ./proposal_routes
import ./queries
import ./refusals
import ./release_routes
import ./review_routes
import ./series_routes
import ./state { admin_role, database }

fn add_routes(edit router: http.Router<Text>) {
  accounts.add_routes(edit router)
  panel_routes.add_routes(edit router)
  edition_routes.add_routes(edit router)
  release_routes.add_routes(edit router)
  proposal_routes.add_routes(edit router)
  series_routes.add_routes(edit router)
  review_routes.add_routes(edit router)
  comparison_routes.add_routes(edit router)
  router.health("/healthz", () => true)
}

// A GET refuses any other.
const query_parameters = edition_routes.query_parameters
  + proposal_routes.query_parameters
  + review_routes.query_parameters
  + comparison_routes.query_parameters

fn sign_in(request: http.SignInRequest) -> auth.SignIn<Text> {
  members.identify_caller(request, database.members())
}

fn main() {
  system.private_file_modes()  // so that this machine's other users can't read what it saves
  host = settings.host("HOST") else "127.0.0.1"
  port = settings.port("PORT") else 8080
  http_config = http.Config {
    max_body: bodies.max_usual_bytes,
    staff_role: admin_role,
    logged_params: ["name", "number", "id", "code", "release"],
  }

  // Check the settings first, since opening the data may upgrade it, and that can't be undone.
  http_config.validate(host)

  // The largest freeze writes about 60 MB: a codebook, a table and every series.
  with saved_state.Store = database.open(saved_state.Options { max_change_bytes: 128 << 20 }) {
    admin.apply_settings()
    cores.each(config.core_count(port), _ => {
      http.serve(
        host,
        port,
        http_config,
        sign_in,
        refusals.respond,
        add_routes,
        store: database.upkeep(),
        order: queries.Strict { taken: query_parameters },
      )
    })
  }
}
