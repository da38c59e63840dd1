// A service that imports bell ringers' notebooks of methods into a tower's library. NOTES.md lists
// the rules that must always hold.

import cores
import settings
import system
import server/auth
import server/config
import server/http
import server/members
import server/saved_state
import ./accounts
import ./library
import ./notebooks
import ./review
import ./state { captain_role, database }

// The only secrets that are read are the join code, to compare it, and the captain's password.
claim never uses settings.Secret.expose except [
  accounts.is_join_code,
  members.add_admin_from_env_with,
]

// Members come only by joining, and captains only from the settings.
claim never uses members.sign_up_by_name except [accounts.join]
claim never uses members.sign_up_and_log_in except [members.sign_up_by_name]
claim never uses members.sign_up
claim never uses members.sign_up_with_identity
claim never uses members.sign_up_as_guest
claim never uses members.add_account except [members.add_admin_from_env_with]
claim never uses members.add_admin_from_env_with except [accounts.hand_over_if_asked]

// The only other role that's set is an earlier captain's, in the change that adds the new one.
claim never uses members.set_role except [
  members.add_admin_from_env_with,
  accounts.stand_down_all_but,
]

claim never uses accounts.stand_down_all_but except [accounts.hand_over_if_asked]

// Members go only by leaving, which a captain can't do.
claim never uses members.delete_account except [accounts.leave]
claim never uses members.remove_account except [accounts.leave]
claim never uses members.disable

fn add_routes(edit router: http.Router<Text>) {
  // No request sets a role.
  claim never uses members.set_role
  claim never uses members.add_admin_from_env_with

  accounts.add_routes(edit router)
  notebooks.add_routes(edit router)
  review.add_routes(edit router)
  library.add_routes(edit router)
  router.health("/healthz", () => true)
}

fn sign_in(request: http.SignInRequest) -> auth.SignIn<Text> {
  members.identify_caller(request, database.members())
}

// HOSTS lists the names that the server answers to, and DATA is the folder for its data.
fn main() {
  // A handover comes before any request, and never later.
  claim before http.serve { accounts.hand_over_if_asked returned _ }
  claim before accounts.hand_over_if_asked { http.serve never called }

  system.private_file_modes()  // so that this machine's other users can't read what it saves
  host = settings.host("HOST") else "127.0.0.1"
  port = settings.port("PORT") else 8080
  join_code = accounts.JoinCode {
    secret: settings.secret("JOIN_CODE") else fail settings.invalid("JOIN_CODE", "is required"),
  }

  http_config = http.Config {
    max_body: 65_536,
    staff_role: captain_role,
    logged_params: ["id"],  // The log shows each write's :id, so it mustn't be a secret.
  }

  // Check the settings first, since opening the data may upgrade it, and that can't be undone.
  http_config.validate(host)
  with saved_state.Store = database.open(), settings.Given = settings.give(join_code) {
    accounts.hand_over_if_asked()
    cores.each(config.core_count(port), _ => {
      http.serve(
        host,
        port,
        http_config,
        sign_in,
        http.coded_errors,
        add_routes,
        store: database.upkeep(),
      )
    })
  }
}
