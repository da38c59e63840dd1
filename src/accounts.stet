// Signing up, logging in, leaving, and handing over the captaincy.
import error
import settings
import sha256
import server/account
import server/http { Anyone, NoLimit, Request, Response, SignedIn }
import server/members
import server/rate
import server/saved_state { Tx }
import server/verbs { Verbs }
import ./state { captain_role, database, member_role, State }

pub fn add_routes(edit router: http.Router<Text>) {
  router.write("POST /logout", log_out)

  // These hash a password, so they get a longer time limit.
  router.with(members.slow, group => {
    group.write("POST /join", join)
    group.write("POST /login", log_in)
    group.write("DELETE /me", leave)
  })

  members.on_removed(edit router, database, State.remove_member)
}

// What a ringer has to know to sign up, since every member can read every notebook.
pub data JoinCode { secret: settings.Secret }

// This limit is what keeps a stranger from guessing the code.
type Joins {}

Joins is http.Limit {
  rate = rate.Rate { name: "joins", n: 60, per: 1h, burst: 60 }
}

fn join(_: Anyone<Joins>, request: Request) -> Response {
  claim before members.sign_up_by_name(_, _) { last is_join_code returned true }

  // The code comes first, or the sign-up's 409 would tell a stranger which names are taken.
  if not is_join_code(account.text_in(request, "code")) {
    fail error.forbidden("That isn't the tower's join code.", code: "wrong_code")
  }

  members.sign_up_by_name(request, database)
}

fn is_join_code(sent: Str) -> Bool {
  sha256.constant_time_eq(sent, settings.Given<JoinCode>.get().secret.expose())
}

// server/members limits logins itself.
fn log_in(_: Anyone<NoLimit>, request: Request) -> Response {
  members.log_in_by_name(request, database)
}

fn log_out(caller: SignedIn<Text>, request: Request) -> Response {
  members.log_out(request, caller, database)
}

// Ten minutes after logging in, a member has to send their password to do this.
fn leave(caller: SignedIn<Text>, request: Request) -> Response {
  claim before members.delete_account(_, leaver) { leaver.role < captain_role }
  claim before members.remove_account { caller.role < captain_role }

  // Roles only change at a start, so this still holds when the account is deleted.
  if caller.role >= captain_role {
    fail error.conflict("Hand over to a new captain first.", code: "is_captain")
  }

  password = account.password_if_sent(request)
  members.delete_account(request, caller, password, database, password_grace: 600s)
}

// Makes the account of the captain who's named in the settings, if that name is new. The earlier
// captains stand down in the same change, so there's no crash or refusal that does just one half.
pub fn hand_over_if_asked() {
  members.add_admin_from_env_with(
    "CAPTAIN_NAME",
    "CAPTAIN_PASSWORD",
    database,
    role: captain_role,
    on_added: (draft, successor) => {
      claim before stand_down_all_but(_, spared_id) { spared_id == successor.id }
      claim if succeeds { stand_down_all_but returned _ }

      stand_down_all_but(edit draft.tx, successor.id)
    },
  )
}

fn stand_down_all_but(edit tx: Tx, successor_id: Str) {
  // It makes nobody a captain, and leaves the new one alone.
  claim before members.set_role(_, id, role) { role < captain_role and id != successor_id }

  // It misses no other captain.
  claim if succeeds {
    every member in (old tx).members.list().items {
      member.role < captain_role
        or member.id == successor_id
        or members.set_role(id: member.id) returned _
    }
  }

  for member in tx.members.list().items {
    if member.role >= captain_role and member.id != successor_id {
      // Staff can't lower their equals. What allows this is that whoever runs the server asked.
      members.set_role(edit tx, member.id, member_role, members.allowed_by_app(), database)
    }
  }
}
