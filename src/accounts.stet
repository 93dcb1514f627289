// Signing up and logging in. Anyone may sign up, but is an outsider until the chief gives them a
// role.
import error
import unicode
import server/http { Anyone, NoLimit, Request, Response, SignedIn }
import server/members
import server/verbs { Verbs }
import ./state { database }

pub fn add_routes(edit router: http.Router<Text>) {
  router.write("POST /logout", log_out)

  // These hash a password, so they get a longer time limit.
  router.with(members.slow, group => {
    group.write("POST /join", join)
    group.write("POST /login", log_in)
  })
}

// server/members limits the rate of these two itself.
fn join(_: Anyone<NoLimit>, request: Request) -> Response {
  members.sign_up_by_name(request, database)
}

fn log_in(_: Anyone<NoLimit>, request: Request) -> Response {
  members.log_in_by_name(request, database)
}

fn log_out(caller: SignedIn<Text>, request: Request) -> Response {
  members.log_out(request, caller, database)
}

// Hashes a password that's being set for someone, or fails with 400 `bad_password` if sign-up would
// refuse it. The library makes all of sign-up's checks but the one that needs their name.
pub fn hash_new_password(name: Str, sent: Str?) -> members.PasswordHash {
  password = sent else fail error.bad_request("The password is missing.", code: "bad_password")
  if unicode.name_key(password) == unicode.name_key(name) {
    fail error.bad_request("The password can't be the account's name.", code: "bad_password")
  }

  members.hash_password(password, database)
}
