// Signing up, logging in and logging out.
import server/http { Anyone, NoLimit, Request, Response, SignedIn }
import server/members
import server/verbs { Verbs }
import ./refusals { bad_field }
import ./state { database }

pub fn add_routes(edit router: http.Router<Text>) {
  router.write("POST /logout", log_out)

  // These hash a password, so they get a longer time limit.
  router.with(members.slow, group => {
    group.write("POST /join", join)
    group.write("POST /login", log_in)
  })
}

// server/members limits how often these two are called.
fn join(_: Anyone<NoLimit>, request: Request) -> Response {
  if is_address(members.login_in(request, "name").name) {
    fail bad_field("name", "Choose a name that isn't an email address.")
  }

  members.sign_up_by_name(request, database)
}

// server/members takes such a name for an address, and won't find it until it's confirmed. This
// service sends no mail, so no event could ever name its owner as an observer.
fn is_address(name: Str) -> Bool { name.find('@') is some(at) and at > 0 }

fn log_in(_: Anyone<NoLimit>, request: Request) -> Response {
  members.log_in_by_name(request, database)
}

fn log_out(caller: SignedIn<Text>, request: Request) -> Response {
  members.log_out(request, caller, database)
}
