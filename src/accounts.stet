// Logging in and out, and choosing a password. Nobody signs up by themselves.
import server/account
import server/http { Anyone, NoLimit, Request, Response, SignedIn }
import server/members
import server/password_reset
import server/verbs { Verbs }
import ./state { database }
import ./views

// The library limits the rate of each public route here.
pub fn add_routes(edit router: http.Router<Text>) {
  router.write("POST /logout", log_out)
  router.write("POST /forgot", ask_for_code)
  router.with(members.slow, group => {
    group.write("POST /login", log_in)
    group.write("POST /reset", choose_password)
  })
}

fn log_in(_: Anyone<NoLimit>, request: Request) -> Response {
  members.log_in(request, members.login_in(request, "email"), database, (_, member) => {
    http.json_of(200, views.of_member(member))
  })
}

fn log_out(caller: SignedIn<Text>, request: Request) -> Response {
  members.log_out(request, caller, database)
}

// The reply doesn't say whether anyone has that address.
fn ask_for_code(_: Anyone<NoLimit>, request: Request) -> Response {
  password_reset.request_code(request, account.text_in(request, "email"), database)
  http.empty(202)
}

// The code is from an invitation or a reset.
fn choose_password(_: Anyone<NoLimit>, request: Request) -> Response {
  (code, password) = (account.text_in(request, "code"), account.password_in(request))
  password_reset.finish(request, code, password, database, (draft, member) => {
    // An invitation that's accepted stops counting toward its sender's limit, and their removal no
    // longer takes this person with it.
    draft.state.invited_by.remove(member.id)
    http.empty(204)
  })
}
