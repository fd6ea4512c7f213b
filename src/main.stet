// Turns shelf counts into the backroom's pick list. NOTES.md has the rules that must always hold,
// and README.md has the settings and the routes.

import cores
import settings
import system
import server/auth
import server/config
import server/http
import server/mail
import server/members
import server/saved_state
import ./account_mail
import ./accounts
import ./backroom
import ./counts
import ./products
import ./restocks
import ./scanners
import ./staff
import ./startup
import ./state { database, manager_role }
import ./trips

// Only a manager adds people, so nobody can take a stranger's address as their name.
const store_options = saved_state.Options { members: members.Options { names: :emails } }

// Someone who isn't signed in can only use the routes for getting in.
claim before http.Router.adds(_, route, _) {
  route.entry is :credential | :staff
    or route.text is "POST /login" | "POST /forgot" | "POST /reset" | "GET /healthz"
}

fn add_routes(edit router: http.Router<Text>, mail_sender: Str) {
  accounts.add_routes(edit router)
  backroom.add_routes(edit router)
  counts.add_routes(edit router)
  products.add_routes(edit router)
  restocks.add_routes(edit router)
  scanners.add_routes(edit router)
  staff.add_routes(edit router)
  trips.add_routes(edit router)
  router.background(() => account_mail.send_queued(mail_sender))
  router.health("/healthz", () => true)
}

fn sign_in(request: http.SignInRequest) -> auth.SignIn<Text> {
  members.identify_caller(request, database.members())
}

pub fn main() {
  system.private_file_modes()  // so that this machine's other users can't read what it saves
  host = settings.host("HOST") else "127.0.0.1"
  port = settings.port("PORT") else 8080

  // The library's `Staff` callers are this store's managers. There are no `logged_params`, since
  // those are logged unchecked, and could be a secret. Each write logs its subject once it's saved.
  http_config = http.Config { max_body: 65_536, staff_role: manager_role }

  // Check the settings first, since opening the data may upgrade it, and that can't be undone.
  http_config.validate(host)
  mail_sender = account_mail.sender_from_settings()
  _ = account_mail.relay_from_settings()  // Each core makes its own.
  with saved_state.Store = database.open(store_options) {
    startup.add_manager_from_settings()
    startup.update_old_invitations()
    cores.each(config.core_count(port), _ => {
      with mail.Transport = account_mail.relay_from_settings() {
        http.serve(
          host,
          port,
          http_config,
          sign_in,
          http.coded_errors,
          router => add_routes(edit router, mail_sender),
          store: database.upkeep(),
        )
      }
    })
  }
}
