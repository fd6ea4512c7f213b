// Runs the built server with a hostile manager, who tries to invite 100,000 people and is then
// removed. Only the built server shows whether that fits in a request's time.
import exec
import json { Json }
import settings
import tasks
import web
import ./support/built_server { password, start }

const try_count = 100_000
const dead_relay = "127.0.0.1:1"

data Session is Json { id: Text, token: Text }
data Person is Json { email: Text }
data StaffList is Json { staff: List<Person> }
data Refusal is Json { error: Text }

fn guest() -> web.Client {
  web.Client { site: web.site(settings.url("URL") else panic("URL isn't set")) }
}

fn login_of(name: Str) -> Text {
  json.object().put("email", "{name}@example.com").put("password", password).finish()
}

// Returns their id, and a client that's signed in as them.
fn log_in(name: Str) -> (Text, web.Client) {
  url = settings.url("URL") else panic("URL isn't set")
  session = guest().post_json<Session>("/login", login_of(name))
  (session.id, web.Client { site: web.site(url), auth: web.bearer_from_secret(session.token, url) })
}

// The reply's status, or the code of a 409.
fn outcome(client: web.Client, path: Url, request: web.Request) -> Text {
  :response(reply) = client.send(path, request) else panic("the server didn't answer")
  if reply.status == 409 { json.decode<Refusal>(reply.body).error } else { "{reply.status}" }
}

fn invite(manager: web.Client, name: Str) -> Text {
  body = json.object().put("email", "{name}@example.com").finish()
  outcome(manager, "/staff", web.Request { method: "POST", body: :json(body) })
}

fn expect_mal_gone(boss: web.Client, mal: web.Client) {
  if outcome(mal, "/picks", web.Request {}) != "401" { panic("Mal's token still works") }
  login = web.Request { method: "POST", body: :json(login_of("mal")) }
  if outcome(guest(), "/login", login) != "401" { panic("Mal can still log in") }
  addresses = boss.get_json<StaffList>("/staff").staff.map(person => person.email)
  if addresses != ["boss@example.com", "cy@example.com"] { panic("the staff list is wrong") }
}

fn main() {
  _ = exec.stop(start("boss", dead_relay), :term, 10s)
  var server = start("mal", dead_relay)
  (_, boss) = log_in("boss")
  (mal_id, mal) = log_in("mal")

  first = tasks.map_index(1_000, max_tasks: 64, i => invite(mal, "n{i}"))
  if first.any(answer => answer != "201") { panic("one of the first 1,000 was refused") }
  rest = tasks.map_index(try_count - 1_000, max_tasks: 64, i => invite(mal, "n{1_000 + i}"))
  if rest.any(answer => answer is not "201" | "too_many_invitations") {
    panic("an invitation got the wrong answer")
  }

  if invite(boss, "cy") != "201" { panic("another manager's invitation was refused") }
  removal = outcome(boss, "/staff/{mal_id}", web.Request { method: "DELETE" })
  if removal != "204" { panic("removing Mal got {removal}") }
  expect_mal_gone(boss, mal)

  _ = exec.stop(server, :kill, 0s)
  server = start("mal", dead_relay)
  expect_mal_gone(boss, mal)
  if exec.stop(server, :term, 10s) is not :exited(0) { panic("the server didn't stop cleanly") }
}
