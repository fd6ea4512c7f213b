// The routes with which a manager gives each handheld scanner a key. The keys are the store's, so
// they outlast the manager who made them.
import json
import server/account
import server/api_keys
import server/http { Request, Response, Staff }
import server/members
import server/verbs { Verbs }
import ./state { database }

const store_team = "store"
const max_scanners = 1_000

pub fn add_routes(edit router: http.Router<Text>) {
  // Only a manager sees or changes which scanners have keys.
  claim before http.Router.adds(_, route, _) { route.entry is :staff }

  router.read("GET /scanners", list)
  router.with(members.slow, group => group.write("POST /scanners", add))
  router.write("DELETE /scanners/:id", revoke)
}

data ScannerList is json.Json { scanners: List<api_keys.Key> }

fn list(_: Staff<Text>) -> ScannerList {
  ScannerList { scanners: api_keys.list(database.members(), :team(store_team)) }
}

data NewScanner is json.Json { label: Text, password: account.Password }

// This takes the manager's password, so that a stolen session can't make a key.
fn add(manager: Staff<Text>, request: Request, new: NewScanner) -> Response {
  api_keys.create(
    request,
    http.caller_of_staff(manager),
    new.password,
    new.label,
    database,
    password_grace: 0s,
    (_, _, key) => http.json_of(201, key),
    rights: :team(store_team),
    max_keys: max_scanners,
    prefix: "scanner_",
  )
}

fn revoke(manager: Staff<Text>, request: Request, id: Str) -> Response {
  database.write(request, manager, (_, tx) => {
    api_keys.revoke(edit tx, :team(store_team), id)
    tx.log_after_commit("scanner {id} was revoked by {tx.user_id}")
    http.empty(204)
  })
}
