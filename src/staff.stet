// The routes with which a manager adds and removes people.
import error
import json
import settings
import server/http { Created, Reply, Request, Response, Staff }
import server/members
import server/password_reset
import server/verbs { Verbs }
import ./state { database, manager_role }
import ./views

pub fn add_routes(edit router: http.Router<Text>) {
  // Only a manager sees or changes who works here.
  claim before http.Router.adds(_, route, _) { route.entry is :staff }

  router.read("GET /staff", list)
  router.write("POST /staff", invite)
  router.write("DELETE /staff/:id", remove)
}

// Nobody signs up, so a server with no manager would be of no use to anyone.
pub fn add_manager_from_settings() {
  members.add_admin_from_env("MANAGER_EMAIL", "MANAGER_PASSWORD", database, role: manager_role)
  if database.members().list(limit: 1).items.is_empty() {
    fail settings.invalid("MANAGER_EMAIL", "set it and MANAGER_PASSWORD to add the first manager")
  }
}

data StaffList is json.Json { staff: List<views.MemberView> }

fn list(_: Staff<Text>) -> StaffList {
  StaffList { staff: database.members().list().items.map(member => views.of_member(member)) }
}

data NewHire is json.Json { email: Text }

// They choose their own password with a mailed code, so the manager never knows it.
fn invite(manager: Staff<Text>, request: Request, hire: NewHire) -> Response {
  database.write(request, manager, (_, tx) => {
    member = password_reset.invite(edit tx, hire.email, members.as_staff(manager), database)
    Created(views.of_member(member)).respond()
  })
}

// Managers leave too, and `members.as_staff` wouldn't let one remove another. Nobody may remove
// themselves, so the store always keeps a manager.
fn remove(manager: Staff<Text>, request: Request, id: Str) -> Response {
  database.write(request, manager, (_, tx) => {
    if id == tx.user_id {
      fail error.conflict("Another manager has to remove you.", code: "self")
    }

    members.remove_account(edit tx, id, members.allowed_by_app(), database)
    http.empty(204)
  })
}
