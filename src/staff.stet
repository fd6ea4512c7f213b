// The routes with which a manager adds and removes people.
import error
import json
import smtp
import server/http { Created, Reply, Request, Response, Staff }
import server/members
import server/password_reset
import server/verbs { Verbs }
import ./removal
import ./state { database, max_invitations }
import ./views

pub fn add_routes(edit router: http.Router<Text>) {
  // Only a manager sees or changes who works here.
  claim before http.Router.adds(_, route, _) { route.entry is :staff }

  router.read("GET /staff", list)
  router.write("POST /staff", invite)

  // An earlier version may have saved any number of invitations for a removal to end.
  router.with(http.Options { time_limit: 5m }, group => {
    group.write("DELETE /staff/:id", remove)
  })
}

data StaffList is json.Json { staff: List<views.MemberView> }

// This is where a leaver's id is found, so it has to cope with any number of their invitees.
fn list(_: Staff<Text>, request: Request) -> Response {
  people = database.members()
  request.compute(() => {
    http.json_of(200, StaffList {
      staff: people.list().items.map(member => views.of_member(member)),
    })
  })
}

data NewHire is json.Json { email: Text }

// They choose their own password with a mailed code, so the manager never knows it.
fn invite(manager: Staff<Text>, request: Request, hire: NewHire) -> Response {
  // `invite` accepts some addresses that the mailer doesn't.
  if smtp.Address.parse_international(hire.email) is none {
    fail error.bad_request("Mail can't be sent to that address.", code: "bad_name")
  }

  database.write(request, manager, (state, tx) => {
    member = password_reset.invite(edit tx, hire.email, members.as_staff(manager), database)
    is_resent = state.invited_by.get(member.id) == tx.user_id
    state.invited_by.put(member.id, tx.user_id)
    if not is_resent and state.invitation_count(tx.user_id) > max_invitations {
      fail error.conflict(
        "Too many of your invitations haven't been accepted.",
        code: "too_many_invitations",
      )
    }

    Created(views.of_member(member)).respond()
  })
}

fn remove(manager: Staff<Text>, request: Request, id: Str) -> Response {
  // Going through everyone would take longer with each person whom the leaver had added.
  claim members.Members.list never called

  // Nobody may remove themselves, so the store always keeps a manager. That's refused in a write,
  // which first checks the caller's session and idempotency key.
  if id == manager.id {
    return database.write(request, manager, (_, _) => {
      fail error.conflict("Another manager has to remove you.", code: "self")
    })
  }

  removal.remove(manager, request, id)
}
