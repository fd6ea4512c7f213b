// The routes with which a manager adds and removes people.
import error
import json
import settings
import smtp
import server/http { Created, Reply, Request, Response, Staff }
import server/members
import server/password_reset
import server/saved_state { Tx }
import server/verbs { Verbs }
import ./state { database, manager_role, State }
import ./views

pub fn add_routes(edit router: http.Router<Text>) {
  // Only a manager sees or changes who works here.
  claim before http.Router.adds(_, route, _) { route.entry is :staff }

  router.read("GET /staff", list)
  router.write("POST /staff", invite)
  router.write("DELETE /staff/:id", remove)
}

// Nobody signs up, so a server with no manager would be of no use to anyone.
pub fn add_manager_from_settings() {
  members.add_admin_from_env("MANAGER_EMAIL", "MANAGER_PASSWORD", database, role: manager_role)
  if database.members().list(limit: 1).items.is_empty() {
    fail settings.invalid("MANAGER_EMAIL", "set it and MANAGER_PASSWORD to add the first manager")
  }
}

data StaffList is json.Json { staff: List<views.MemberView> }

fn list(_: Staff<Text>) -> StaffList {
  StaffList { staff: database.members().list().items.map(member => views.of_member(member)) }
}

data NewHire is json.Json { email: Text }

// They choose their own password with a mailed code, so the manager never knows it.
fn invite(manager: Staff<Text>, request: Request, hire: NewHire) -> Response {
  // `invite` accepts some addresses that the mailer doesn't.
  if smtp.Address.parse_international(hire.email) is none {
    fail error.bad_request("Mail can't be sent to that address.", code: "bad_name")
  }

  database.write(request, manager, (state, tx) => {
    member = password_reset.invite(edit tx, hire.email, members.as_staff(manager), database)
    state.invited_by.put(member.id, tx.user_id)
    Created(views.of_member(member)).respond()
  })
}

// Nobody may remove themselves, so the store always keeps a manager.
fn remove(manager: Staff<Text>, request: Request, id: Str) -> Response {
  // Going through everyone would take longer with each person whom the leaver had added.
  claim members.Members.list never called

  database.write(request, manager, (state, tx) => {
    if id == tx.user_id {
      fail error.conflict("Another manager has to remove you.", code: "self")
    }

    // A manager's open invitations go with them, since one could be to an address of their own.
    leaver = error.found(tx.members.get(id))
    spec before = state
    if leaver.role >= manager_role {
      for invitee in open_invitations_from(id, state, tx) {
        invariant has_only_lost_trips(state, before)

        dismiss(edit state, edit tx, invitee)
      }
    }

    dismiss(edit state, edit tx, id)
    prove has_only_lost_trips(state, before)
    http.empty(204)
  })
}

// What the proofs of the store's rules need to know of any number of dismissals.
spec fn has_only_lost_trips(state: State, before: State) -> Bool {
  state.revision == before.revision
    and state.shelves.has_same_origin(before.shelves)
    and state.trips.has_same_origin(before.trips)
    and every sku: Text {
      state.shelves.row(sku)?.count == before.shelves.row(sku)?.count
    }
    and every sku: Text {
      if state.shelves.row(sku)?.line is some(line) {
        line == before.shelves.row(sku)?.line
          and identical(state.trips.row(line.trip_id), before.trips.row(line.trip_id))
      }
    }
}

// The ids of this manager's invitees who haven't accepted. An invitation from before senders were
// recorded may be theirs too.
fn open_invitations_from(manager_id: Str, state: State, tx: Tx) -> List<Text> {
  tx.members.list().items.filter_map(member => {
    sender = state.invited_by.get(member.id)
    if member.invited and (sender is none or sender == manager_id) { member.id } else { none }
  })
}

// Managers leave too, and `members.as_staff` wouldn't let one remove another.
fn dismiss(edit state: State, edit tx: Tx, id: Str) {
  // No pick is left waiting for someone who has gone.
  claim if succeeds {
    every trip_id: Text { state.trips.row(trip_id)?.staff_id != id }
  }

  members.remove_account(edit tx, id, members.allowed_by_app(), database)
  state.invited_by.remove(id)
  if state.trip_of(id) is some(trip_id) { state.cancel_trip(trip_id) }
}
