// The routes with which a manager adds and removes people.
import error
import json
import smtp
import system
import server/http { Created, Reply, Request, Response, Staff }
import server/members
import server/password_reset
import server/saved_state { Tx }
import server/verbs { Verbs }
import ./state { batch_size, database, manager_role, max_invitations, State, unknown_sender }
import ./trips
import ./views

pub fn add_routes(edit router: http.Router<Text>) {
  // Only a manager sees or changes who works here.
  claim before http.Router.adds(_, route, _) { route.entry is :staff }

  router.read("GET /staff", list)
  router.write("POST /staff", invite)

  // An earlier version may have saved any number of invitations for a removal to end.
  router.with(http.Options { time_limit: 5m }, group => {
    group.write("DELETE /staff/:id", remove)
  })
}

data StaffList is json.Json { staff: List<views.MemberView> }

// This is where a leaver's id is found, so it has to cope with any number of their invitees.
fn list(_: Staff<Text>, request: Request) -> Response {
  people = database.members()
  request.compute(() => {
    http.json_of(200, StaffList {
      staff: people.list().items.map(member => views.of_member(member)),
    })
  })
}

data NewHire is json.Json { email: Text }

// They choose their own password with a mailed code, so the manager never knows it.
fn invite(manager: Staff<Text>, request: Request, hire: NewHire) -> Response {
  // `invite` accepts some addresses that the mailer doesn't.
  if smtp.Address.parse_international(hire.email) is none {
    fail error.bad_request("Mail can't be sent to that address.", code: "bad_name")
  }

  database.write(request, manager, (state, tx) => {
    member = password_reset.invite(edit tx, hire.email, members.as_staff(manager), database)
    is_resent = state.invited_by.get(member.id) == tx.user_id
    state.invited_by.put(member.id, tx.user_id)
    if not is_resent and state.invitation_count(tx.user_id) > max_invitations {
      fail error.conflict(
        "Too many of your invitations haven't been accepted.",
        code: "too_many_invitations",
      )
    }

    Created(views.of_member(member)).respond()
  })
}

// Nobody may remove themselves, so the store always keeps a manager.
fn remove(manager: Staff<Text>, request: Request, id: Str) -> Response {
  // Going through everyone would take longer with each person whom the leaver had added.
  claim members.Members.list never called

  // The number of batches is fixed first, so that new invitations can't keep this going. The leaver
  // goes last, so that a removal that's cut short leaves no invitation without its sender.
  waiting = database.read(
    request,
    state => state.invitation_count(id) + state.invitation_count(unknown_sender),
  )
  for _ in 0..waiting / batch_size {
    if not database.change(manager, (state, tx) => end_batch(edit state, edit tx, id)) { break }
  }

  database.write(request, manager, (state, tx) => {
    if id == tx.user_id {
      fail error.conflict("Another manager has to remove you.", code: "self")
    }

    _ = error.found(tx.members.get(id))
    dismiss_all(edit state, edit tx, invitees_leaving_with(id, state, tx, system.no_limit) + [id])
    http.empty(204)
  })
}

// Ends a batch of a leaver's invitations, and returns false if there weren't that many to end.
fn end_batch(edit state: State, edit tx: Tx, id: Str) -> Bool {
  invitees = invitees_leaving_with(id, state, tx, batch_size)
  if id == tx.user_id or invitees.size < batch_size { return false }
  dismiss_all(edit state, edit tx, invitees)
  true
}

// A manager's open invitations go with them, since one could be to an address of their own. So do
// those with no known sender, which may be theirs too.
fn invitees_leaving_with(id: Str, state: State, tx: Tx, limit: Int) -> List<Text> {
  leaver = tx.members.get(id) else return []
  if leaver.role < manager_role { return [] }
  unclaimed = state.invitees_of(unknown_sender, limit)
  unclaimed + state.invitees_of(id, limit - unclaimed.size)
}

inline fn dismiss_all(edit state: State, edit tx: Tx, ids: [Text]) {
  spec before = state
  for id in ids {
    invariant has_only_lost_trips(state, before)
    invariant has_only_lost_invitations(state, before)

    dismiss(edit state, edit tx, id)
  }
}

// What the proofs of the store's rules need to know of any number of dismissals.
spec fn has_only_lost_trips(state: State, before: State) -> Bool {
  state.revision == before.revision
    and state.shelves.has_same_origin(before.shelves)
    and state.trips.has_same_origin(before.trips)
    and every sku: Text {
      state.shelves.row(sku)?.count == before.shelves.row(sku)?.count
    }
    and every sku: Text {
      if state.shelves.row(sku)?.line is some(line) {
        line == before.shelves.row(sku)?.line
          and identical(state.trips.row(line.trip_id), before.trips.row(line.trip_id))
      }
    }
}

spec fn has_only_lost_invitations(state: State, before: State) -> Bool {
  state.invited_by.has_same_origin(before.invited_by) and every id: Text {
    state.invited_by.row(id) is none or state.invited_by.row(id) == before.invited_by.row(id)
  }
}

// Managers leave too, and `members.as_staff` wouldn't let one remove another.
fn dismiss(edit state: State, edit tx: Tx, id: Str) {
  // No pick is left waiting for someone who has gone.
  claim if succeeds {
    every trip_id: Text { state.trips.row(trip_id)?.staff_id != id }
  }

  members.remove_account(edit tx, id, members.allowed_by_app(), database)
  state.invited_by.remove(id)
  if state.trip_of(id) is some(trip_id) { trips.cancel_trip(edit state, trip_id) }
}
