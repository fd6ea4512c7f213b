// Removes someone from the staff, and ends their trip and the invitations that they sent.
import error
import system
import server/http { Request, Response, Staff }
import server/members
import server/saved_state { Tx }
import ./state { batch_size, database, manager_role, State, unknown_sender }
import ./trips

// The leaver goes last, so that a removal that's cut short leaves no invitation without its sender.
pub fn remove(manager: Staff<Text>, request: Request, leaver_id: Str) -> Response {
  // The number of batches is fixed first, so that new invitations can't keep this going.
  waiting = database.read(
    request,
    state => state.invitation_count(leaver_id) + state.invitation_count(unknown_sender),
  )
  for _ in 0..waiting / batch_size {
    ended = database.change(manager, (state, tx) => {
      end_invitations(edit state, edit tx, leaver_id, batch_size)
    })

    if ended < batch_size { break }
  }

  database.write(request, manager, (state, tx) => {
    _ = error.found(tx.members.get(leaver_id))
    _ = end_invitations(edit state, edit tx, leaver_id, system.no_limit)
    dismiss(edit state, edit tx, leaver_id)
    http.empty(204)
  })
}

// A manager's open invitations go with them, since one could be to an address of their own. So do
// those with no known sender, which may be theirs too. Returns how many were ended.
inline fn end_invitations(edit state: State, edit tx: Tx, leaver_id: Str, limit: Int) -> Int {
  leaver = tx.members.get(leaver_id) else return 0
  if leaver.role < manager_role { return 0 }
  unclaimed = state.invitees_of(unknown_sender, limit)
  invitees = unclaimed + state.invitees_of(leaver_id, limit - unclaimed.size)

  // The proofs of the store's rules need these facts about any number of dismissals.
  spec before = state
  for id in invitees {
    invariant state.revision == before.revision
    invariant state.shelves.has_same_origin(before.shelves)
    invariant state.trips.has_same_origin(before.trips)
    invariant state.invited_by.has_same_origin(before.invited_by)
    invariant has_same_counts(state, before)
    invariant has_only_old_lines(state, before)
    invariant has_only_old_invitations(state, before)

    dismiss(edit state, edit tx, id)
  }

  invitees.size
}

// Managers leave too, and `members.as_staff` wouldn't let one remove another.
fn dismiss(edit state: State, edit tx: Tx, id: Str) {
  // No pick is left waiting for someone who has gone.
  claim if succeeds {
    every trip_id: Text { state.trips.row(trip_id)?.staff_id != id }
  }

  members.remove_account(edit tx, id, members.allowed_by_app(), database)
  state.invited_by.remove(id)
  if state.trip_of(id) is some(trip_id) { trips.cancel_trip(edit state, trip_id) }
}

spec fn has_same_counts(state: State, before: State) -> Bool {
  every sku: Text {
    state.shelves.row(sku)?.count == before.shelves.row(sku)?.count
  }
}

// Each line that's left is as it was, on the trip that it was on.
spec fn has_only_old_lines(state: State, before: State) -> Bool {
  every sku: Text {
    if state.shelves.row(sku)?.line is some(line) {
      line == before.shelves.row(sku)?.line
        and identical(state.trips.row(line.trip_id), before.trips.row(line.trip_id))
    }
  }
}

spec fn has_only_old_invitations(state: State, before: State) -> Bool {
  every id: Text {
    state.invited_by.row(id) is none or state.invited_by.row(id) == before.invited_by.row(id)
  }
}
