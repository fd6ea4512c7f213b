// The stored data. Its parts have its indexes, its queries and the rules on every change.
part state/indexes, state/queries, state/rules, state/shelf_change

import server/saved_state { Tx }
import server/store
import ./shelf { Count, Product, Restock, Shelf }

pub const manager_role = 1

// The most unaccepted invitations that a manager may have, which bounds the work of removing them.
pub const max_invitations = 1_000

// How many people one change works on. The store takes a change this small even when it's full.
pub const batch_size = 100

// Stands for the sender of an invitation from before senders were recorded.
pub const unknown_sender = ""

// The id of the scanner that's making this change, if it's a scanner that is.
pub fn scanner_of(tx: Tx) -> Str? { tx.user_id.strip_prefix("key:") }

// The code that a scanner reads from a shelf's label.
pub type Sku = Text where 1 <= it.size <= 64 and it.bytes.all(byte => is_sku_byte(byte))

fn is_sku_byte(byte: u8) -> Bool { byte.is_letter() or byte.is_digit() or byte is '-' | '_' }

// An open trip. Its lines are on its shelves, and nothing is kept of one that has ended.
pub data Trip { staff_id: Text, started_at: Moment }

pub type State {
  pub shelves: store.Table<Text, Shelf, store.InMemory, ShelfIndexes> = store.Table(),  // by SKU
  pub trips: store.Table<Text, Trip, store.InMemory, TripIndexes> = store.Table(),  // by id
  pub readonly revision: Int = 0,  // It goes up with each change to a shelf or a trip.

  // Under the id of each invitee who hasn't accepted, the id of the manager who last invited them.
  pub invited_by: store.Table<Text, Text, store.InMemory, InvitationIndexes> = store.Table(),
}

pub State is store.Tables

pub const database = saved_state.Database<State>.new()

pub State is saved_state.Stored {
  keeps_members = true
  keeps_jobs = true  // for mail that's waiting to be sent

  fn add_to_change(before: State, edit after: State, edit _tx: Tx) {
    is_unchanged = after.shelves.all_changes(before.shelves, (_, was, now) => was == now)
      and after.trips.all_changes(before.trips, (_, was, now) => was == now)
    if not is_unchanged { after.revision += 1 }
  }

  fn rules(before: State, after: State, edit tx: Tx) {
    // A new table won't compile until it's listed here.
    State { shelves, trips, revision, invited_by: _ } = after

    // If this function had no `proved require` of its own, the prover would ask it, and not each
    // route, to meet those in the functions below.
    is_announced = shelves.all_changes(before.shelves, (_, _, _) => revision > before.revision)
    kept_is_announced = tx.keeps_rule("a change to a shelf raises the revision", is_announced)
    proved require kept_is_announced

    trips_announced = trips.all_changes(before.trips, (_, _, _) => revision > before.revision)
    kept_trips_announced = tx.keeps_rule("a change to a trip raises the revision", trips_announced)
    proved require kept_trips_announced

    product_rules(before, after, edit tx)
    count_rules(before, after, edit tx)
    restock_rules(before, after, edit tx)
    undo_rules(before, after, edit tx)
    trip_rules(before, after, edit tx)
    invitation_rules(before, after, edit tx)
  }
}
