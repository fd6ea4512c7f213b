// The keys under which the store files each row.
part of state

// What puts a shelf on each list, in the spec's terms and without the code's arithmetic.
spec fn has_room_for_case(shelf: Shelf) -> Bool {
  shelf.count is some(count) and count.on_shelf + shelf.product.pack_size <= shelf.product.capacity
}

spec fn is_to_pick(shelf: Shelf) -> Bool { has_room_for_case(shelf) and shelf.line is none }

spec fn is_over_capacity(shelf: Shelf) -> Bool {
  shelf.count is some(count) and count.on_shelf > shelf.product.capacity
}

pub data ShelfIndexes {
  // The shelves that need someone's attention, by location.
  to_pick: store.Index<Text>,
  flagged: store.Index<Text>,

  // The picks that a new trip may take, by location, with the empty shelves kept apart.
  to_load_first: store.Index<Text>,
  to_load_next: store.Index<Text>,

  on_trip: store.Index<Text>,  // by the trip's id
}

pub ShelfIndexes is store.Indexes<Text, Shelf> {
  fn add_keys(edit self, _sku: Text, shelf: Shelf) {
    // A shelf is filed under its own location, on just the list that it belongs on.
    claim every key: Text {
      @to_pick.has(key)
        == ((old @to_pick).has(key) or key == shelf.product.location and is_to_pick(shelf))
    }

    claim every key: Text {
      @flagged.has(key)
        == ((old @flagged).has(key) or key == shelf.product.location and is_over_capacity(shelf))
    }

    claim every key: Text {
      @on_trip.has(key) == ((old @on_trip).has(key) or key == shelf.line?.trip_id)
    }

    if shelf.line is some(line) { @on_trip.add(line.trip_id) }
    pick = shelf.pick() else return
    location = shelf.product.location
    if pick.is_flagged { @flagged.add(location) }
    if pick.cases == 0 or shelf.line is not none { return }
    @to_pick.add(location)
    if shelf.no_stock { return }
    if shelf.count?.on_shelf == 0 {
      @to_load_first.add(location)
    } else {
      @to_load_next.add(location)
    }
  }
}

pub data TripIndexes { holder: store.Index<Text> }

pub TripIndexes is store.Indexes<Text, Trip> {
  fn add_keys(edit self, _id: Text, trip: Trip) { @holder.add_unique(trip.staff_id) }
}

pub data InvitationIndexes { sender: store.Index<Text> }

pub InvitationIndexes is store.Indexes<Text, Text> {
  fn add_keys(edit self, _invitee: Text, sender: Text) { @sender.add(sender) }
}
