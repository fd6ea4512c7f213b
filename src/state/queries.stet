// The lookups that go through an index.
part of state

pub type ByLocation = store.Iter<Text, Shelf, store.InMemory, store.ByIndex<Text>>

pub fn State.shelves_to_pick(self) -> ByLocation { @shelves.all_by(it => it.to_pick) }
pub fn State.flagged_shelves(self) -> ByLocation { @shelves.all_by(it => it.flagged) }

// A gap is only left off the pick list while it's on a trip, and nobody is sent to a shelf that has
// no room for a case.
pub proof fn pick_list_is_exact(state: State, sku: Text) {
  claim state.shelves_to_pick().keys().has(sku)
    == (state.shelves.row(sku) is some(shelf) and is_to_pick(shelf))
}

pub proof fn flags_are_exact(state: State, sku: Text) {
  claim state.flagged_shelves().keys().has(sku)
    == (state.shelves.row(sku) is some(shelf) and is_over_capacity(shelf))
}

// The SKUs of the first picks that a trip to this aisle would load, in that order.
pub fn State.next_to_load(self, aisle: Str, limit: Int) -> List<Text> {
  empty = @shelves.all_by(it => it.to_load_first).with_prefix(aisle).limit(limit).keys()
  others = @shelves.all_by(it => it.to_load_next).with_prefix(aisle).limit(limit - empty.size)
  empty + others.keys()
}

// The SKUs of a trip's shelves, in order.
pub fn State.skus_on(self, trip_id: Str) -> List<Text> {
  claim every sku: Text {
    result.has(sku) == (@shelves.row(sku)?.line?.trip_id == trip_id)
  }

  claim every i in 0..result.size {
    every j in 0..i { result[j] != result[i] }
  }

  @shelves.all_with_key(it => it.on_trip, trip_id).keys()
}

pub fn State.line_count(self, trip_id: Str) -> Int { @shelves.count_by(it => it.on_trip, trip_id) }

pub fn State.indexed_shelf(self, sku: Str) -> Shelf {
  @shelves.get(sku) else panic("an index only has the SKUs of stored shelves")
}

// The id of this person's open trip.
pub fn State.trip_of(self, staff_id: Str) -> Text? {
  claim every id: Text { (result == id) == (@trips.row(id)?.staff_id == staff_id) }

  (id, _) = try @trips.find(it => it.holder, staff_id)
  id
}

pub fn State.invitation_count(self, sender: Str) -> Int {
  @invited_by.count_by(it => it.sender, sender)
}

// The ids of the first few people who have an open invitation from this sender.
pub fn State.invitees_of(self, sender: Str, limit: Int) -> List<Text> {
  @invited_by.all_with_key(it => it.sender, sender).limit(limit).keys()
}
