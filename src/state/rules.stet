// The rules that every change to the stored data has to follow, by subject. Each is checked as a
// change is saved, and one with a `proved require` is also proved of every route.
part of state

inline fn product_rules(before: State, after: State, edit tx: Tx) {
  same_products =
    after.shelves.all_changes(before.shelves, (_, was, now) => was?.product == now?.product)
  tx.guard_rule("only a manager changes a product", same_products or tx.role >= manager_role)
}

inline fn count_rules(before: State, after: State, edit tx: Tx) {
  // A count only goes when its product does.
  counts_stay = after.shelves.all_changes(before.shelves, (_, was, now) => {
    shelf = now else return true
    shelf.count is not none or was?.count is none
  })

  kept_counts_stay = tx.keeps_rule("a shelf never loses its count", counts_stay)
  proved require kept_counts_stay

  // No other kind of change alters what was counted, or when, or by whom.
  scanners_count = after.shelves.all_changes(before.shelves, (_, was, now) => {
    shelf = now else return true
    count = shelf.count else return true
    kind_of_change(was, shelf, tx) is :new_count
      or was?.count is some(earlier)
        and (count.units, count.at) == (earlier.units, earlier.at)
        and count.scanner_id == earlier.scanner_id
  })

  kept_scanners_count = tx.keeps_rule("only a scanner counts a shelf", scanners_count)
  proved require kept_scanners_count

  // A count that's dated on arrival is in order, even if the server's clock has been set back.
  in_order = after.shelves.all_changes(before.shelves, (_, was, now) => {
    shelf = now else return true
    count = shelf.count else return true
    if kind_of_change(was, shelf, tx) is not :new_count or count.at == tx.now { return true }
    count.at >= (was?.count?.at else count.at) and count.at >= (was?.restocked_at else count.at)
  })

  kept_in_order = tx.keeps_rule("a late count never undoes a newer count or restock", in_order)
  proved require kept_in_order
}

inline fn restock_rules(before: State, after: State, edit tx: Tx) {
  // If `on_shelf` fell without an undo, cases that have been put out would be asked for again.
  filled_once = all_restocks(before, after, tx, (was, count, product) => {
    earlier = was else return true
    added = count.on_shelf - earlier.on_shelf
    added >= 0 and added % product.pack_size == 0
  })

  kept_filled_once = tx.keeps_rule("a restock only adds whole cases", filled_once)
  proved require kept_filled_once

  // A count may be over capacity, and so may a shelf whose facing has been narrowed.
  restocks_fit =
    all_restocks(before, after, tx, (_, count, product) => count.on_shelf <= product.capacity)
  kept_restocks_fit = tx.keeps_rule("a restock never overfills a shelf", restocks_fit)
  proved require kept_restocks_fit

  // Without the time of a restock, a count from before it would ask for those cases again.
  restocks_dated = after.shelves.all_changes(before.shelves, (_, was, now) => {
    shelf = now else return true
    kind = kind_of_change(was, shelf, tx)
    if kind is :restock {
      shelf.restocked_at == max(tx.now, was?.restocked_at else tx.now)
    } else if kind is :whole_undo {
      shelf.restocked_at == was?.restock_to_undo()?.previous_at
    } else {
      shelf.restocked_at == was?.restocked_at
    }
  })

  kept_restocks_dated = tx.keeps_rule("a shelf keeps the time of its last restock", restocks_dated)
  proved require kept_restocks_dated

  is_staff = tx.user_id != "" and scanner_of(tx) is none
  tx.guard_rule("only staff put cases out", all_restocks(before, after, tx, (_, _, _) => is_staff))

  restocks_noted = after.shelves.all_changes(before.shelves, (_, was, now) => {
    (shelf, earlier) = (now else return true, was?.count else return true)
    count = shelf.count else return true
    kind_of_change(was, shelf, tx) is not :restock
      or count.undoable is some(restock)
        and restock.staff_id == tx.user_id
        and restock.added == count.on_shelf - earlier.on_shelf
        and restock.previous_at == was?.restocked_at
        and restock.pack_size == shelf.product.pack_size
  })

  kept_restocks_noted = tx.keeps_rule("a restock saves what would undo it", restocks_noted)
  proved require kept_restocks_noted
}

inline fn undo_rules(before: State, after: State, edit tx: Tx) {
  // What was counted, and the time of the last restock, have rules of their own above.
  undos_exact = all_undos(before, after, tx, (was, restock, shelf) => {
    (earlier, count) = (was.count else return false, shelf.count else return false)
    taken_off = earlier.on_shelf - count.on_shelf
    is_some_cases =
      restock.pack_size is some(size) and 0 < taken_off < restock.added and taken_off % size == 0
    (taken_off == restock.added or is_some_cases)
      and (shelf.product, shelf.line, shelf.no_stock) == (was.product, was.line, was.no_stock)
  })

  kept_undos_exact = tx.keeps_rule("an undo only takes off what the restock added", undos_exact)
  proved require kept_undos_exact

  undos_allowed = all_undos(before, after, tx, (_, restock, _) => {
    scanner_of(tx) is none and (restock.staff_id == tx.user_id or tx.role >= manager_role)
  })

  kept_undos_allowed =
    tx.keeps_rule("only its recorder or a manager undoes a restock", undos_allowed)
  proved require kept_undos_allowed
}

inline fn trip_rules(before: State, after: State, edit tx: Tx) {
  (shelves, trips) = (after.shelves, after.trips)

  // A shelf that was left on a trip that has ended would be on nobody's list.
  lines_on_open_trips = shelves.all_new_values(
    before.shelves,
    shelf => shelf.line?.trip_id,
    trip_id => if trip_id is some(id) { trips.has(id) } else { true },
  )
    and trips.all_changes(
      before.trips,
      (id, _, now) => now is not none or after.line_count(id) == 0,
    )

  kept_lines_on_open_trips = tx.keeps_rule("a shelf is only on an open trip", lines_on_open_trips)
  proved require kept_lines_on_open_trips

  trips_stay = trips.all_changes(before.trips, (_, was, now) => {
    trip = now else return true
    was is none and trip.staff_id == tx.user_id
  })

  kept_trips_stay = tx.keeps_rule("a trip is only ever its starter's", trips_stay)
  proved require kept_trips_stay

  lines_stay = shelves.all_changes(before.shelves, (_, was, now) => {
    line = now?.line else return true
    line == was?.line or was?.line is none and not before.trips.has(line.trip_id)
  })

  kept_lines_stay = tx.keeps_rule("a line is fixed when its trip starts", lines_stay)
  proved require kept_lines_stay

  packs_stay = shelves.all_changes(before.shelves, (_, was, now) => {
    was?.line is none or now?.product.pack_size == was?.product.pack_size
  })

  kept_packs_stay = tx.keeps_rule("a product on a trip keeps its pack size", packs_stay)
  proved require kept_packs_stay

  // Recording a line ends it, so it can't be recorded again.
  recorded_once = shelves.all_changes(before.shelves, (_, was, now) => {
    (line, earlier) = (was?.line else return true, was?.count else return true)
    (shelf, count) = (now else return true, now?.count else return true)
    kind_of_change(was, shelf, tx) is not :restock
      or shelf.line is none
        and before.trips.get(line.trip_id)?.staff_id == tx.user_id
        and count.on_shelf - earlier.on_shelf <= i128(line.taken) * shelf.product.pack_size
  })

  kept_recorded_once = tx.keeps_rule("a trip's holder records its cases once", recorded_once)
  proved require kept_recorded_once
}

inline fn invitation_rules(before: State, after: State, edit tx: Tx) {
  // Otherwise a manager could leave more to clear up than their removal has time for.
  invitations_limited = after.invited_by.all_new_values(
    before.invited_by,
    sender => sender,
    sender => sender == unknown_sender or after.invitation_count(sender) <= max_invitations,
  )

  kept_invitations_limited =
    tx.keeps_rule("no manager is given an invitation past their limit", invitations_limited)
  proved require kept_invitations_limited
}

// Tests each restock in a change, given the shelf's count before and after, and its product.
inline fn all_restocks(
  before: State,
  after: State,
  tx: Tx,
  rule: fn(Count?, Count, Product) -> Bool,
) -> Bool {
  after.shelves.all_changes(before.shelves, (_, was, now) => {
    shelf = now else return true
    count = shelf.count else return true
    kind_of_change(was, shelf, tx) is not :restock or rule(was?.count, count, shelf.product)
  })
}

// Tests each undo in a change, given the shelf before, its latest restock, and the shelf after.
inline fn all_undos(
  before: State,
  after: State,
  tx: Tx,
  rule: fn(Shelf, Restock, Shelf) -> Bool,
) -> Bool {
  after.shelves.all_changes(before.shelves, (_, was, now) => {
    (earlier, shelf) = (was else return true, now else return true)
    restock = earlier.restock_to_undo() else return true
    kind_of_change(was, shelf, tx) is not :whole_undo | :partial_undo
      or rule(earlier, restock, shelf)
  })
}
