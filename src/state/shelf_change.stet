// Tells the store's rules what kind of change a shelf had. It goes by the rows alone, and takes no
// route's word for it.
part of state

type ShelfChange =
  | no_count
  | same_count
  | empty_finish
  | new_count
  | whole_undo
  | partial_undo
  | restock

// The first kind that fits is the answer. Any edit to a count that fits no other is held to be a
// restock, and to a restock's rules, so none escapes.
fn kind_of_change(was: Shelf?, shelf: Shelf, tx: Tx) -> ShelfChange {
  count = shelf.count else return :no_count
  if was?.count == count { return :same_count }
  if is_empty_finish(was, shelf) { return :empty_finish }
  if is_new_count(count, tx) { return :new_count }

  // An undo uses the latest restock up, and leaves none in its place.
  if was?.count is some(earlier)
      and was?.restock_to_undo() is some(latest)
      and count.undoable is none {
    is_all_taken_back = count.on_shelf == earlier.on_shelf - latest.added
    return if is_all_taken_back { :whole_undo } else { :partial_undo }
  }

  :restock
}

// A line that's finished with no cases leaves nothing to undo, and the rest of the count as it was.
fn is_empty_finish(was: Shelf?, shelf: Shelf) -> Bool {
  was?.line is not none
    and shelf.line is none
    and was?.count is some(earlier)
    and shelf.count == Count { ..earlier, undoable: none }
}

// A new count is in the name of the scanner that's sending it, isn't dated later than it arrives,
// and carries nothing over.
fn is_new_count(count: Count, tx: Tx) -> Bool {
  scanner_of(tx) == count.scanner_id
    and count.at <= tx.now
    and count.on_shelf == count.units
    and count.undoable is none
}
