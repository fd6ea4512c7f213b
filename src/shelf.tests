// Tests of restocks that an earlier version saved, which no route can make today.

const beans = Product { name: "Beans", location: "A1", capacity: 30, pack_size: 6 }
const first_restock_at = Moment.epoch() + 30m
const first_count = Count { units: 5, on_shelf: 11, at: Moment.epoch(), scanner_id: "aisles" }

const restocked_once = Shelf {
  product: beans,
  count: first_count,
  restocked_at: first_restock_at,
  line: Line { trip_id: "anns", taken: 2 },
}

const second_restock = Restock {
  staff_id: "ann",
  added: 6,
  previous_at: first_restock_at,
  pack_size: 6,
}

fn restocked_again(undoable: Restock) -> Shelf {
  count = Count { ..first_count, on_shelf: 17, undoable }
  Shelf { ..restocked_once, count, restocked_at: first_restock_at + 20m }
}

test "a restock that an earlier version saved can only be taken back whole" {
  var shelf = restocked_again(Restock { ..second_restock, pack_size: none })
  expect shelf.undo(1) == :cases_unknown and shelf.count?.on_shelf == 17
  expect shelf.undo(none) is none and shelf == restocked_once
}

test "a restock that an earlier version left under a no_stock mark can't be taken back" {
  expect restocked_again(second_restock).restock_to_undo() == second_restock
  var marked = Shelf { ..restocked_again(second_restock), line: none, no_stock: true }
  expect marked.restock_to_undo() is none
  expect marked.undo(none) == :nothing_to_undo and marked.count?.on_shelf == 17
}
