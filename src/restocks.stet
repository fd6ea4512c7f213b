// The routes with which staff report the cases that they've put out, and take a report back.
import error
import json
import server/http { Request, Response, SignedIn }
import server/saved_state { Tx }
import server/verbs { Verbs }
import ./picking { SomeCases }
import ./shelf { Restock, UndoRefusal }
import ./state { database, manager_role, scanner_of, Sku, State }
import ./views { ShelfView }

pub fn add_routes(edit router: http.Router<Text>) {
  router.write("POST /products/:sku/restocks", restock)
  router.write("POST /products/:sku/undo", undo)
}

data Report is json.Json { cases: SomeCases }

// It may be for only part of the pick, as when the backroom has run short.
fn restock(caller: SignedIn<Text>, request: Request, sku: Sku, report: Report) -> Response {
  database.write(request, caller, (state, tx) => {
    tx.log_after_commit("{sku} was restocked by {tx.user_id}")
    http.json_of(200, save_restock(edit state, tx, sku, report.cases))
  })
}

fn save_restock(edit state: State, tx: Tx, sku: Sku, cases: SomeCases) -> ShelfView {
  spec before = (old state).shelves.row(sku)

  // A report is taken exactly when the shelf has been counted and the cases fit. If it's on a
  // trip, that has to be the caller's, and to have taken that many.
  claim succeeds
    == (before is some(was)
      and was.count is some(count)
      and count.on_shelf + cases * was.product.pack_size <= was.product.capacity
      and if was.line is some(line) {
        (old state).trips.row(line.trip_id)?.staff_id == tx.user_id and cases <= line.taken
      })

  claim if fails { state == old state }

  // Just those cases come off the stored shelf's pick, and the reply shows what's left.
  claim if succeeds {
    state.shelves.differs_only_at((old state).shelves, sku)
      and before is some(was)
      and state.shelves.row(sku) is some(shelf)
      and shelf.product == was.product
      and was.count is some(earlier)
      and shelf.count is some(count)
      and count.on_shelf == earlier.on_shelf + cases * was.product.pack_size
      and count.undoable?.staff_id == tx.user_id
      and shelf.line is none
      and not shelf.no_stock
      and result == views.of_shelf(sku, shelf)
  }

  // A count from before this report is now out of date, and no other has become so.
  claim if succeeds {
    before is some(was)
      and state.shelves.row(sku) is some(shelf)
      and every at: Moment { shelf.outdates(at) == (at < tx.now or was.outdates(at)) }
  }

  var shelf = error.found(state.shelves.get(sku))
  trip_id = shelf.line?.trip_id
  if trip_id is some(id) and state.trips.get(id)?.staff_id != tx.user_id {
    fail error.conflict("This shelf is on someone else's trip.", code: "on_trip")
  }

  if not shelf.restock(cases, tx.user_id, tx.now) {
    if trip_id is none {
      fail error.conflict("That's more cases than this shelf's pick.", code: "no_room")
    }

    fail error.conflict("That's more cases than your trip has for this shelf.", code: "no_room")
  }

  state.shelves.put(sku, shelf)
  if trip_id is some(id) and state.line_count(id) == 0 { state.trips.remove(id) }
  views.of_shelf(sku, shelf)
}

data Undo is json.Json { cases: SomeCases? }

// With no body or no `cases`, it's for the whole restock.
fn undo(
  caller: SignedIn<Text>,
  request: Request,
  sku: Sku,
  body: http.Body,
  wanted: http.Later<Undo>,
) -> Response {
  cases = if body.bytes.is_empty() { none } else { wanted.read().cases }
  database.write(request, caller, (state, tx) => {
    tx.log_after_commit("a restock of {sku} was undone by {tx.user_id}")
    http.json_of(200, save_undo(edit state, tx, sku, cases))
  })
}

fn save_undo(edit state: State, tx: Tx, sku: Sku, cases: SomeCases?) -> ShelfView {
  spec before = (old state).shelves.row(sku)

  // Whoever recorded the latest restock can always take it back, and so can a manager. They may
  // name any number of the cases that it's known to have had.
  claim succeeds
    == (before?.count?.undoable is some(restock)
      and before?.no_stock == false
      and scanner_of(tx) is none
      and (restock.staff_id == tx.user_id or tx.role >= manager_role)
      and if cases is some(named) {
        restock.pack_size is some(size) and named * size <= restock.added
      })

  claim if fails { state == old state }

  // No other shelf changes, and no trip does.
  claim state.shelves.differs_only_at((old state).shelves, sku) and state.trips == (old state).trips

  // Just the cases that were named come off, and its time stays if any of its cases do. There's
  // nothing more to undo, and the reply shows what's left.
  claim if succeeds {
    before is some(was)
      and was.count is some(earlier)
      and earlier.undoable is some(restock)
      and state.shelves.row(sku) is some(shelf)
      and shelf.count is some(count)
      and (if cases is some(named) {
        restock.pack_size is some(size) and count.on_shelf == earlier.on_shelf - named * size
      } else {
        count.on_shelf == earlier.on_shelf - restock.added
      })
      and count.undoable is none
      and shelf.restocked_at
        == (if count.on_shelf > earlier.on_shelf - restock.added {
          was.restocked_at
        } else {
          restock.previous_at
        })
      and (shelf.product, shelf.line, shelf.no_stock) == (was.product, was.line, was.no_stock)
      and result == views.of_shelf(sku, shelf)
  }

  // What a scanner saw is never taken away, so nobody is sent out with cases that won't fit.
  claim if succeeds {
    before?.count is some(earlier)
      and result.count is some(count)
      and count.units == earlier.units
      and earlier.units <= count.on_shelf <= earlier.on_shelf
  }

  var shelf = error.found(state.shelves.get(sku))
  if shelf.restock_to_undo() is some(latest) and not may_undo(tx, latest) { fail error.forbidden() }
  if shelf.undo(cases) is some(refusal) { fail error_for(refusal) }
  state.shelves.put(sku, shelf)
  views.of_shelf(sku, shelf)
}

fn may_undo(tx: Tx, latest: Restock) -> Bool {
  // The route takes no scanner's key, but the proofs of the store's rules can't see that.
  scanner_of(tx) is none and (latest.staff_id == tx.user_id or tx.role >= manager_role)
}

fn error_for(refusal: UndoRefusal) -> error.Error {
  match refusal {
    :nothing_to_undo =>
      error.conflict("This shelf has no restock to take back.", code: "nothing_to_undo")
    :cases_unknown =>
      error.conflict("This restock can only be taken back whole.", code: "cases_unknown")
    :too_many_cases =>
      error.conflict("That's more cases than this restock recorded.", code: "too_many_cases")
  }
}
