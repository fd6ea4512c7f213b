// The routes with which staff take a trolley of picks that nobody else will fetch.
import error
import json
import server/http { Request, Response, SignedIn }
import server/saved_state { Tx }
import server/verbs { Verbs }
import ./shelf { Shelf }
import ./state { database, manager_role, State, Trip }
import ./views { TripView }

pub fn add_routes(edit router: http.Router<Text>) {
  router.read("GET /trips", list)
  router.read("GET /trips/:id", show)
  router.write("POST /trips", open)
  router.write("POST /trips/:id/finish", finish)
  router.write("DELETE /trips/:id", cancel)
}

data TripList is json.Json { trips: List<TripView> }

// Later ids sort after earlier ones, so the oldest comes first.
fn list(_: SignedIn<Text>, request: Request) -> TripList {
  database.read(request, state => TripList {
    trips: state.trips.all().map(row => views.of_trip(row.key(), row.value(), state)),
  })
}

fn show(_: SignedIn<Text>, request: Request, id: Str) -> TripView {
  database.read(request, state => views.of_trip(id, error.found(state.trips.get(id)), state))
}

type TrolleySize = Int where 1 <= it <= 200
data NewTrip is json.Json { max_cases: TrolleySize, aisle: Text? }

fn open(caller: SignedIn<Text>, request: Request, new: NewTrip) -> Response {
  database.write(request, caller, (state, tx) => {
    id = tx.new_id()
    tx.log_after_commit("trip {id} was started by {tx.user_id}")
    http.json_of(201, open_trip(edit state, tx, id, new.max_cases, new.aisle else ""))
  })
}

fn open_trip(edit state: State, tx: Tx, id: Str, max_cases: TrolleySize, aisle: Str) -> TripView {
  if state.trip_of(tx.user_id) is not none {
    fail error.conflict("Finish or cancel your open trip first.", code: "trip_open")
  }

  // Each pick is for a case or more, so the trolley can't take more picks than this.
  skus = state.next_to_load(aisle, limit: max_cases)
  if skus.is_empty() {
    fail error.conflict("There's nothing to load.", code: "nothing_to_pick")
  }

  var room: Int = max_cases
  for sku in skus {
    invariant every key: Text {
      state.shelves.row(key)?.count == (old state).shelves.row(key)?.count
    }

    if room == 0 { break }
    var shelf = state.indexed_shelf(sku)
    room -= shelf.load(id, room)
    state.shelves.put(sku, shelf)
  }

  trip = Trip { staff_id: tx.user_id, started_at: tx.now }
  state.trips.insert(id, trip)
  views.of_trip(id, trip, state)
}

// `no_stock` lists the SKUs that the backroom didn't have.
data Ending is json.Json { no_stock: List<Text>? }

fn finish(caller: SignedIn<Text>, request: Request, id: Str, ending: Ending) -> Response {
  no_stock = Set.of(ending.no_stock else [])
  database.write(request, caller, (state, tx) => {
    finished = save_finish(edit state, tx, id, no_stock)
    tx.log_after_commit("trip {id} was finished by {tx.user_id}")
    http.json_of(200, finished)
  })
}

fn save_finish(edit state: State, tx: Tx, id: Str, no_stock: Set<Text>) -> TripView {
  // Its holder can always finish a trip, unless they name a SKU that isn't on it.
  claim succeeds
    == ((old state).trips.row(id)?.staff_id == tx.user_id
      and every sku in no_stock { (old state).shelves.row(sku)?.line?.trip_id == id })
  claim if fails { state == old state }

  // The trip is gone, every one of its lines is recorded, and no other shelf is touched.
  claim if succeeds {
    state.trips.row(id) is none and state.trips.differs_only_at((old state).trips, id)
  }

  claim if succeeds {
    every sku: Text {
      if (old state).shelves.row(sku) is some(was) and was.line?.trip_id == id {
        state.shelves.row(sku) is some(shelf)
          and shelf.is_finished_from(was, no_stock.has(sku), tx.user_id, tx.now)
      } else {
        state.shelves.row(sku) == (old state).shelves.row(sku)
      }
    }
  }

  // The reply's cases are those that were recorded.
  claim if succeeds {
    every line in result.lines {
      (old state).shelves.row(line.sku) is some(was)
        and was.line?.trip_id == id
        and line.cases == if no_stock.has(line.sku) { 0 } else { was.cases_due() }
    }
  }

  trip = error.found(state.trips.get(id))
  if trip.staff_id != tx.user_id { fail error.forbidden() }
  if no_stock.any(sku => state.shelves.get(sku)?.line?.trip_id != id) {
    fail error.bad_request("A SKU in no_stock isn't on this trip.")
  }

  var finished = views.of_trip(id, trip, state)
  for edit line in finished.lines {
    if no_stock.has(line.sku) { line.cases = 0 }
  }

  skus = state.skus_on(id)
  for done, sku in skus {
    invariant every key: Text {
      if (old state).shelves.row(key) is some(was) and skus[..done].has(key) {
        state.shelves.row(key) is some(shelf)
          and shelf.is_finished_from(was, no_stock.has(key), tx.user_id, tx.now)
      } else {
        state.shelves.row(key) == (old state).shelves.row(key)
      }
    }

    _ = state.shelves.update(sku, shelf => shelf.finish_line(no_stock.has(sku), tx.user_id, tx.now))
  }

  state.trips.remove(id)
  finished
}

fn cancel(caller: SignedIn<Text>, request: Request, id: Str) -> Response {
  database.write(request, caller, (state, tx) => {
    trip = error.found(state.trips.get(id))
    if trip.staff_id != tx.user_id and tx.role < manager_role { fail error.forbidden() }
    cancel_trip(edit state, id)
    tx.log_after_commit("trip {id} was canceled by {tx.user_id}")
    http.empty(204)
  })
}

// Ends a trip with nothing recorded.
pub fn cancel_trip(edit state: State, id: Str) {
  claim state.trips.row(id) is none and state.trips.differs_only_at((old state).trips, id)
  claim state.shelves.has_same_origin((old state).shelves)

  // Its shelves come off it, and nothing else about any shelf changes.
  claim every sku: Text {
    state.shelves.row(sku)
      == if (old state).shelves.row(sku) is some(was) and was.line?.trip_id == id {
        some(Shelf { ..was, line: none })
      } else {
        (old state).shelves.row(sku)
      }
  }

  skus = state.skus_on(id)
  for done, sku in skus {
    invariant every key: Text {
      state.shelves.row(key)
        == if (old state).shelves.row(key) is some(was) and skus[..done].has(key) {
          some(Shelf { ..was, line: none })
        } else {
          (old state).shelves.row(key)
        }
    }

    _ = state.shelves.update(sku, shelf => { shelf.line = none })
  }

  state.trips.remove(id)
}
