// The route to which scanners send their counts. It's the only one that takes a scanner's key.
import error
import json
import server/http { Request, Response, SignedIn }
import server/saved_state { Tx }
import server/verbs { Verbs }
import ./picking { Units }
import ./shelf { Count }
import ./state { database, scanner_of, Sku, State }
import ./views { ShelfView }

pub fn add_routes(edit router: http.Router<Text>) {
  // With `:finish`, a busy server still saves the count of a scanner that has gone out of range.
  router.with(http.Options { caller_kinds: ["team_key"], slow: :finish }, group => {
    group.write("POST /products/:sku/counts", record)
  })
}

// `at` is when the shelf was counted, by the scanner's clock.
data NewCount is json.Json { units: Units, at: Moment? }

fn record(scanner: SignedIn<Text>, request: Request, sku: Sku, new: NewCount) -> Response {
  database.write(request, scanner, (state, tx) => {
    tx.log_after_commit("{sku} was counted by {tx.user_id}")
    http.json_of(200, save_count(edit state, tx, sku, new.units, new.at))
  })
}

fn save_count(edit state: State, tx: Tx, sku: Sku, units: Units, at: Moment?) -> ShelfView {
  spec before = (old state).shelves.row(sku)

  // A scanner's count of a known product is taken, unless it says that it's earlier than the
  // shelf's count or its last restock.
  claim succeeds
    == (scanner_of(tx) is not none
      and before is some(was)
      and not (at is some(made) and was.count is some(count) and made < count.at)
      and not (at is some(made) and was.restocked_at is some(reported) and made < reported))
  claim if fails { state == old state }

  // Counts never add up: the shelf is left with just this one, and the reply shows it.
  claim if succeeds {
    state.shelves.differs_only_at((old state).shelves, sku)
      and state.shelves.row(sku) is some(shelf)
      and shelf.product == before?.product
      and shelf.restocked_at == before?.restocked_at
      and shelf.line == before?.line
      and not shelf.no_stock
      and shelf.count?.at == (if at is some(made) and made <= tx.now { made } else { tx.now })
      and shelf.count?.units == units
      and shelf.count?.on_shelf == units
      and result == views.of_shelf(sku, shelf)
  }

  scanner_id = scanner_of(tx) else fail error.forbidden()
  var shelf = error.found(state.shelves.get(sku))
  if at is some(made) and shelf.outdates(made) {
    fail error.conflict("That count is out of date, so count the shelf again.", code: "stale_count")
  }

  // A time in the future would block the counts that follow.
  shelf.count = Count(units, min(at else tx.now, tx.now), scanner_id)
  shelf.no_stock = false
  state.shelves.put(sku, shelf)
  views.of_shelf(sku, shelf)
}
