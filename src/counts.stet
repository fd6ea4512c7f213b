// The route to which scanners send their counts. It's the only one that takes a scanner's key.
import error
import json
import server/http { Request, Response, SignedIn }
import server/verbs { Verbs }
import ./picking { Units }
import ./shelf { Count }
import ./state { database, scanner_of, Sku }
import ./views

pub fn add_routes(edit router: http.Router<Text>) {
  // With `:finish`, a busy server still saves the count of a scanner that has gone out of range.
  router.with(http.Options { caller_kinds: ["team_key"], slow: :finish }, group => {
    group.write("POST /products/:sku/counts", record)
  })
}

data NewCount is json.Json { units: Units }

fn record(scanner: SignedIn<Text>, request: Request, sku: Sku, new: NewCount) -> Response {
  database.write(request, scanner, (state, tx) => {
    scanner_id = scanner_of(tx) else fail error.forbidden()
    var shelf = error.found(state.shelves.get(sku))
    shelf.count = Count(new.units, tx.now, scanner_id)
    state.shelves.put(sku, shelf)
    http.json_of(200, views.of_shelf(sku, shelf))
  })
}
