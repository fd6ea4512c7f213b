// The routes for the backroom's screen, which any member of staff may use.
import error
import json
import server/http { Request, Response, SignedIn }
import server/verbs { Verbs }
import ./state { database, Sku }
import ./views { PageWanted, ShelfPage }

pub fn add_routes(edit router: http.Router<Text>) {
  router.read("GET /picks", list_picks)
  router.read("GET /flags", list_flags)
  router.write("POST /products/:sku/restocks", restock)
}

fn list_picks(_: SignedIn<Text>, request: Request, wanted: PageWanted) -> ShelfPage {
  database.read(request, state => views.page_of(state.shelves.all_by(it => it.to_pick), wanted))
}

fn list_flags(_: SignedIn<Text>, request: Request, wanted: PageWanted) -> ShelfPage {
  database.read(request, state => views.page_of(state.shelves.all_by(it => it.flagged), wanted))
}

type SomeCases = Int where 1 <= it
data Restock is json.Json { cases: SomeCases }

// It may be for only part of the pick, as when the backroom has run short.
fn restock(caller: SignedIn<Text>, request: Request, sku: Sku, done: Restock) -> Response {
  database.write(request, caller, (state, _) => {
    var shelf = error.found(state.shelves.get(sku))
    if not shelf.restock(done.cases) {
      fail error.conflict("That's more cases than this shelf's pick.", code: "no_room")
    }

    state.shelves.put(sku, shelf)
    http.json_of(200, views.of_shelf(sku, shelf))
  })
}
