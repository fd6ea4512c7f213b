// The routes for the backroom's screen, which any member of staff may use.
import error
import json
import server/http { Request, Response, SignedIn }
import server/updates
import server/verbs { Verbs }
import ./state { database, Sku }
import ./views { PageWanted, ShelfPage }

pub fn add_routes(edit router: http.Router<Text>) {
  router.read("GET /picks", list_picks)
  router.read("GET /flags", list_flags)
  router.stream("GET /updates", watch)
  router.write("POST /products/:sku/restocks", restock)
}

fn list_picks(_: SignedIn<Text>, request: Request, wanted: PageWanted) -> ShelfPage {
  database.read(request, state => views.page_of(state.shelves.all_by(it => it.to_pick), wanted))
}

fn list_flags(_: SignedIn<Text>, request: Request, wanted: PageWanted) -> ShelfPage {
  database.read(request, state => views.page_of(state.shelves.all_by(it => it.flagged), wanted))
}

// The screen reads its lists again at each event.
fn watch(caller: SignedIn<Text>, edit out: http.Stream, request: Request) {
  updates.notify_on_change(request, caller.id, edit out, () => {
    revision = database.state().revision
    _ = try database.members().get(caller.id)  // The stream ends as soon as they're removed.
    revision
  })
}

type SomeCases = Int where 1 <= it
data Restock is json.Json { cases: SomeCases }

// It may be for only part of the pick, as when the backroom has run short.
fn restock(caller: SignedIn<Text>, request: Request, sku: Sku, done: Restock) -> Response {
  database.write(request, caller, (state, _) => {
    var shelf = error.found(state.shelves.get(sku))
    if not shelf.restock(done.cases) {
      fail error.conflict("That's more cases than this shelf's pick.", code: "no_room")
    }

    state.shelves.put(sku, shelf)
    http.json_of(200, views.of_shelf(sku, shelf))
  })
}
