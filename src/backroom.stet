// The routes for the backroom's screen, which any member of staff may use.
import error
import json
import sse
import server/http { Request, Response, SignedIn }
import server/rules
import server/updates
import server/verbs { Verbs }
import ./state { database, Sku, State }
import ./views { PageWanted, ShelfPage, ShelfView }

pub fn add_routes(edit router: http.Router<Text>) {
  router.read("GET /picks", list_picks)
  router.read("GET /flags", list_flags)
  router.stream("GET /updates", watch)
  router.write("POST /products/:sku/restocks", restock)
}

fn list_picks(_: SignedIn<Text>, request: Request, wanted: PageWanted) -> ShelfPage {
  database.read(request, state => views.picks(state, wanted))
}

fn list_flags(_: SignedIn<Text>, request: Request, wanted: PageWanted) -> ShelfPage {
  database.read(request, state => views.flags(state, wanted))
}

// Unlike `updates.notify_on_change`, this checks the caller's session before each event, so the
// stream ends as soon as the session does.
fn watch(caller: SignedIn<Text>, edit out: http.Stream, request: Request) {
  nothing_told: Int? = none
  updates.stream(
    request,
    rules.caller(caller),
    updates.Options {},
    edit out,
    nothing_told,
    () => (database.state(), database.members()),
    (state, told, events) => {
      tell_of_change(state.revision, edit told, edit events)
      :wait
    },
  )
}

// `told` is the last revision that this screen heard of. It reads its lists again at each event.
fn tell_of_change(revision: Int, edit told: Int?, edit events: List<sse.Event>) {
  claim told == revision
  claim events.size == old events.size + if old told == revision { 0 } else { 1 }

  if told == revision { return }
  events.push(sse.Event { name: "changed", data: "1" })
  told = revision
}

type SomeCases = Int where 1 <= it
data Restock is json.Json { cases: SomeCases }

// It may be for only part of the pick, as when the backroom has run short.
fn restock(caller: SignedIn<Text>, request: Request, sku: Sku, done: Restock) -> Response {
  database.write(request, caller, (state, _) => {
    http.json_of(200, save_restock(edit state, sku, done.cases))
  })
}

fn save_restock(edit state: State, sku: Sku, cases: SomeCases) -> ShelfView {
  spec before = (old state).shelves.row(sku)

  // A report is taken exactly when the shelf has been counted and the cases fit.
  claim succeeds
    == (before is some(was)
      and was.count is some(count)
      and count.on_shelf + cases * was.product.pack_size <= was.product.capacity)

  // Just those cases come off the stored shelf's pick, and the reply shows what's left.
  claim if succeeds {
    state.shelves.differs_only_at((old state).shelves, sku)
      and before is some(was)
      and state.shelves.row(sku) is some(shelf)
      and shelf.product == was.product
      and was.count is some(earlier)
      and shelf.count is some(count)
      and count.on_shelf == earlier.on_shelf + cases * was.product.pack_size
      and result == views.of_shelf(sku, shelf)
  }

  var shelf = error.found(state.shelves.get(sku))
  if not shelf.restock(cases) {
    fail error.conflict("That's more cases than this shelf's pick.", code: "no_room")
  }

  state.shelves.put(sku, shelf)
  views.of_shelf(sku, shelf)
}
