// The routes for the backroom's screen, which any member of staff may use.
import error
import json
import sse
import server/http { Request, Response, SignedIn }
import server/rules
import server/updates
import server/verbs { Verbs }
import ./state { database, Sku }
import ./views { PageWanted, ShelfPage }

pub fn add_routes(edit router: http.Router<Text>) {
  router.read("GET /picks", list_picks)
  router.read("GET /flags", list_flags)
  router.stream("GET /updates", watch)
  router.write("POST /products/:sku/restocks", restock)
}

fn list_picks(_: SignedIn<Text>, request: Request, wanted: PageWanted) -> ShelfPage {
  database.read(request, state => views.picks(state, wanted))
}

fn list_flags(_: SignedIn<Text>, request: Request, wanted: PageWanted) -> ShelfPage {
  database.read(request, state => views.flags(state, wanted))
}

// Unlike `updates.notify_on_change`, this checks the caller's session before each event, so the
// stream ends as soon as the session does.
fn watch(caller: SignedIn<Text>, edit out: http.Stream, request: Request) {
  nothing_told: Int? = none
  updates.stream(
    request,
    rules.caller(caller),
    updates.Options {},
    edit out,
    nothing_told,
    () => (database.state(), database.members()),
    (state, told, events) => {
      tell_of_change(state.revision, edit told, edit events)
      :wait
    },
  )
}

// `told` is the last revision that this screen heard of. It reads its lists again at each event.
fn tell_of_change(revision: Int, edit told: Int?, edit events: List<sse.Event>) {
  if told == revision { return }
  events.push(sse.Event { name: "changed", data: "1" })
  told = revision
}

type SomeCases = Int where 1 <= it
data Restock is json.Json { cases: SomeCases }

// It may be for only part of the pick, as when the backroom has run short.
fn restock(caller: SignedIn<Text>, request: Request, sku: Sku, done: Restock) -> Response {
  database.write(request, caller, (state, _) => {
    var shelf = error.found(state.shelves.get(sku))
    if not shelf.restock(done.cases) {
      fail error.conflict("That's more cases than this shelf's pick.", code: "no_room")
    }

    state.shelves.put(sku, shelf)
    http.json_of(200, views.of_shelf(sku, shelf))
  })
}
