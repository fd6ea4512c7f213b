// The routes for the backroom's screen, which any member of staff may use.
import server/http { Request, SignedIn }
import server/rules
import server/updates
import server/verbs { Verbs }
import ./state { database }
import ./views { PageWanted, ShelfPage }

pub fn add_routes(edit router: http.Router<Text>) {
  router.read("GET /picks", list_picks)
  router.read("GET /flags", list_flags)
  router.stream("GET /updates", watch)
}

fn list_picks(_: SignedIn<Text>, request: Request, wanted: PageWanted) -> ShelfPage {
  database.read(request, state => views.picks(state, wanted))
}

fn list_flags(_: SignedIn<Text>, request: Request, wanted: PageWanted) -> ShelfPage {
  database.read(request, state => views.flags(state, wanted))
}

// The screen reads its lists again at each event.
fn watch(caller: SignedIn<Text>, edit out: http.Stream, request: Request) {
  updates.notify_on_change(request, caller.id, edit out, () => {
    revision = database.state().revision

    // The server's own check only comes every 30 s. This one follows the read, so nothing that's
    // saved after a session has ended is announced to it.
    sessions = database.members().list_sessions(rules.caller(caller))
    if not sessions.any(session => session.is_current) { return none }
    revision
  })
}
