// The routes for the backroom's screen, which any member of staff may use.
import server/http { Request, SignedIn }
import server/verbs { Verbs }
import ./state { database }
import ./views { PageWanted, ShelfPage }

pub fn add_routes(edit router: http.Router<Text>) {
  router.read("GET /picks", list_picks)
  router.read("GET /flags", list_flags)
}

fn list_picks(_: SignedIn<Text>, request: Request, wanted: PageWanted) -> ShelfPage {
  database.read(request, state => views.page_of(state.shelves.all_by(it => it.to_pick), wanted))
}

fn list_flags(_: SignedIn<Text>, request: Request, wanted: PageWanted) -> ShelfPage {
  database.read(request, state => views.page_of(state.shelves.all_by(it => it.flagged), wanted))
}
