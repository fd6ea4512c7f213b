// Runs the built server at a supermarket's size: every product is saved and counted, the server is
// killed, and the whole pick list is read back and put out by trips. After another kill, some of
// that is undone. Names and locations are as long as they may be.
import exec
import json { Json }
import settings
import tasks
import web
import ./support/built_server { password, start }

const product_count = 50_000
const trolley_size = 200
const undo_count = 2_000

data Session is Json { token: Text }
data Scanner is Json { key: Text }
data Pick is Json { cases: Int }
data Shelf is Json { sku: Text, pick: Pick }
data Page is Json { items: List<Shelf>, next: Text? }
data Line is Json { sku: Text, cases: Int }
data Trip is Json { id: Text, lines: List<Line> }

fn capacity_of(product: Int) -> Int { 10 + product % 53 }
fn pack_size_of(product: Int) -> Int { 1 + product % 12 }
fn units_of(product: Int) -> Int { product % 41 }

fn product_of(sku: Str) -> Int { sku.to_int() else panic("each SKU is a number") }

fn save_and_count(boss: web.Client, scanner: web.Client, product: Int) {
  sku = product.zero_pad(64)
  form = json.object()
    .put("name", "🥫".repeat(200))
    .put("location", "🛒".repeat(100))
    .put("capacity", capacity_of(product))
    .put("pack_size", pack_size_of(product))
  _ = boss.request("/products/{sku}", web.Request { method: "PUT", body: :json(form.finish()) })
  count = json.object().put("units", units_of(product)).put("at", "2026-01-05T10:00:00+01:00")
  _ = scanner.post_json<Shelf>("/products/{sku}/counts", count.finish())
}

fn read_picks(boss: web.Client) -> List<(Int, Int)> {
  var picks = List<(Int, Int)>(), from = ""
  loop {
    page = boss.get_json<Page>("/picks?limit=1000&from={from}")
    for shelf in page.items { picks.push((product_of(shelf.sku), shelf.pick.cases)) }

    from = page.next else return picks
  }
}

fn expected_picks() -> List<(Int, Int)> {
  var picks = List<(Int, Int)>()
  for product in 0..product_count {
    cases = (capacity_of(product) - units_of(product)) / pack_size_of(product)
    if cases > 0 { picks.push((product, cases)) }
  }

  picks
}

fn start_trip(boss: web.Client) -> Trip {
  boss.post_json<Trip>("/trips", json.object().put("max_cases", trolley_size).finish())
}

fn finish_trip(boss: web.Client, trip: Trip, no_stock: List<Text>) -> Trip {
  boss.post_json<Trip>("/trips/{trip.id}/finish", json.object().put("no_stock", no_stock).finish())
}

// Every trolley but the last is full, and between them they bring out just the picks. Returns each
// product with the cases of its last restock.
fn put_everything_out(boss: web.Client) -> List<(Int, Int)> {
  var put_out = Map<Int, Int>(), last_restocks = Map<Int, Int>()
  for _ in 0..expected_picks().sum(((_, cases)) => cases).ceil_div(trolley_size) {
    for line in finish_trip(boss, start_trip(boss), []).lines {
      put_out.get_or_insert(product_of(line.sku), 0) += line.cases
      last_restocks[product_of(line.sku)] = line.cases
    }
  }

  if put_out != Map.of_pairs(expected_picks()) { panic("the trips brought out the wrong cases") }
  if not read_picks(boss).is_empty() { panic("a pick is left over") }
  last_restocks.map((product, cases) => (product, cases)).sorted()
}

// Each of these restocks is taken back, and reported again. A pick that was split between two
// trips only gets its second part back.
fn undo_and_report_again(boss: web.Client, last_restocks: [(Int, Int)]) {
  undone = tasks.map_index(last_restocks.size, max_tasks: 64, i => {
    (product, _) = last_restocks[i]
    shelf = boss.request("/products/{product.zero_pad(64)}/undo", web.Request { method: "POST" })
    (product, json.decode<Shelf>(shelf.body).pick.cases)
  })

  if undone != last_restocks or read_picks(boss) != undone {
    panic("the undos brought back the wrong picks")
  }

  _ = tasks.map_index(undone.size, max_tasks: 64, i => {
    (product, cases) = undone[i]
    report = json.object().put("cases", cases)
    boss.post_json<Shelf>("/products/{product.zero_pad(64)}/restocks", report.finish())
  })
}

// The longest trip has a line for each case, and the longest finish has no stock of any.
fn take_longest_trip(boss: web.Client, scanner: web.Client) {
  products = List
    .filled_by(product_count, product => product)
    .filter(product => capacity_of(product) >= pack_size_of(product))
    .first_items(trolley_size)
  for product in products {
    count = json.object().put("units", capacity_of(product) - pack_size_of(product))
    _ = scanner.post_json<Shelf>("/products/{product.zero_pad(64)}/counts", count.finish())
  }

  trip = start_trip(boss)
  if trip.lines.size != trolley_size { panic("the longest trip is too short") }
  _ = finish_trip(boss, trip, trip.lines.map(line => line.sku))
  if read_picks(boss) != products.map(product => (product, 1)) { panic("a pick was lost") }
}

fn main() {
  url = settings.url("URL") else panic("URL isn't set")
  var boss = web.Client { site: web.site(url) }, server = start("boss", relay: "log")
  login = json.object().put("email", "boss@example.com").put("password", password)
  boss.auth = web.bearer_from_secret(boss.post_json<Session>("/login", login.finish()).token, url)
  new_scanner = json.object().put("label", "aisles").put("password", password)
  key = boss.post_json<Scanner>("/scanners", new_scanner.finish()).key
  scanner = web.Client { site: web.site(url), auth: web.bearer_from_secret(copy key, url) }

  _ = tasks.map_index(
    product_count,
    max_tasks: 64,
    product => save_and_count(boss, scanner, product),
  )

  _ = exec.stop(server, :kill, 0s)
  server = start("boss", relay: "log")
  if read_picks(boss) != expected_picks() { panic("the pick list is wrong") }
  last_restocks = put_everything_out(boss)

  _ = exec.stop(server, :kill, 0s)
  server = start("boss", relay: "log")
  undo_and_report_again(boss, last_restocks.first_items(undo_count))
  take_longest_trip(boss, scanner)
  if exec.stop(server, :term, 10s) is not :exited(0) { panic("the server didn't stop cleanly") }
}
