// The routes for the store's products, which a manager keeps up to date.
import error
import json
import server/http { Request, Response, SignedIn, Staff }
import server/verbs { Verbs }
import ./picking { PackSize, Units }
import ./shelf { Location, Product, ProductName, Shelf }
import ./state { database, Sku, State }
import ./views { PageWanted, ShelfPage, ShelfView }

pub fn add_routes(edit router: http.Router<Text>) {
  // Only a manager changes a product.
  claim before http.Router.adds(_, route, _) { route.entry is :staff or not route.writes }

  router.read("GET /products", list)
  router.read("GET /products/:sku", show)
  router.write("PUT /products/:sku", save)
  router.write("DELETE /products/:sku", remove)
}

fn list(_: SignedIn<Text>, request: Request, wanted: PageWanted) -> ShelfPage {
  database.read(request, state => views.products(state, wanted))
}

fn show(_: SignedIn<Text>, sku: Sku) -> ShelfView {
  views.of_shelf(sku, error.found(database.state().shelves.get(sku)))
}

data ProductForm is json.Json {
  name: ProductName,
  location: Location = "",
  capacity: Units,
  pack_size: PackSize,
}

// This is where a SKU is chosen, so a bad one is explained. Elsewhere it just isn't found.
fn save(manager: Staff<Text>, request: Request, sku: Str, form: ProductForm) -> Response {
  checked = error.check_field(
    "sku",
    Sku.of(sku),
    "must be 1 to 64 ASCII letters, digits, hyphens and underscores",
  )
  product = Product {
    name: form.name,
    location: form.location,
    capacity: form.capacity,
    pack_size: form.pack_size,
  }

  database.write(request, manager, (state, tx) => {
    tx.log_after_commit("{checked} was saved by {tx.user_id}")
    status: u16 = if state.shelves.has(checked) { 200 } else { 201 }
    http.json_of(status, put_product(edit state, checked, product))
  })
}

fn put_product(edit state: State, sku: Sku, product: Product) -> ShelfView {
  spec before = (old state).shelves.row(sku)

  // Only a new pack size for a shelf that's on a trip is refused.
  claim fails
    == (before is some(was) and was.line is not none and was.product.pack_size != product.pack_size)

  // What's on the shelf stays as it was, so cases that have been put out aren't asked for again.
  claim if succeeds {
    state.shelves.differs_only_at((old state).shelves, sku)
      and state.shelves.row(sku) is some(shelf)
      and shelf.product == product
      and shelf.count == before?.count
      and shelf.restocked_at == before?.restocked_at
      and shelf.line == before?.line
      and shelf.no_stock == (before?.no_stock else false)
      and result == views.of_shelf(sku, shelf)
  }

  var shelf = state.shelves.get(sku) else Shelf { product }
  if shelf.line is not none and product.pack_size != shelf.product.pack_size { fail on_trip() }
  shelf.product = product
  state.shelves.put(sku, shelf)
  views.of_shelf(sku, shelf)
}

fn remove(manager: Staff<Text>, request: Request, sku: Sku) -> Response {
  database.write(request, manager, (state, tx) => {
    if error.found(state.shelves.get(sku)).line is not none { fail on_trip() }
    state.shelves.remove(sku)
    tx.log_after_commit("{sku} was removed by {tx.user_id}")
    http.empty(204)
  })
}

fn on_trip() -> error.Error {
  error.conflict("Cases of this product are out on a trip.", code: "on_trip")
}
