// The routes for the store's products, which a manager keeps up to date.
import json
import server/http { Request, Response, Staff }
import server/verbs { Verbs }
import ./picking { PackSize, Units }
import ./shelf { Location, Product, ProductName, Shelf }
import ./state { database, Sku }
import ./views

pub fn add_routes(edit router: http.Router<Text>) { router.write("PUT /products/:sku", save) }

data ProductForm is json.Json {
  name: ProductName,
  location: Location = "",
  capacity: Units,
  pack_size: PackSize,
}

fn save(manager: Staff<Text>, request: Request, sku: Sku, form: ProductForm) -> Response {
  product = Product {
    name: form.name,
    location: form.location,
    capacity: form.capacity,
    pack_size: form.pack_size,
  }

  database.write(request, manager, (state, _) => {
    status: u16 = if state.shelves.has(sku) { 200 } else { 201 }
    shelf = Shelf { product, count: state.shelves.get(sku)?.count }
    state.shelves.put(sku, shelf)
    http.json_of(status, views.of_shelf(sku, shelf))
  })
}
