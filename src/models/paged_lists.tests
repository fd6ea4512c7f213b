// Compares the server with a plain model of several shelves. It's the only model that reads the
// lists a page at a time, and that checks `room_left` and the order of the flags.
import server/scenarios { Reply, TestClient }
import ../scenes { Store, open_store, put_out, save_product, send_count, with_server }

type Few = Int where 0 <= it <= 40
type Pack = Int where 1 <= it <= 12
type Load = Int where 1 <= it <= 4
type Item = beans | corn | peas
type Aisle = a | b
type Errand = stock(Item, Aisle, Few, Pack) | count(Item, Few) | restock(Item, Load) | delist(Item)
data ModelShelf { item: Item, aisle: Aisle, capacity: Int, pack_size: Int, level: Int? = none }

// Returns the status that the server should answer with.
fn run_on_model(errand: Errand, edit shelves: Map<Text, ModelShelf>) -> Int {
  match errand {
    :stock(item, aisle, capacity, pack_size) => {
      status = if shelves.has(item.name) { 200 } else { 201 }
      level = shelves.get(item.name)?.level
      shelves[item.name] = ModelShelf { item, aisle, capacity, pack_size, level }
      status
    }
    :count(item, units) => {
      edit shelf = shelves.get(item.name) else return 404
      shelf.level = units
      200
    }
    :restock(item, cases) => {
      edit shelf = shelves.get(item.name) else return 404
      level = (shelf.level else return 409) + cases * shelf.pack_size
      if level > shelf.capacity { return 409 }
      shelf.level = level
      200
    }
    :delist(item) => if shelves.swap_remove(item.name) is none { 404 } else { 204 }
  }
}

fn run_on_server(errand: Errand, store: Store) -> Reply {
  match errand {
    :stock(item, aisle, capacity, pack_size) =>
      save_product(store.boss, item.name, capacity, pack_size, aisle.name)
    :count(item, units) => send_count(store.scanner, item.name, units)
    :restock(item, cases) => put_out(store.boss, item.name, cases)
    :delist(item) => store.boss.delete("/products/{item.name}")
  }
}

// Each shelf's line on the pick list or the flags, in the order of a walk round the store.
fn model_lists(shelves: Map<Text, ModelShelf>) -> (List<Text>, List<Text>) {
  var picks = List<Text>(), flags = List<Text>()
  for shelf in shelves.values().sorted_by(shelf => (shelf.aisle.name, shelf.item.name)) {
    var room = shelf.capacity - (shelf.level else continue), cases = 0
    while room >= shelf.pack_size {
      room -= shelf.pack_size
      cases += 1
    }

    place = "{shelf.aisle.name} {shelf.item.name}"
    if room < 0 {
      flags.push("{place} 0 0")
    } else if cases > 0 {
      picks.push("{place} {cases} {room}")
    }
  }

  (picks, flags)
}

// Reads a whole list, two shelves to a page.
fn lines_of(client: TestClient, path: Str) -> List<Text> {
  var lines = List<Text>(), from = ""
  loop {
    page = client.get("{path}?limit=2&from={from}")
    for i in 0..page.int_at("items.size") {
      fields = ["location", "sku", "pick.cases", "pick.room_left"]
      lines.push(fields.map(field => page.text_at("items.{i}.{field}")).join(" "))
    }

    if page.json_at("next") == "null" { return lines }
    from = page.text_at("next")
  }
}

test "the paged lists follow a plain model of several shelves" (errands: [Errand; 10])
    with scenarios {
  with_server(() => {
    store = open_store()
    expect store.boss.delete("/products/beans").status() == 204  // The model starts empty.
    var shelves = Map<Text, ModelShelf>()
    opening = Item.all.flat_map(item => [Errand.stock(item, :b, 30, 6), :count(item, 5)])
    for errand in opening + errands[..] {
      expect run_on_server(errand, store).status() == run_on_model(errand, edit shelves)
      expect (lines_of(store.boss, "/picks"), lines_of(store.boss, "/flags"))
        == model_lists(shelves)
    }
  })
}
