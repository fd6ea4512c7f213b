// Compares the server with a plain model of trips and undo, which is written from their rules. It's
// the only model with several people, so it's the one that says who may restock, finish or undo,
// and with which code each refusal comes.
import server/scenarios { Reply, TestClient }
import ../scenes {
  Store, hire, id_of, lines_in, listed, open_store, put_out, restart, save_product, send_count,
  start_trip, undo, with_server,
}

type Item = beans | corn | peas | rice
type Place = a1 | a2 | b1
type Aisle = a | a2 | b
type Person = ann | bob
type Few = Int where 0 <= it <= 32
type Pack = Int where 5 <= it <= 7
type Load = Int where 1 <= it <= 3
type Trolley = Int where 1 <= it <= 12

type Step =
  | stock(Item, Place, Few, Pack)
  | delist(Item)
  | count(Item, Few)
  | sell_out(Item)
  | restock(Person, Item, Load)
  | undo(Person, Item)
  | undo_cases(Person, Item, Load)
  | manager_undo(Item)
  | set_off(Person, Trolley, Aisle?)
  | finish(Person, Item?)
  | cancel(Person)
  | replace(Person)
  | lose_power

// `person` is none once they've left.
data Report { person: Person?, level_before: Int?, cases: Int, pack: Int }

data ModelShelf {
  place: Place,
  capacity: Int,
  pack: Int,
  level: Int?,
  no_stock: Bool = false,
  report: Report? = none,
}

fn ModelShelf.pick(self) -> Int {
  var level = @level else return 0, cases = 0
  while level + (cases + 1) * @pack <= @capacity { cases += 1 }
  cases
}

fn ModelShelf.put_out(edit self, person: Person, cases: Int) {
  if cases > 0 {
    @report = Report { person, level_before: @level, cases, pack: @pack }
  }

  @level = @level.map(level => level + cases * @pack)
  @no_stock = false
}

// Each open trip, oldest first, has the cases that were taken of each item.
data Model { shelves: Map<Item, ModelShelf> = Map(), trips: Map<Person, Map<Item, Int>> = Map() }

fn Model.shelf(self, item: Item) -> ModelShelf { @shelves.get(item) else panic("it's stocked") }

fn Model.holder(self, item: Item) -> Person? {
  for person, lines in @trips {
    if lines.has(item) { return person }
  }

  none
}

fn Model.in_walk_order(self, items: [Item]) -> List<Item> {
  items.sorted_by(item => (@shelf(item).place.name, item.name))
}

fn Model.picks(self) -> List<Item> {
  @in_walk_order(@shelves.keys()).filter(item => @shelf(item).pick() > 0 and @holder(item) is none)
}

fn Model.end_trip(edit self, person: Person) { @trips.retain((holder, _) => holder != person) }

fn Model.restock(edit self, person: Person, item: Item, cases: Int) -> Str {
  if not @shelves.has(item) { return "404" }
  if @holder(item) is some(holder) and holder != person { return "on_trip" }
  if cases > @shelf(item).pick() { return "no_room" }
  if edit @trips.get(person) is some(lines) and lines.get(item) is some(taken) {
    if cases > taken { return "no_room" }
    _ = lines.swap_remove(item)
  }

  @trips.retain((_, lines) => not lines.is_empty())
  if edit @shelves.get(item) is some(shelf) { shelf.put_out(person, cases) }
  "200"
}

// With no person, it's the manager who asks.
fn Model.undo(edit self, person: Person?, item: Item, cases: Int? = none) -> Str {
  was = @shelves.get(item) else return "404"
  report = was.report else return "nothing_to_undo"
  if person is not none and person != report.person { return "403" }
  staying = report.cases - (cases else report.cases)
  if staying < 0 { return "too_many_cases" }
  level = report.level_before.map(level => level + staying * report.pack)
  @shelves[item] = ModelShelf { ..was, level, report: none }
  "200"
}

// It loads one case at a time.
fn Model.set_off(edit self, person: Person, max_cases: Int, aisle: Str) -> Str {
  if @trips.has(person) { return "trip_open" }
  wanted = @picks().filter(item => {
    @shelf(item).place.name.starts_with(aisle) and not @shelf(item).no_stock
  })

  cases = wanted
    .sorted_by(item => @shelf(item).level != 0)
    .flat_map(item => List.filled(@shelf(item).pick(), item))
  if cases.is_empty() { return "nothing_to_pick" }
  var lines = Map<Item, Int>()
  for item in cases.first_items(max_cases) { lines.increment(item) }
  @trips[person] = lines
  "201"
}

fn Model.finish(edit self, person: Person, missing: Item?) -> Str {
  lines = @trips.get(person) else return "404"
  if missing is some(item) and not lines.has(item) { return "400" }
  for item, taken in copy lines {
    edit shelf = @shelves.get(item) else panic("it's stocked")
    shelf.report = none
    if item == missing {
      shelf.no_stock = true
    } else {
      shelf.put_out(person, min(taken, shelf.pick()))
    }
  }

  @end_trip(person)
  "200"
}

// Returns the status that the server should answer with, or the code of a 409.
fn Model.take_step(edit self, step: Step) -> Text {
  match step {
    :stock(item, place, capacity, pack) => {
      was = @shelves.get(item) else {
        @shelves[item] = ModelShelf { place, capacity, pack, level: none }
        return "201"
      }

      if @holder(item) is not none and pack != was.pack { return "on_trip" }
      @shelves[item] = ModelShelf { ..was, place, capacity, pack }
      "200"
    }
    :delist(item) => {
      if @holder(item) is not none { return "on_trip" }
      if @shelves.swap_remove(item) is none { "404" } else { "204" }
    }
    :count(item, units) => {
      was = @shelves.get(item) else return "404"
      @shelves[item] = ModelShelf { ..was, level: units, no_stock: false, report: none }
      "200"
    }
    :sell_out(item) => @take_step(:count(item, 0))
    :restock(person, item, cases) => @restock(person, item, cases)
    :undo(person, item) => @undo(person, item)
    :undo_cases(person, item, cases) => @undo(person, item, cases)
    :manager_undo(item) => @undo(none, item)
    :set_off(person, max_cases, aisle) => @set_off(person, max_cases, aisle?.name else "")
    :finish(person, missing) => @finish(person, missing)
    :cancel(person) => {
      if not @trips.has(person) { return "404" }
      @end_trip(person)
      "204"
    }
    :replace(person) => {
      @end_trip(person)
      for _, edit shelf in @shelves {
        if edit shelf.report is some(report) and report.person == person { report.person = none }
      }

      "204"
    }
    :lose_power => "200"
  }
}

fn Model.trip_lines(self) -> List<Text> {
  @trips.values().map(
    lines => @in_walk_order(lines.keys())
      .map(item => {
        taken = lines.get(item) else panic("it's a line")
        "{item.name}:{min(taken, @shelf(item).pick())}/{taken}"
      })
      .join(" ")
  )
}

// `trip_paths` has each person's latest trip, which may have ended.
type Server { store: Store, people: List<TestClient>, trip_paths: List<Text> }

fn Server.take_step(edit self, step: Step) -> Reply {
  match step {
    :stock(item, place, capacity, pack) =>
      save_product(@store.boss, item.name, capacity, pack, place.name)
    :delist(item) => @store.boss.delete("/products/{item.name}")
    :count(item, units) => send_count(@store.scanner, item.name, units)
    :sell_out(item) => send_count(@store.scanner, item.name, 0)
    :restock(person, item, cases) => put_out(@people[Int(person)], item.name, cases)
    :undo(person, item) => undo(@people[Int(person)], item.name)
    :undo_cases(person, item, cases) => undo(@people[Int(person)], item.name, cases)
    :manager_undo(item) => undo(@store.boss, item.name)
    :set_off(person, max_cases, aisle) => {
      trip = start_trip(@people[Int(person)], max_cases, aisle?.name)
      if trip.status() == 201 { @trip_paths[Int(person)] = "/trips/{trip.text_at("id")}" }
      trip
    }
    :finish(person, missing) => {
      body = if missing is some(item) { `{"no_stock":["$"]}`.replace("$", item.name) } else { `{}` }
      @people[Int(person)].post("{@trip_paths[Int(person)]}/finish", body)
    }
    :cancel(person) => @people[Int(person)].delete(@trip_paths[Int(person)])
    :replace(person) => {
      removed = @store.boss.delete("/staff/{id_of(person.name)}")
      @people[Int(person)] = hire(@store.boss, person.name)
      removed
    }
    :lose_power => {
      restart()
      @store.boss.get("/healthz")
    }
  }
}

fn expect_same(server: Server, model: Model) {
  boss = server.store.boss
  expect listed(boss, "/picks")
    == model.picks().map(item => "{item.name}:{model.shelf(item).pick()}").join(" ")

  trips = boss.get("/trips")
  expect trips.int_at("trips.size") == model.trips.size
  for i, lines in model.trip_lines() { expect lines_in(trips, "trips.{i}.lines") == lines }

  shelves = boss.get("/products")
  for i, item in model.shelves.keys().sorted_by(item => item.name) {
    shelf = model.shelf(item)
    if shelf.level is some(level) { expect shelves.int_at("items.{i}.count.on_shelf") == level }
    expect shelves.json_at("items.{i}.no_stock") == "{shelf.no_stock}"
    if model.holder(item) is some(person) {
      expect "/trips/{shelves.text_at("items.{i}.trip_id")}" == server.trip_paths[Int(person)]
    } else {
      expect shelves.json_at("items.{i}.trip_id") == "null"
    }
  }
}

const opening: List<Step> = [
  :stock(:beans, :b1, 30, 6),
  :stock(:corn, :a2, 20, 6),
  :stock(:peas, :a1, 20, 6),
  :stock(:rice, :a2, 14, 6),
  :count(:beans, 10),
  :count(:corn, 1),
  :count(:peas, 5),
  :sell_out(:rice),
]

fn expect_model_followed(steps: [Step]) {
  with_server(() => {
    store = open_store()
    expect store.boss.delete("/products/beans").status() == 204  // The model starts empty.
    people = Person.all.map(person => hire(store.boss, person.name))
    var server = Server { store, people, trip_paths: ["/trips/none", "/trips/none"] }
    var model = Model {}
    for index, step in opening + steps {
      reply = server.take_step(step)
      outcome = if reply.status() == 409 { reply.text_at("error") } else { "{reply.status()}" }
      expect outcome == model.take_step(step)
      if index >= opening.size { expect_same(server, model) }
    }
  })
}

test "trips follow a plain model" (first: Trolley, steps: [Step; 14]) with scenarios {
  expect_model_followed([Step.set_off(:ann, first, none)] + steps[..])
}

// Every shelf starts with a restock to take back, and some of them are on Bob's trip.
test "undos follow a plain model" (first: Trolley, steps: [Step; 10]) with scenarios {
  reports = Item.all.map(item => Step.restock(:ann, item, 1))
  undos = Item.all.flat_map(item => [Step.undo(:ann, item), :manager_undo(item)])
  expect_model_followed(reports + [Step.set_off(:bob, first, none)] + steps[..] + undos)
}

// Every shelf has a restock to take back, and then Bob takes a trip that may record nothing for it.
test "undos after a finish follow a plain model" (missing: Item?, steps: [Step; 3]) with scenarios {
  reports = Item.all.map(item => Step.restock(:ann, item, 1))
  trip = [Step.set_off(:bob, 12, none)] + steps[..] + [Step.finish(:bob, missing)]
  expect_model_followed(reports + trip + Item.all.map(item => Step.manager_undo(item)))
}

test "undos of some cases follow a plain model" (
  reported: [Load; 4],
  steps: [Step; 5],
  named: [Load; 4],
) with scenarios {
  reports = Item.all.map(item => Step.restock(:ann, item, reported[Int(item)]))
  undos = Item.all.map(item => Step.undo_cases(:ann, item, named[Int(item)]))
  expect_model_followed(reports + steps[..] + undos + undos)
}
