// Tests of the whole server: its crashes, who may use each route, and a plain model of a shelf.
import tasks
import server/access_test { Customer }
import server/request_search
import server/scenarios { Reply, TestClient, anonymous, checkpoint, move_clock, wait }
import ./scenes {
  Store, add_scanner, finish_trip, hire, id_of, invitation_for, keyed, listed, now, open_store,
  put_out, restart, save_product, scanner_with, send_count, send_dated_count, signed_in, start_trip,
  try_login, undo, with_server,
}

test "whatever fails, an acknowledged count or restock is kept, and a retry isn't done twice"
    with scenarios {
  with_server(() => {
    store = open_store()
    _ = save_product(store.boss, "peas", 20, 5)
    _ = send_count(store.scanner, "beans", 0)
    (scanner, boss) = (keyed(store.scanner, "count"), keyed(store.boss, "restock"))
    (counted, restocked) = simulate(
      () => tasks.all(() => send_count(scanner, "peas", 4), () => put_out(boss, "beans", 1))
    )

    picks = listed(store.boss, "/picks")
    if counted.end is :status(200) { expect picks.contains("peas:3") }
    if restocked.end is :status(200) { expect picks.contains("beans:1") }

    expect send_count(scanner, "peas", 4).status() == 200
    expect put_out(boss, "beans", 1).status() == 200
    expect listed(store.boss, "/picks") == "beans:1 peas:3"
  })
}

test "a count, a restock and a new capacity that arrive together never overfill a shelf"
    with scenarios {
  with_server(() => {
    store = open_store()
    _ = send_count(store.scanner, "beans", 0)
    (_, restocked, _) = simulate(
      only: [],
      () => tasks.all(
        () => send_count(store.scanner, "beans", 10),
        () => put_out(store.boss, "beans", 2),
        () => save_product(store.boss, "beans", 23, 12),
      ),
    )

    // Two cases only fit if they came first, and neither of the other writes is lost.
    expect restocked.status() == 409
      or restocked.int_at("count.on_shelf") == 24 and restocked.int_at("capacity") == 30
    shelf = store.boss.get("/products/beans")
    expect shelf.int_at("count.on_shelf") == 10 and shelf.int_at("capacity") == 23
    expect listed(store.boss, "/picks") == "beans:1"
  })
}

test "whatever fails, late counts that race a restock don't bring its cases back" with scenarios {
  with_server(() => {
    store = open_store()
    (older_at, newer_at) = (now() - 30m, now() - 20m)
    _ = send_dated_count(store.scanner, "beans", 4, now() - 1h)
    (_, newer, restocked) = simulate(
      () => tasks.all(
        () => send_dated_count(store.scanner, "beans", 6, older_at),
        () => send_dated_count(store.scanner, "beans", 5, newer_at),
        () => put_out(store.boss, "beans", 2),
      )
    )

    _ = send_dated_count(store.scanner, "beans", 6, older_at)
    shelf = store.boss.get("/products/beans")
    if newer.end is :status(200) { expect shelf.int_at("count.units") == 5 }
    if restocked.end is :status(200) { expect shelf.int_at("pick.cases") == 0 }
  })
}

test "whatever fails, an acknowledged removal or revocation keeps them out" with scenarios {
  with_server(() => {
    store = open_store()
    ann = hire(store.boss, "ann")
    (ann_id, scanner_id) = (id_of("ann"), store.boss.get("/scanners").text_at("scanners.0.id"))
    (removed, revoked) = simulate(
      () => tasks.all(
        () => store.boss.delete("/staff/{ann_id}"),
        () => store.boss.delete("/scanners/{scanner_id}"),
      )
    )

    restart()
    if removed.end is :status(204) { expect ann.get("/picks").status() == 401 }
    if revoked.end is :status(204) { expect send_count(store.scanner, "beans", 5).status() == 401 }
  })
}

test "a write that's on its way when its sender loses access isn't saved" with scenarios {
  // The change itself refuses a short upload. The library drops a longer one before that starts.
  (upload_time, refusal) = each((1s, 401), (4s, 503))
  with_server(() => {
    store = open_store()
    ann = hire(store.boss, "ann")
    (ann_id, scanner_id) = (id_of("ann"), store.boss.get("/scanners").text_at("scanners.0.id"))
    _ = send_count(store.scanner, "beans", 5)
    (restocked, counted, _) = tasks.all(
      () => put_out(ann.with_slow_body(upload_time), "beans", 1),
      () => send_count(store.scanner.with_slow_body(upload_time), "beans", 30),
      () => {
        wait(100ms)
        expect store.boss.delete("/staff/{ann_id}").status() == 204
        expect store.boss.delete("/scanners/{scanner_id}").status() == 204
      },
    )

    expect restocked.status() == refusal and counted.status() == refusal
    expect listed(store.boss, "/picks") == "beans:2"
  })
}

type Few = Int where 0 <= it <= 40
type Pack = Int where 1 <= it <= 12
type Load = Int where 1 <= it <= 4
type Age = Int where -1 <= it <= 4  // in minutes, and negative if the scanner's clock is fast

type Step =
  | count(Few)
  | dated_count(Few, Age)
  | restock(Load)
  | undo(Load?)
  | resize(Few, Pack)
  | lose_power

data ModelRestock { level_before: Int, time_before: Moment, cases: Int, pack_size: Int }

test "the lists follow a plain model of a shelf" (steps: [Step; 8]) with scenarios {
  with_server(() => {
    store = open_store()
    var capacity = 30, pack_size = 12, level: Int? = none
    var counted_at = Moment.epoch(), restocked_at = Moment.epoch()
    var last_restock: ModelRestock? = none
    for step in steps {
      // Each step is taken half way through a minute of its own, and scanners give whole minutes.
      // So two counts can tie, and how long a request takes doesn't matter.
      minute = now().round_down(1m) + 1m
      move_clock(minute + 30s - now())
      match step {
        :count(units) => {
          expect send_count(store.scanner, "beans", units).status() == 200
          level = units
          counted_at = now()
          last_restock = none
        }
        :dated_count(units, age) => {
          at = minute - 1m * age
          status = send_dated_count(store.scanner, "beans", units, at).status()
          if at < counted_at or at < restocked_at {
            expect status == 409
          } else {
            expect status == 200
            level = units
            counted_at = if age < 0 { now() } else { at }
            last_restock = none
          }
        }
        :restock(cases) => {
          status = put_out(store.boss, "beans", cases).status()
          if level is some(units) and units + cases * pack_size <= capacity {
            expect status == 200
            last_restock = ModelRestock {
              level_before: units,
              time_before: restocked_at,
              cases,
              pack_size,
            }

            level = units + cases * pack_size
            restocked_at = now()
          } else {
            expect status == 409
          }
        }
        :undo(cases) => {
          status = undo(store.boss, "beans", cases).status()
          if last_restock is some(restock) and (cases else restock.cases) <= restock.cases {
            expect status == 200
            staying = restock.cases - (cases else restock.cases)
            level = restock.level_before + staying * restock.pack_size
            if staying == 0 { restocked_at = restock.time_before }
            last_restock = none
          } else {
            expect status == 409
          }
        }
        :resize(new_capacity, new_pack_size) => {
          expect save_product(store.boss, "beans", new_capacity, new_pack_size).status() == 200
          capacity = new_capacity
          pack_size = new_pack_size
        }
        :lose_power => restart()
      }

      var wanted = 0
      while level is some(units) and units + (wanted + 1) * pack_size <= capacity { wanted += 1 }
      is_over = level is some(units) and units > capacity
      expect listed(store.boss, "/picks") == if wanted > 0 { "beans:{wanted}" } else { "" }
      expect listed(store.boss, "/flags") == if is_over { "beans:0" } else { "" }
    }
  })
}

type Item = beans | corn | peas
type Aisle = a | b
type Errand = stock(Item, Aisle, Few, Pack) | count(Item, Few) | restock(Item, Load) | delist(Item)
data ModelShelf { item: Item, aisle: Aisle, capacity: Int, pack_size: Int, level: Int? = none }

// Returns the status that the server should answer with.
fn run_on_model(errand: Errand, edit shelves: Map<Text, ModelShelf>) -> Int {
  match errand {
    :stock(item, aisle, capacity, pack_size) => {
      status = if shelves.has(item.name) { 200 } else { 201 }
      level = shelves.get(item.name)?.level
      shelves[item.name] = ModelShelf { item, aisle, capacity, pack_size, level }
      status
    }
    :count(item, units) => {
      edit shelf = shelves.get(item.name) else return 404
      shelf.level = units
      200
    }
    :restock(item, cases) => {
      edit shelf = shelves.get(item.name) else return 404
      level = (shelf.level else return 409) + cases * shelf.pack_size
      if level > shelf.capacity { return 409 }
      shelf.level = level
      200
    }
    :delist(item) => if shelves.swap_remove(item.name) is none { 404 } else { 204 }
  }
}

fn run_on_server(errand: Errand, store: Store) -> Reply {
  match errand {
    :stock(item, aisle, capacity, pack_size) =>
      save_product(store.boss, item.name, capacity, pack_size, aisle.name)
    :count(item, units) => send_count(store.scanner, item.name, units)
    :restock(item, cases) => put_out(store.boss, item.name, cases)
    :delist(item) => store.boss.delete("/products/{item.name}")
  }
}

// Each shelf's line on the pick list or the flags, in the order of a walk round the store.
fn model_lists(shelves: Map<Text, ModelShelf>) -> (List<Text>, List<Text>) {
  var picks = List<Text>(), flags = List<Text>()
  for shelf in shelves.values().sorted_by(shelf => (shelf.aisle.name, shelf.item.name)) {
    var room = shelf.capacity - (shelf.level else continue), cases = 0
    while room >= shelf.pack_size {
      room -= shelf.pack_size
      cases += 1
    }

    place = "{shelf.aisle.name} {shelf.item.name}"
    if room < 0 {
      flags.push("{place} 0 0")
    } else if cases > 0 {
      picks.push("{place} {cases} {room}")
    }
  }

  (picks, flags)
}

// Reads a whole list, two shelves to a page.
fn lines_of(client: TestClient, path: Str) -> List<Text> {
  var lines = List<Text>(), from = ""
  loop {
    page = client.get("{path}?limit=2&from={from}")
    for i in 0..page.int_at("items.size") {
      fields = ["location", "sku", "pick.cases", "pick.room_left"]
      lines.push(fields.map(field => page.text_at("items.{i}.{field}")).join(" "))
    }

    if page.json_at("next") == "null" { return lines }
    from = page.text_at("next")
  }
}

test "the paged lists follow a plain model of several shelves" (errands: [Errand; 10])
    with scenarios {
  with_server(() => {
    store = open_store()
    expect store.boss.delete("/products/beans").status() == 204  // The model starts empty.
    var shelves = Map<Text, ModelShelf>()
    opening = Item.all.flat_map(item => [Errand.stock(item, :b, 30, 6), :count(item, 5)])
    for errand in opening + errands[..] {
      expect run_on_server(errand, store).status() == run_on_model(errand, edit shelves)
      expect (lines_of(store.boss, "/picks"), lines_of(store.boss, "/flags"))
        == model_lists(shelves)
    }
  })
}

// Everyone works in the one store, so these are its roles, and its people who have lost access.
fn set_up_team(name: Str) -> Customer {
  boss = signed_in("boss")
  worker = hire(boss, name)
  scanner = scanner_with(add_scanner(boss, "{name}-scanner"))
  for (sku, units) in [("{name}-beans", 5), ("{name}-peas", 61)] {
    _ = save_product(boss, sku, 60, 12)
    _ = send_count(scanner, sku, units)
  }

  _ = put_out(worker, "{name}-beans", 2)
  expect undo(worker, "{name}-beans").status() == 200
  _ = put_out(worker, "{name}-beans", 1)
  for sku in ["{name}-rice", "{name}-soup"] {
    _ = save_product(boss, sku, 20, 10, name)
    _ = send_count(scanner, sku, 0)
  }

  expect finish_trip(worker, start_trip(worker, 1, name), ["{name}-rice"]).status() == 200
  expect start_trip(worker, 3, name).status() == 201

  leaver = hire(boss, "{name}-leaver")
  _ = boss.delete("/staff/{id_of("{name}-leaver")}")
  added = add_scanner(boss, "{name}-lost")
  _ = boss.delete("/scanners/{added.text_at("id")}")

  Customer {
    people: [boss, worker, scanner],
    refused: [
      (worker, "/staff/*"),
      (worker, "/scanners/*"),
      (worker, "PUT DELETE /products/:sku"),
      (worker, "/products/:sku/counts"),
      (scanner, "/* except /products/:sku/counts /login /forgot /reset /healthz"),
      (leaver, "/* except /login /forgot /reset /healthz"),
      (scanner_with(added), "/* except /login /forgot /reset /healthz"),
    ],
  }
}

test "each route refuses those who may not use it" with scenarios {
  set_time_limit(5m)
  access_test.run(with_server, set_up_team, [:shared("/*")])
}

test "no sequence of requests breaks a rule" (seed: request_search.Seed) with scenarios {
  request_search.run(with_server, seed, set_up_team)
}

// The places where a client can put text of its own, each marked with a $.
const requests: List<(Text, Text, Text)> = [
  ("POST", "/login", `{"email":"$","password":"$"}`),
  ("POST", "/forgot", `{"email":"$"}`),
  ("POST", "/reset", `{"code":"x$","password":"$"}`),
  ("POST", "/staff", `{"email":"$"}`),
  ("DELETE", "/staff/$", ""),
  ("POST", "/scanners", `{"label":"spare","password":"$"}`),
  ("DELETE", "/scanners/$", ""),
  ("GET", "/products/$", ""),
  ("PUT", "/products/$", `{"$":"$"}`),
  ("DELETE", "/products/$", ""),
  ("POST", "/products/$/counts", `{"units":5}`),
  ("POST", "/products/beans/counts", `{"units":5,"at":"$"}`),
  ("POST", "/products/$/restocks", `{"cases":1}`),
  ("POST", "/products/$/undo", ""),
  ("POST", "/products/beans/undo", `{"cases":"$","$":1}`),
  ("GET", "/picks?from=$&limit=$", ""),
  ("POST", "/trips", `{"max_cases":1,"aisle":"$"}`),
  ("GET", "/trips/$", ""),
  ("DELETE", "/trips/$", ""),
  ("POST", "/trips/$/finish", `{}`),
  ("POST", "/trips/unknown/finish", `{"no_stock":["$"]}`),
  ("POST", "/$", ""),
]

type Credential = key | token | code | password

test "a credential that's sent in the wrong place isn't logged" with scenarios {
  credential = each(Credential.all)
  with_server(() => {
    store = open_store()
    secret: Text = match credential {
      :key => add_scanner(store.boss, "spare").text_at("key")
      :token => try_login("boss", "boss password").text_at("token")
      :code => invitation_for(store.boss, "bo")
      :password => "open-sesame"
    }

    clients = [store.boss, hire(store.boss, "ann"), store.scanner, anonymous()]
    since = checkpoint()
    for client in clients {
      for (method, path, body) in requests {
        _ = client.call(method, path.replace("$", secret), body.replace("$", secret))
      }
    }

    wait(5s)  // Refusals are logged a little later.
    expect since.places_reached(secret).is_empty()
  })
}

test "the log says what each write was for" with scenarios {
  with_server(() => {
    store = open_store()
    ann = hire(store.boss, "ann")
    (ann_id, scanner_id) = (id_of("ann"), store.boss.get("/scanners").text_at("scanners.0.id"))
    expect_logged("peas", () => save_product(store.boss, "peas", 30, 12))
    expect_logged("peas", () => send_count(store.scanner, "peas", 5))
    expect_logged("peas", () => put_out(ann, "peas", 1))
    expect_logged("peas", () => undo(ann, "peas"))
    expect_logged(ann_id, () => start_trip(ann, 1))
    canceled = ann.get("/trips").text_at("trips.0.id")
    expect_logged(canceled, () => ann.delete("/trips/{canceled}"))
    finished = start_trip(ann, 1)
    expect_logged(finished.text_at("id"), () => finish_trip(ann, finished))
    expect_logged("peas", () => store.boss.delete("/products/peas"))
    expect_logged(ann_id, () => store.boss.delete("/staff/{ann_id}"))
    expect_logged(scanner_id, () => store.boss.delete("/scanners/{scanner_id}"))
  })
}

fn expect_logged(subject: Str, write: fn() -> Reply) {
  since = checkpoint()
  expect write().status() < 300
  wait(1s)
  expect since.was_logged(subject)
}
