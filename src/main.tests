// Tests of the whole server: its crashes, who may use each route, and its log.
import tasks
import server/access_test { Customer }
import server/request_search
import server/scenarios { Reply, anonymous, checkpoint, wait }
import ./scenes {
  add_scanner, finish_trip, hire, id_of, invitation_for, keyed, listed, now, open_store, put_out,
  restart, save_product, scanner_with, send_count, send_dated_count, signed_in, start_trip,
  try_login, undo, with_server,
}

test "whatever fails, an acknowledged count or restock is kept, and a retry isn't done twice"
    with scenarios {
  with_server(() => {
    store = open_store()
    _ = save_product(store.boss, "peas", 20, 5)
    _ = send_count(store.scanner, "beans", 0)
    (scanner, boss) = (keyed(store.scanner, "count"), keyed(store.boss, "restock"))
    (counted, restocked) = simulate(
      () => tasks.all(() => send_count(scanner, "peas", 4), () => put_out(boss, "beans", 1))
    )

    picks = listed(store.boss, "/picks")
    if counted.end is :status(200) { expect picks.contains("peas:3") }
    if restocked.end is :status(200) { expect picks.contains("beans:1") }

    expect send_count(scanner, "peas", 4).status() == 200
    expect put_out(boss, "beans", 1).status() == 200
    expect listed(store.boss, "/picks") == "beans:1 peas:3"
  })
}

test "a count, a restock and a new capacity that arrive together never overfill a shelf"
    with scenarios {
  with_server(() => {
    store = open_store()
    _ = send_count(store.scanner, "beans", 0)
    (_, restocked, _) = simulate(
      only: [],
      () => tasks.all(
        () => send_count(store.scanner, "beans", 10),
        () => put_out(store.boss, "beans", 2),
        () => save_product(store.boss, "beans", 23, 12),
      ),
    )

    // Two cases only fit if they came first, and neither of the other writes is lost.
    expect restocked.status() == 409
      or restocked.int_at("count.on_shelf") == 24 and restocked.int_at("capacity") == 30
    shelf = store.boss.get("/products/beans")
    expect shelf.int_at("count.on_shelf") == 10 and shelf.int_at("capacity") == 23
    expect listed(store.boss, "/picks") == "beans:1"
  })
}

test "whatever fails, late counts that race a restock don't bring its cases back" with scenarios {
  with_server(() => {
    store = open_store()
    (older_at, newer_at) = (now() - 30m, now() - 20m)
    _ = send_dated_count(store.scanner, "beans", 4, now() - 1h)
    (_, newer, restocked) = simulate(
      () => tasks.all(
        () => send_dated_count(store.scanner, "beans", 6, older_at),
        () => send_dated_count(store.scanner, "beans", 5, newer_at),
        () => put_out(store.boss, "beans", 2),
      )
    )

    _ = send_dated_count(store.scanner, "beans", 6, older_at)
    shelf = store.boss.get("/products/beans")
    if newer.end is :status(200) { expect shelf.int_at("count.units") == 5 }
    if restocked.end is :status(200) { expect shelf.int_at("pick.cases") == 0 }
  })
}

test "whatever fails, an acknowledged removal or revocation keeps them out" with scenarios {
  with_server(() => {
    store = open_store()
    ann = hire(store.boss, "ann")
    (ann_id, scanner_id) = (id_of("ann"), store.boss.get("/scanners").text_at("scanners.0.id"))
    (removed, revoked) = simulate(
      () => tasks.all(
        () => store.boss.delete("/staff/{ann_id}"),
        () => store.boss.delete("/scanners/{scanner_id}"),
      )
    )

    restart()
    if removed.end is :status(204) { expect ann.get("/picks").status() == 401 }
    if revoked.end is :status(204) { expect send_count(store.scanner, "beans", 5).status() == 401 }
  })
}

test "a write that's on its way when its sender loses access isn't saved" with scenarios {
  // The change itself refuses a short upload. The library drops a longer one before that starts.
  (upload_time, refusal) = each((1s, 401), (4s, 503))
  with_server(() => {
    store = open_store()
    ann = hire(store.boss, "ann")
    (ann_id, scanner_id) = (id_of("ann"), store.boss.get("/scanners").text_at("scanners.0.id"))
    _ = send_count(store.scanner, "beans", 5)
    (restocked, counted, _) = tasks.all(
      () => put_out(ann.with_slow_body(upload_time), "beans", 1),
      () => send_count(store.scanner.with_slow_body(upload_time), "beans", 30),
      () => {
        wait(100ms)
        expect store.boss.delete("/staff/{ann_id}").status() == 204
        expect store.boss.delete("/scanners/{scanner_id}").status() == 204
      },
    )

    expect restocked.status() == refusal and counted.status() == refusal
    expect listed(store.boss, "/picks") == "beans:2"
  })
}

// Everyone works in the one store, so these are its roles, and its people who have lost access.
fn set_up_team(name: Str) -> Customer {
  boss = signed_in("boss")
  worker = hire(boss, name)
  scanner = scanner_with(add_scanner(boss, "{name}-scanner"))
  for (sku, units) in [("{name}-beans", 5), ("{name}-peas", 61)] {
    _ = save_product(boss, sku, 60, 12)
    _ = send_count(scanner, sku, units)
  }

  _ = put_out(worker, "{name}-beans", 2)
  expect undo(worker, "{name}-beans").status() == 200
  _ = put_out(worker, "{name}-beans", 1)
  for sku in ["{name}-rice", "{name}-soup"] {
    _ = save_product(boss, sku, 20, 10, name)
    _ = send_count(scanner, sku, 0)
  }

  expect finish_trip(worker, start_trip(worker, 1, name), ["{name}-rice"]).status() == 200
  expect start_trip(worker, 3, name).status() == 201

  leaver = hire(boss, "{name}-leaver")
  _ = boss.delete("/staff/{id_of("{name}-leaver")}")
  added = add_scanner(boss, "{name}-lost")
  _ = boss.delete("/scanners/{added.text_at("id")}")

  Customer {
    people: [boss, worker, scanner],
    refused: [
      (worker, "/staff/*"),
      (worker, "/scanners/*"),
      (worker, "PUT DELETE /products/:sku"),
      (worker, "/products/:sku/counts"),
      (scanner, "/* except /products/:sku/counts /login /forgot /reset /healthz"),
      (leaver, "/* except /login /forgot /reset /healthz"),
      (scanner_with(added), "/* except /login /forgot /reset /healthz"),
    ],
  }
}

test "each route refuses those who may not use it" with scenarios {
  set_time_limit(5m)
  access_test.run(with_server, set_up_team, [:shared("/*")])
}

test "no sequence of requests breaks a rule" (seed: request_search.Seed) with scenarios {
  request_search.run(with_server, seed, set_up_team)
}

// The places where a client can put text of its own, each marked with a $.
const requests: List<(Text, Text, Text)> = [
  ("POST", "/login", `{"email":"$","password":"$"}`),
  ("POST", "/forgot", `{"email":"$"}`),
  ("POST", "/reset", `{"code":"x$","password":"$"}`),
  ("POST", "/staff", `{"email":"$"}`),
  ("DELETE", "/staff/$", ""),
  ("POST", "/scanners", `{"label":"spare","password":"$"}`),
  ("DELETE", "/scanners/$", ""),
  ("GET", "/products/$", ""),
  ("PUT", "/products/$", `{"$":"$"}`),
  ("DELETE", "/products/$", ""),
  ("POST", "/products/$/counts", `{"units":5}`),
  ("POST", "/products/beans/counts", `{"units":5,"at":"$"}`),
  ("POST", "/products/$/restocks", `{"cases":1}`),
  ("POST", "/products/$/undo", ""),
  ("POST", "/products/beans/undo", `{"cases":"$","$":1}`),
  ("GET", "/picks?from=$&limit=$", ""),
  ("POST", "/trips", `{"max_cases":1,"aisle":"$"}`),
  ("GET", "/trips/$", ""),
  ("DELETE", "/trips/$", ""),
  ("POST", "/trips/$/finish", `{}`),
  ("POST", "/trips/unknown/finish", `{"no_stock":["$"]}`),
  ("POST", "/$", ""),
]

type Credential = key | token | code | password

test "a credential that's sent in the wrong place isn't logged" with scenarios {
  credential = each(Credential.all)
  with_server(() => {
    store = open_store()
    secret: Text = match credential {
      :key => add_scanner(store.boss, "spare").text_at("key")
      :token => try_login("boss", "boss password").text_at("token")
      :code => invitation_for(store.boss, "bo")
      :password => "open-sesame"
    }

    clients = [store.boss, hire(store.boss, "ann"), store.scanner, anonymous()]
    since = checkpoint()
    for client in clients {
      for (method, path, body) in requests {
        _ = client.call(method, path.replace("$", secret), body.replace("$", secret))
      }
    }

    wait(5s)  // Refusals are logged a little later.
    expect since.places_reached(secret).is_empty()
  })
}

test "the log says what each write was for" with scenarios {
  with_server(() => {
    store = open_store()
    ann = hire(store.boss, "ann")
    (ann_id, scanner_id) = (id_of("ann"), store.boss.get("/scanners").text_at("scanners.0.id"))
    expect_logged("peas", () => save_product(store.boss, "peas", 30, 12))
    expect_logged("peas", () => send_count(store.scanner, "peas", 5))
    expect_logged("peas", () => put_out(ann, "peas", 1))
    expect_logged("peas", () => undo(ann, "peas"))
    expect_logged(ann_id, () => start_trip(ann, 1))
    canceled = ann.get("/trips").text_at("trips.0.id")
    expect_logged(canceled, () => ann.delete("/trips/{canceled}"))
    finished = start_trip(ann, 1)
    expect_logged(finished.text_at("id"), () => finish_trip(ann, finished))
    expect_logged("peas", () => store.boss.delete("/products/peas"))
    expect_logged(ann_id, () => store.boss.delete("/staff/{ann_id}"))
    expect_logged(scanner_id, () => store.boss.delete("/scanners/{scanner_id}"))
  })
}

fn expect_logged(subject: Str, write: fn() -> Reply) {
  since = checkpoint()
  expect write().status() < 300
  wait(1s)
  expect since.was_logged(subject)
}
