// Tests of who may use each route, and of what happens as someone loses access.
import tasks
import server/access_test { Customer }
import server/request_search
import server/scenarios { wait }
import ./scenes {
  add_scanner, finish_trip, hire, id_of, listed, open_store, put_out, restart, save_product,
  scanner_with, send_count, signed_in, start_trip, undo, with_server,
}

// Everyone works in the one store, so these are its roles, and its people who have lost access.
fn set_up_team(name: Str) -> Customer {
  boss = signed_in("boss")
  worker = hire(boss, name)
  scanner = scanner_with(add_scanner(boss, "{name}-scanner"))
  for (sku, units) in [("{name}-beans", 5), ("{name}-peas", 61)] {
    _ = save_product(boss, sku, 60, 12)
    _ = send_count(scanner, sku, units)
  }

  _ = put_out(worker, "{name}-beans", 2)
  expect undo(worker, "{name}-beans").status() == 200
  _ = put_out(worker, "{name}-beans", 1)
  for sku in ["{name}-rice", "{name}-soup"] {
    _ = save_product(boss, sku, 20, 10, name)
    _ = send_count(scanner, sku, 0)
  }

  expect finish_trip(worker, start_trip(worker, 1, name), ["{name}-rice"]).status() == 200
  expect start_trip(worker, 3, name).status() == 201

  leaver = hire(boss, "{name}-leaver")
  _ = boss.delete("/staff/{id_of("{name}-leaver")}")
  added = add_scanner(boss, "{name}-lost")
  _ = boss.delete("/scanners/{added.text_at("id")}")

  Customer {
    people: [boss, worker, scanner],
    refused: [
      (worker, "/staff/*"),
      (worker, "/scanners/*"),
      (worker, "PUT DELETE /products/:sku"),
      (worker, "/products/:sku/counts"),
      (scanner, "/* except /products/:sku/counts /login /forgot /reset /healthz"),
      (leaver, "/* except /login /forgot /reset /healthz"),
      (scanner_with(added), "/* except /login /forgot /reset /healthz"),
    ],
  }
}

test "each route refuses those who may not use it" with scenarios {
  set_time_limit(5m)
  access_test.run(with_server, set_up_team, [:shared("/*")])
}

test "no sequence of requests breaks a rule" (seed: request_search.Seed) with scenarios {
  request_search.run(with_server, seed, set_up_team)
}

test "whatever fails, an acknowledged removal or revocation keeps them out" with scenarios {
  with_server(() => {
    store = open_store()
    ann = hire(store.boss, "ann")
    (ann_id, scanner_id) = (id_of("ann"), store.boss.get("/scanners").text_at("scanners.0.id"))
    (removed, revoked) = simulate(
      () => tasks.all(
        () => store.boss.delete("/staff/{ann_id}"),
        () => store.boss.delete("/scanners/{scanner_id}"),
      )
    )

    restart()
    if removed.end is :status(204) { expect ann.get("/picks").status() == 401 }
    if revoked.end is :status(204) { expect send_count(store.scanner, "beans", 5).status() == 401 }
  })
}

test "a write that's on its way when its sender loses access isn't saved" with scenarios {
  // The change itself refuses a short upload. The library drops a longer one before that starts.
  (upload_time, refusal) = each((1s, 401), (4s, 503))
  with_server(() => {
    store = open_store()
    ann = hire(store.boss, "ann")
    (ann_id, scanner_id) = (id_of("ann"), store.boss.get("/scanners").text_at("scanners.0.id"))
    _ = send_count(store.scanner, "beans", 5)
    (restocked, counted, _) = tasks.all(
      () => put_out(ann.with_slow_body(upload_time), "beans", 1),
      () => send_count(store.scanner.with_slow_body(upload_time), "beans", 30),
      () => {
        wait(100ms)
        expect store.boss.delete("/staff/{ann_id}").status() == 204
        expect store.boss.delete("/scanners/{scanner_id}").status() == 204
      },
    )

    expect restocked.status() == refusal and counted.status() == refusal
    expect listed(store.boss, "/picks") == "beans:2"
  })
}
