// Tests of counts and restocks that arrive together, or as the server crashes.
import tasks
import server/scenarios
import ./scenes {
  keyed, listed, now, open_store, put_out, save_product, send_count, send_dated_count, with_server,
}

test "whatever fails, an acknowledged count or restock is kept, and a retry isn't done twice"
    with scenarios {
  with_server(() => {
    store = open_store()
    _ = save_product(store.boss, "peas", 20, 5)
    _ = send_count(store.scanner, "beans", 0)
    (scanner, boss) = (keyed(store.scanner, "count"), keyed(store.boss, "restock"))
    (counted, restocked) = simulate(
      () => tasks.all(() => send_count(scanner, "peas", 4), () => put_out(boss, "beans", 1))
    )

    picks = listed(store.boss, "/picks")
    if counted.end is :status(200) { expect picks.contains("peas:3") }
    if restocked.end is :status(200) { expect picks.contains("beans:1") }

    expect send_count(scanner, "peas", 4).status() == 200
    expect put_out(boss, "beans", 1).status() == 200
    expect listed(store.boss, "/picks") == "beans:1 peas:3"
  })
}

test "a count, a restock and a new capacity that arrive together never overfill a shelf"
    with scenarios {
  with_server(() => {
    store = open_store()
    _ = send_count(store.scanner, "beans", 0)
    (_, restocked, _) = simulate(
      only: [],
      () => tasks.all(
        () => send_count(store.scanner, "beans", 10),
        () => put_out(store.boss, "beans", 2),
        () => save_product(store.boss, "beans", 23, 12),
      ),
    )

    // Two cases only fit if they came first, and neither of the other writes is lost.
    expect restocked.status() == 409
      or restocked.int_at("count.on_shelf") == 24 and restocked.int_at("capacity") == 30
    shelf = store.boss.get("/products/beans")
    expect shelf.int_at("count.on_shelf") == 10 and shelf.int_at("capacity") == 23
    expect listed(store.boss, "/picks") == "beans:1"
  })
}

test "whatever fails, late counts that race a restock don't bring its cases back" with scenarios {
  with_server(() => {
    store = open_store()
    (older_at, newer_at) = (now() - 30m, now() - 20m)
    _ = send_dated_count(store.scanner, "beans", 4, now() - 1h)
    (_, newer, restocked) = simulate(
      () => tasks.all(
        () => send_dated_count(store.scanner, "beans", 6, older_at),
        () => send_dated_count(store.scanner, "beans", 5, newer_at),
        () => put_out(store.boss, "beans", 2),
      )
    )

    _ = send_dated_count(store.scanner, "beans", 6, older_at)
    shelf = store.boss.get("/products/beans")
    if newer.end is :status(200) { expect shelf.int_at("count.units") == 5 }
    if restocked.end is :status(200) { expect shelf.int_at("pick.cases") == 0 }
  })
}
