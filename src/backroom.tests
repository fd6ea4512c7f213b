import tasks
import server/scenarios
import ./scenes {
  add_scanner, forget_password, hears_of_change, hire, id_of, listed, open_store, put_out,
  save_product, send_count, signed_in, use_code, with_server,
}

test "the pick list has the shelves that a case fits on, in order of location" with scenarios {
  with_server(() => {
    store = open_store()
    ann = hire(store.boss, "ann")
    for (sku, location, units) in [
      ("corn", "B1", 0),
      ("figs", "A1", 19),
      ("okra", "A1", 31),
      ("peas", "A2", 18),
      ("yams", "B1", 6),
    ] {
      _ = save_product(store.boss, sku, 30, 12, location)
      _ = send_count(store.scanner, sku, units)
    }

    expect listed(ann, "/picks") == "peas:1 corn:2 yams:2"
    expect listed(ann, "/flags") == "okra:0"

    expect listed(ann, "/picks?limit=2") == "peas:1 corn:2"
    rest = "/picks?limit=2&from={ann.get("/picks?limit=2").text_at("next")}"
    expect listed(ann, rest) == "yams:2" and ann.get(rest).json_at("next") == "null"
  })
}

test "a recount moves a shelf between the lists" with scenarios {
  with_server(() => {
    store = open_store()
    for (units, picks, flags) in [
      (0, "beans:2", ""),
      (31, "", "beans:0"),
      (18, "beans:1", ""),
      (30, "", ""),
    ] {
      _ = send_count(store.scanner, "beans", units)
      expect listed(store.boss, "/picks") == picks and listed(store.boss, "/flags") == flags
    }
  })
}

test "cases that are put out come off the pick, until the next count" with scenarios {
  with_server(() => {
    store = open_store()
    ann = hire(store.boss, "ann")
    expect put_out(ann, "beans", 1).status() == 409  // It hasn't been counted.
    _ = send_count(store.scanner, "beans", 5)
    for (cases, status) in [(0, 400), (-1, 400), (3, 409), (Int.max_value(), 409)] {
      expect put_out(ann, "beans", cases).status() == status
    }

    expect put_out(ann, "beans", 1).int_at("count.on_shelf") == 17
    expect listed(ann, "/picks") == "beans:1"
    expect put_out(ann, "beans", 1).int_at("count.units") == 5
    expect listed(ann, "/picks") == ""
    expect put_out(ann, "beans", 1).status() == 409

    _ = send_count(store.scanner, "beans", 10)
    expect listed(ann, "/picks") == "beans:1"
  })
}

test "what was put out still takes up room after the product changes" with scenarios {
  with_server(() => {
    store = open_store()
    _ = send_count(store.scanner, "beans", 0)
    _ = put_out(store.boss, "beans", 2)
    expect save_product(store.boss, "beans", 30, 6).int_at("pick.cases") == 1
    _ = save_product(store.boss, "beans", 20, 6)
    expect listed(store.boss, "/flags") == "beans:0"
    expect put_out(store.boss, "beans", 1).status() == 409
  })
}

test "of two people who report the same pick, one is refused" with scenarios {
  with_server(() => {
    store = open_store()
    people = [hire(store.boss, "ann"), hire(store.boss, "bo")]
    _ = send_count(store.scanner, "beans", 5)
    statuses =
      simulate(only: [], () => tasks.map_index(2, i => put_out(people[i], "beans", 2).status()))
    expect statuses.has(200) and statuses.has(409)
    expect store.boss.get("/products/beans").int_at("count.on_shelf") == 29
  })
}

test "a count that's sent again after the restock doesn't bring the pick back" with scenarios {
  with_server(() => {
    store = open_store()
    scanner = store.scanner.with_header("idempotency-key", "count-1")
    _ = send_count(scanner, "beans", 5)
    _ = put_out(store.boss, "beans", 2)
    expect send_count(scanner, "beans", 5).status() == 200
    expect listed(store.boss, "/picks") == ""
  })
}

test "the screen hears of each change to a shelf, and of nothing else" with scenarios {
  with_server(() => {
    store = open_store()
    screen = hire(store.boss, "ann").stream("/updates")
    expect screen.next(2s).header("event") == "changed"

    _ = send_count(store.scanner, "beans", 5)
    expect hears_of_change(screen)
    _ = put_out(store.boss, "beans", 1)
    expect hears_of_change(screen)
    _ = save_product(store.boss, "beans", 60, 12)
    expect hears_of_change(screen)
    _ = store.boss.delete("/products/beans")
    expect hears_of_change(screen)

    expect send_count(store.scanner, "beans", 5).status() == 404
    _ = add_scanner(store.boss, "spare")
    expect screen.read_for(2s).is_empty()
  })
}

test "a screen that has been quiet for a long time still hears of a change" with scenarios {
  with_server(() => {
    store = open_store()
    screen = store.boss.stream("/updates")
    expect hears_of_change(screen)

    // The library stops waking a stream after a few saves that bring it no news.
    for _ in 0..20 { _ = signed_in("boss").post("/logout", "") }
    expect screen.read_for(5m).is_empty()
    _ = send_count(store.scanner, "beans", 5)
    expect hears_of_change(screen)
  })
}

type Exit = removal | reset | logout

test "a screen is cut off as soon as its session ends, and the others carry on" with scenarios {
  (exit, is_count_next) = (each(Exit.all), each(false, true))
  with_server(() => {
    store = open_store()
    ann = hire(store.boss, "ann")
    (screen, other_screen) = (ann.stream("/updates"), store.boss.stream("/updates"))
    expect hears_of_change(screen) and hears_of_change(other_screen)
    for _ in 0..20 { _ = signed_in("boss").post("/logout", "") }  // This puts both to sleep.

    ended = match exit {
      :removal => store.boss.delete("/staff/{id_of("ann")}")
      :reset => use_code(forget_password("ann"), "a newer password")
      :logout => ann.post("/logout", "")
    }

    expect ended.status() == 204
    if is_count_next { _ = send_count(store.scanner, "beans", 5) }
    expect screen.read_for(2s).is_empty()
    expect screen.wait_for_close(0s) is not none
    expect ann.stream("/updates").response.status() == 401

    if not is_count_next { _ = send_count(store.scanner, "beans", 5) }
    expect hears_of_change(other_screen)
  })
}

test "logging out cuts off that session's screen, and not the person's others" with scenarios {
  with_server(() => {
    store = open_store()
    (screen, left_screen) = (signed_in("boss").stream("/updates"), store.boss.stream("/updates"))
    expect hears_of_change(screen) and hears_of_change(left_screen)
    expect store.boss.post("/logout", "").status() == 204
    _ = send_count(store.scanner, "beans", 5)
    expect left_screen.read_for(2s).is_empty()
    expect left_screen.wait_for_close(0s) is not none
    expect hears_of_change(screen)
  })
}
