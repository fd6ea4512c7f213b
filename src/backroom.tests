import server/scenarios
import ./scenes {
  add_scanner, forget_password, hears_of_change, hire, id_of, listed, open_store, put_out,
  save_product, send_count, signed_in, use_code, with_server,
}

test "the pick list has the shelves that a case fits on, in order of location" with scenarios {
  with_server(() => {
    store = open_store()
    ann = hire(store.boss, "ann")
    for (sku, location, units) in [
      ("corn", "B1", 0),
      ("figs", "A1", 19),
      ("okra", "A1", 31),
      ("peas", "A2", 18),
      ("yams", "B1", 6),
    ] {
      _ = save_product(store.boss, sku, 30, 12, location)
      _ = send_count(store.scanner, sku, units)
    }

    expect listed(ann, "/picks") == "peas:1 corn:2 yams:2"
    expect listed(ann, "/flags") == "okra:0"

    expect listed(ann, "/picks?limit=2") == "peas:1 corn:2"
    rest = "/picks?limit=2&from={ann.get("/picks?limit=2").text_at("next")}"
    expect listed(ann, rest) == "yams:2" and ann.get(rest).json_at("next") == "null"
  })
}

test "a recount moves a shelf between the lists" with scenarios {
  with_server(() => {
    store = open_store()
    for (units, picks, flags) in [
      (0, "beans:2", ""),
      (31, "", "beans:0"),
      (18, "beans:1", ""),
      (30, "", ""),
    ] {
      _ = send_count(store.scanner, "beans", units)
      expect listed(store.boss, "/picks") == picks and listed(store.boss, "/flags") == flags
    }
  })
}

test "the screen hears of each change to a shelf, and of nothing else" with scenarios {
  with_server(() => {
    store = open_store()
    screen = hire(store.boss, "ann").stream("/updates")
    expect screen.next(2s).header("event") == "changed"

    _ = send_count(store.scanner, "beans", 5)
    expect hears_of_change(screen)
    _ = put_out(store.boss, "beans", 1)
    expect hears_of_change(screen)
    _ = save_product(store.boss, "beans", 60, 12)
    expect hears_of_change(screen)
    _ = store.boss.delete("/products/beans")
    expect hears_of_change(screen)

    expect send_count(store.scanner, "beans", 5).status() == 404
    _ = add_scanner(store.boss, "spare")
    expect screen.read_for(2s).is_empty()
  })
}

test "a screen that has been quiet for a long time still hears of a change" with scenarios {
  with_server(() => {
    store = open_store()
    screen = store.boss.stream("/updates")
    expect hears_of_change(screen)

    // The library stops waking a stream after a few saves that bring it no news.
    for _ in 0..20 { _ = signed_in("boss").post("/logout", "") }
    expect screen.read_for(5m).is_empty()
    _ = send_count(store.scanner, "beans", 5)
    expect hears_of_change(screen)
  })
}

type Exit = removal | reset | logout

test "a screen is cut off as soon as its session ends, and the others carry on" with scenarios {
  (exit, is_count_next) = (each(Exit.all), each(false, true))
  with_server(() => {
    store = open_store()
    ann = hire(store.boss, "ann")
    (screen, other_screen) = (ann.stream("/updates"), store.boss.stream("/updates"))
    expect hears_of_change(screen) and hears_of_change(other_screen)
    for _ in 0..20 { _ = signed_in("boss").post("/logout", "") }  // This puts both to sleep.

    ended = match exit {
      :removal => store.boss.delete("/staff/{id_of("ann")}")
      :reset => use_code(forget_password("ann"), "a newer password")
      :logout => ann.post("/logout", "")
    }

    expect ended.status() == 204
    if is_count_next { _ = send_count(store.scanner, "beans", 5) }
    expect screen.read_for(2s).is_empty()
    expect screen.wait_for_close(0s) is not none
    expect ann.stream("/updates").response.status() == 401

    if not is_count_next { _ = send_count(store.scanner, "beans", 5) }
    expect hears_of_change(other_screen)
  })
}

test "logging out cuts off that session's screen, and not the person's others" with scenarios {
  with_server(() => {
    store = open_store()
    (screen, left_screen) = (signed_in("boss").stream("/updates"), store.boss.stream("/updates"))
    expect hears_of_change(screen) and hears_of_change(left_screen)
    expect store.boss.post("/logout", "").status() == 204
    _ = send_count(store.scanner, "beans", 5)
    expect left_screen.read_for(2s).is_empty()
    expect left_screen.wait_for_close(0s) is not none
    expect hears_of_change(screen)
  })
}
