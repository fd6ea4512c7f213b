import server/scenarios
import ./scenes { hire, listed, open_store, save_product, send_count, with_server }

test "the pick list has the shelves that a case fits on, in order of location" with scenarios {
  with_server(() => {
    store = open_store()
    ann = hire(store.boss, "ann")
    for (sku, location, units) in [
      ("corn", "B1", 0),
      ("figs", "A1", 19),
      ("okra", "A1", 31),
      ("peas", "A2", 18),
      ("yams", "B1", 6),
    ] {
      _ = save_product(store.boss, sku, 30, 12, location)
      _ = send_count(store.scanner, sku, units)
    }

    expect listed(ann, "/picks") == "peas:1 corn:2 yams:2"
    expect listed(ann, "/flags") == "okra:0"

    expect listed(ann, "/picks?limit=2") == "peas:1 corn:2"
    rest = "/picks?limit=2&from={ann.get("/picks?limit=2").text_at("next")}"
    expect listed(ann, rest) == "yams:2" and ann.get(rest).json_at("next") == "null"
  })
}

test "a recount moves a shelf between the lists" with scenarios {
  with_server(() => {
    store = open_store()
    for (units, picks, flags) in [
      (0, "beans:2", ""),
      (31, "", "beans:0"),
      (18, "beans:1", ""),
      (30, "", ""),
    ] {
      _ = send_count(store.scanner, "beans", units)
      expect listed(store.boss, "/picks") == picks and listed(store.boss, "/flags") == flags
    }
  })
}
