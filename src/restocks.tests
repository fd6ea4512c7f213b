// Tests of reporting cases that were put out. Those of taking a report back are in undo.tests.
import tasks
import server/scenarios
import ./scenes { hire, keyed, listed, open_store, put_out, save_product, send_count, with_server }

test "cases that are put out come off the pick, until the next count" with scenarios {
  with_server(() => {
    store = open_store()
    ann = hire(store.boss, "ann")
    expect put_out(ann, "beans", 1).status() == 409  // It hasn't been counted.
    _ = send_count(store.scanner, "beans", 5)
    for (cases, status) in [(0, 400), (-1, 400), (3, 409), (Int.max_value(), 409)] {
      expect put_out(ann, "beans", cases).status() == status
    }

    expect put_out(ann, "beans", 1).int_at("count.on_shelf") == 17
    expect listed(ann, "/picks") == "beans:1"
    expect put_out(ann, "beans", 1).int_at("count.units") == 5
    expect listed(ann, "/picks") == ""
    expect put_out(ann, "beans", 1).status() == 409

    _ = send_count(store.scanner, "beans", 10)
    expect listed(ann, "/picks") == "beans:1"
  })
}

test "what was put out still takes up room after the product changes" with scenarios {
  with_server(() => {
    store = open_store()
    _ = send_count(store.scanner, "beans", 0)
    _ = put_out(store.boss, "beans", 2)
    expect save_product(store.boss, "beans", 30, 6).int_at("pick.cases") == 1
    _ = save_product(store.boss, "beans", 20, 6)
    expect listed(store.boss, "/flags") == "beans:0"
    expect put_out(store.boss, "beans", 1).status() == 409
  })
}

test "of two people who report the same pick, one is refused" with scenarios {
  with_server(() => {
    store = open_store()
    people = [hire(store.boss, "ann"), hire(store.boss, "bo")]
    _ = send_count(store.scanner, "beans", 5)
    statuses =
      simulate(only: [], () => tasks.map_index(2, i => put_out(people[i], "beans", 2).status()))
    expect statuses.has(200) and statuses.has(409)
    expect store.boss.get("/products/beans").int_at("count.on_shelf") == 29
  })
}

test "a count that's sent again after the restock doesn't bring the pick back" with scenarios {
  with_server(() => {
    store = open_store()
    scanner = keyed(store.scanner, "count-1")
    _ = send_count(scanner, "beans", 5)
    _ = put_out(store.boss, "beans", 2)
    expect send_count(scanner, "beans", 5).status() == 200
    expect listed(store.boss, "/picks") == ""
  })
}
