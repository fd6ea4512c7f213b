import time
import server/scenarios { Reply, day, move_clock, wait }
import ./scenes {
  Store, add_scanner, hears_of_change, is_conflict, keyed, level_and_pick, listed, now, on_shift,
  open_store, put_out, restart, save_product, scanner_with, send_count, send_count_at,
  send_dated_count, undo, with_server,
}

test "a count is answered with its pick, and replaces the one before" with scenarios {
  with_server(() => {
    scanner = open_store().scanner
    for (units, pick) in [
      (5, `{"cases":2,"room_left":1,"is_flagged":false}`),
      (5, `{"cases":2,"room_left":1,"is_flagged":false}`),
      (19, `{"cases":0,"room_left":11,"is_flagged":false}`),
      (31, `{"cases":0,"room_left":0,"is_flagged":true}`),
      (5_000_112_637_922, `{"cases":0,"room_left":0,"is_flagged":true}`),  // a barcode, by mistake
      (18, `{"cases":1,"room_left":0,"is_flagged":false}`),
    ] {
      expect send_count(scanner, "beans", units).json_at("pick") == pick
    }
  })
}

test "a count has to be a whole number of a known product" with scenarios {
  with_server(() => {
    scanner = open_store().scanner
    expect send_count(scanner, "peas", 5).status() == 404
    for body in [`{"units":-1}`, `{"units":1.5}`, `{"units":null}`, `{}`] {
      expect scanner.post("/products/beans/counts", body).status() == 400
    }
  })
}

test "the largest count is flagged, and one more is refused" with scenarios {
  on_shift(shift => {
    expect send_count(shift.scanner, "soup", Int.max_value()).json_at("pick.is_flagged") == "true"
    too_large = `{"units":9223372036854775808}`
    expect shift.scanner.post("/products/soup/counts", too_large).status() == 400
  })
}

test "screens don't hear of a count that's the same as the present one" with scenarios {
  on_shift(shift => {
    at = now() - 30m
    expect send_dated_count(shift.scanner, "soup", 4, at).status() == 200
    screen = shift.ann.stream("/updates")
    expect hears_of_change(screen)
    expect send_dated_count(shift.scanner, "soup", 4, at).status() == 200
    expect screen.read_for(2s).is_empty()
  })
}

test "changing a product works its pick out again from the last count" with scenarios {
  with_server(() => {
    store = open_store()
    expect save_product(store.boss, "beans", 30, 12).json_at("pick") == "null"
    _ = send_count(store.scanner, "beans", 5)
    expect save_product(store.boss, "beans", 20, 12).int_at("pick.cases") == 1
    expect save_product(store.boss, "beans", 20, 5).int_at("pick.cases") == 3
    expect save_product(store.boss, "beans", 4, 5).json_at("pick.is_flagged") == "true"
  })
}

test "only a scanner counts, and only until it's revoked" with scenarios {
  with_server(() => {
    store = open_store()
    added = add_scanner(store.boss, "spare")
    spare = scanner_with(added)
    expect send_count(spare, "beans", 5).text_at("count.scanner_id") == added.text_at("id")
    expect send_count(store.boss, "beans", 5).status() == 401
    expect save_product(spare, "beans", 99, 1).status() == 401

    expect store.boss.delete("/scanners/{added.text_at("id")}").status() == 204
    expect send_count(spare, "beans", 5).status() == 401
    expect send_count(store.scanner, "beans", 5).status() == 200
  })
}

fn is_refused_as_stale(reply: Reply) -> Bool {
  is_conflict(reply, "stale_count") and reply.text_at("message").contains("count the shelf again")
}

test "a count from before a restock doesn't ask for those cases again" with scenarios {
  with_server(() => {
    store = open_store()
    late_at = now() - 30m
    expect send_dated_count(store.scanner, "beans", 5, now() - 1h).status() == 200
    expect put_out(store.boss, "beans", 2).status() == 200
    screen = store.boss.stream("/updates")
    expect screen.next(2s).header("event") == "changed"

    expect is_refused_as_stale(send_dated_count(store.scanner, "beans", 6, late_at))
    expect screen.read_for(2s).is_empty()
    shelf = store.boss.get("/products/beans")
    expect shelf.int_at("count.units") == 5 and shelf.int_at("count.on_shelf") == 29
    expect listed(store.boss, "/picks") == ""

    restart()
    expect is_refused_as_stale(send_dated_count(store.scanner, "beans", 6, late_at))

    recounted = send_count(store.scanner, "beans", 17)
    expect recounted.int_at("count.on_shelf") == 17
    expect recounted.json_at("pick") == `{"cases":1,"room_left":1,"is_flagged":false}`
  })
}

test "an older count doesn't replace a newer one, but one of the same time does" with scenarios {
  with_server(() => {
    store = open_store()
    first = send_count_at(store.scanner, "beans", 20, "2026-01-05T10:00:00+01:00")
    expect first.text_at("count.at") == "2026-01-05T09:00:00.000Z"
    expect first.json_at("pick") == `{"cases":0,"room_left":10,"is_flagged":false}`

    expect is_refused_as_stale(send_count_at(store.scanner, "beans", 40, "2026-01-05T08:59:59Z"))
    expect listed(store.boss, "/flags") == ""
    expect send_count_at(store.scanner, "beans", 2, "2026-01-05T09:00:00Z").json_at("pick")
      == `{"cases":2,"room_left":4,"is_flagged":false}`
  })
}

test "a fast clock doesn't block the counts that follow" with scenarios {
  with_server(() => {
    store = open_store()
    sent_at = now()
    fast = send_dated_count(store.scanner, "beans", 5, sent_at + day * 365)
    expect time.parse(fast.text_at("count.at")) is some(at) and sent_at <= at <= now()

    wait(1m)
    expect send_dated_count(store.scanner, "beans", 18, now() - 10s).json_at("pick")
      == `{"cases":1,"room_left":0,"is_flagged":false}`
  })
}

test "a new capacity, a refused report or another shelf's restock outdates nothing" with scenarios {
  with_server(() => {
    store = open_store()
    _ = send_dated_count(store.scanner, "beans", 5, now() - 1h)
    expect save_product(store.boss, "beans", 40, 12).status() == 200
    expect put_out(store.boss, "beans", 3).status() == 409
    _ = save_product(store.boss, "peas", 30, 12)
    _ = send_count(store.scanner, "peas", 0)
    expect put_out(store.boss, "peas", 1).status() == 200
    expect send_dated_count(store.scanner, "beans", 3, now() - 30m).json_at("pick")
      == `{"cases":3,"room_left":1,"is_flagged":false}`
  })
}

test "a retry of a dated count gets its first answer, even after a restock" with scenarios {
  with_server(() => {
    store = open_store()
    (scanner, at) = (keyed(store.scanner, "count-1"), now() - 1h)
    first = send_dated_count(scanner, "beans", 5, at)
    _ = put_out(store.boss, "beans", 2)
    retried = send_dated_count(scanner, "beans", 5, at)
    expect retried.status() == 200 and retried.body == first.body
    expect store.boss.get("/products/beans").int_at("count.on_shelf") == 29
  })
}

test "a scanner's new key forgets its retries" with scenarios {
  on_shift(shift => {
    scanner = keyed(shift.scanner, "count")
    _ = send_count(scanner, "soup", 3)
    _ = put_out(shift.ann, "soup", 3)
    expect send_count(scanner, "soup", 3).status() == 200 and shift.levels() == [5, 21, 0]

    rekeyed = keyed(scanner_with(add_scanner(shift.boss, "new")), "count")
    expect level_and_pick(send_count(rekeyed, "soup", 3)) == (3, 3)
    expect shift.levels() == [5, 3, 0]
  })
}

test "a count's time has to be a real one, with a zone" with scenarios {
  with_server(() => {
    store = open_store()
    for at in ["yesterday", "2026-01-05T09:00:00", "2026-01-05", "2026-02-30T09:00:00Z", ""] {
      expect send_count_at(store.scanner, "beans", 5, at).status() == 400
    }

    expect store.scanner.post("/products/beans/counts", `{"units":5,"at":17}`).status() == 400
    expect store.boss.get("/products/beans").json_at("count") == "null"
    expect send_dated_count(store.scanner, "peas", 5, now() - 1h).status() == 404
    expect store.scanner.post("/products/beans/counts", `{"units":5,"at":null}`).status() == 200
  })
}

test "a count of any age keeps its time through a restart" with scenarios {
  at = each("0000-01-01T00:00:00.000Z", "1969-12-31T23:59:59.999Z", "2026-01-05T09:00:00.000001Z")
  with_server(() => {
    store = open_store()
    expect send_count_at(store.scanner, "beans", 5, at).status() == 200
    restart()
    expect store.boss.get("/products/beans").text_at("count.at") == at
  })
}

test "setting the server's clock back doesn't let in a count from before a restock" with scenarios {
  with_server(() => {
    store = open_store()
    _ = send_count(store.scanner, "beans", 5)
    late_at = now() + 10m
    move_clock(20m)
    expect put_out(store.boss, "beans", 1).status() == 200

    move_clock(-1h)
    expect send_count(store.scanner, "beans", 17).status() == 200
    expect put_out(store.boss, "beans", 1).status() == 200
    expect is_refused_as_stale(send_dated_count(store.scanner, "beans", 5, late_at))
    move_clock(2h)
    expect is_refused_as_stale(send_dated_count(store.scanner, "beans", 5, late_at))
  })
}

test "a count under a fast server clock blocks dated ones, until one comes with no time"
    with scenarios {
  on_shift(shift => {
    move_clock(5h)
    _ = send_count(shift.scanner, "soup", 3)
    move_clock(-5h)
    expect is_conflict(send_dated_count(shift.scanner, "soup", 4, now()), "stale_count")
    expect send_count(shift.scanner, "soup", 4).status() == 200
    wait(1m)
    expect send_dated_count(shift.scanner, "soup", 5, now() - 10s).status() == 200
  })
}

test "a product that's removed and added again starts afresh" with scenarios {
  with_server(() => {
    store = open_store()
    _ = send_count(store.scanner, "beans", 5)
    expect put_out(store.boss, "beans", 2).status() == 200
    expect store.boss.delete("/products/beans").status() == 204
    expect save_product(store.boss, "beans", 30, 12).status() == 201
    expect send_dated_count(store.scanner, "beans", 6, now() - 1h).status() == 200
  })
}

type Sold = Int where 0 <= it <= 12
type Delay = Int where 1 <= it <= 3
type Upset = nothing | power_cut | product_saved | mistake_undone

// Customers buy some beans, and a scanner that's out of range counts what's left, and sends that
// `delay` rounds later. Another may count the shelf too, and then the backroom puts out the pick.
// If it's overstated, they report a case too many, and take that one back.
data Round { sold: Sold, delay: Delay, is_recounted: Bool, is_overstated: Bool, upset: Upset }
data HeldCount { units: Int, at: Moment, due: Int }

fn cases_wanted(store: Store) -> Int { store.boss.get("/products/beans").int_at("pick.cases") }

// Reports one case more than went out, and sends an undo. The facing is widened for a moment, so
// that the report is taken.
fn overstate(store: Store, cases: Int, undone: Int?) {
  _ = save_product(store.boss, "beans", 42, 12)
  expect put_out(store.boss, "beans", cases + 1).status() == 200
  expect undo(store.boss, "beans", undone).status() == 200
  _ = save_product(store.boss, "beans", 30, 12)
}

// This follows the tins on the real shelf, and doesn't know which counts should be refused.
test "however late counts arrive, a pick fits the real shelf" (rounds: [Round; 6]) with scenarios {
  with_server(() => {
    store = open_store()
    var tins = 18, held = List<HeldCount>()
    _ = send_count(store.scanner, "beans", tins)
    for index, round in rounds {
      move_clock(1m)
      for count in held.filter(count => count.due == index) {
        reply = send_dated_count(store.scanner, "beans", count.units, count.at)
        expect reply.status() == 200 or is_refused_as_stale(reply)
        expect tins + cases_wanted(store) * 12 <= 30
      }

      tins -= min(tins, round.sold)
      held.push(HeldCount { units: tins, at: now(), due: index + round.delay })
      if round.is_recounted {
        expect send_dated_count(store.scanner, "beans", tins, now()).status() == 200
        expect cases_wanted(store) == (30 - tins) / 12
      }

      move_clock(1m)
      cases = cases_wanted(store)
      if round.is_overstated {
        overstate(store, cases, undone: 1)
      } else if cases > 0 {
        expect put_out(store.boss, "beans", cases).status() == 200
      }

      tins += cases * 12
      expect tins + cases_wanted(store) * 12 <= 30

      match round.upset {
        :nothing => {}
        :power_cut => restart()
        :product_saved => expect save_product(store.boss, "beans", 30, 12).status() == 200
        :mistake_undone => overstate(store, 0, undone: none)
      }
    }
  })
}
