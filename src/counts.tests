import server/scenarios { Reply, move_clock, power_loss, start }
import ./scenes {
  Store, add_scanner, listed, now, open_store, put_out, save_product, scanner_with, send_count,
  send_dated_count, with_server,
}

test "a count is answered with its pick, and replaces the one before" with scenarios {
  with_server(() => {
    scanner = open_store().scanner
    for (units, pick) in [
      (5, `{"cases":2,"room_left":1,"is_flagged":false}`),
      (5, `{"cases":2,"room_left":1,"is_flagged":false}`),
      (19, `{"cases":0,"room_left":11,"is_flagged":false}`),
      (31, `{"cases":0,"room_left":0,"is_flagged":true}`),
      (5_000_112_637_922, `{"cases":0,"room_left":0,"is_flagged":true}`),  // a barcode, by mistake
      (18, `{"cases":1,"room_left":0,"is_flagged":false}`),
    ] {
      expect send_count(scanner, "beans", units).json_at("pick") == pick
    }
  })
}

test "a count has to be a whole number of a known product" with scenarios {
  with_server(() => {
    scanner = open_store().scanner
    expect send_count(scanner, "peas", 5).status() == 404
    for body in [`{"units":-1}`, `{"units":1.5}`, `{"units":null}`, `{}`] {
      expect scanner.post("/products/beans/counts", body).status() == 400
    }
  })
}

test "changing a product works its pick out again from the last count" with scenarios {
  with_server(() => {
    store = open_store()
    expect save_product(store.boss, "beans", 30, 12).json_at("pick") == "null"
    _ = send_count(store.scanner, "beans", 5)
    expect save_product(store.boss, "beans", 20, 12).int_at("pick.cases") == 1
    expect save_product(store.boss, "beans", 20, 5).int_at("pick.cases") == 3
    expect save_product(store.boss, "beans", 4, 5).json_at("pick.is_flagged") == "true"
  })
}

test "only a scanner counts, and only until it's revoked" with scenarios {
  with_server(() => {
    store = open_store()
    added = add_scanner(store.boss, "spare")
    spare = scanner_with(added)
    expect send_count(spare, "beans", 5).text_at("count.scanner_id") == added.text_at("id")
    expect send_count(store.boss, "beans", 5).status() == 401
    expect save_product(spare, "beans", 99, 1).status() == 401

    expect store.boss.delete("/scanners/{added.text_at("id")}").status() == 204
    expect send_count(spare, "beans", 5).status() == 401
    expect send_count(store.scanner, "beans", 5).status() == 200
  })
}

fn is_refused_as_stale(reply: Reply) -> Bool {
  reply.status() == 409
    and reply.text_at("error") == "stale_count"
    and reply.text_at("message").contains("count the shelf again")
}

test "a count from before a restock doesn't ask for those cases again" with scenarios {
  with_server(() => {
    store = open_store()
    late_at = now() - 30m
    expect send_dated_count(store.scanner, "beans", 5, now() - 1h).status() == 200
    expect put_out(store.boss, "beans", 2).status() == 200
    screen = store.boss.stream("/updates")
    expect screen.next(2s).header("event") == "changed"

    expect is_refused_as_stale(send_dated_count(store.scanner, "beans", 6, late_at))
    expect screen.read_for(2s).is_empty()
    shelf = store.boss.get("/products/beans")
    expect shelf.int_at("count.units") == 5 and shelf.int_at("count.on_shelf") == 29
    expect listed(store.boss, "/picks") == ""

    power_loss()
    start([])
    expect is_refused_as_stale(send_dated_count(store.scanner, "beans", 6, late_at))

    recounted = send_count(store.scanner, "beans", 17)
    expect recounted.int_at("count.on_shelf") == 17
    expect recounted.json_at("pick") == `{"cases":1,"room_left":1,"is_flagged":false}`
  })
}

type Sold = Int where 0 <= it <= 12
type Delay = Int where 1 <= it <= 3
type Upset = nothing | power_cut | product_saved

// Customers buy some beans, and a scanner that's out of range counts what's left, and sends that
// `delay` rounds later. Another may count the shelf too, and then the backroom puts out the pick.
data Round { sold: Sold, delay: Delay, is_recounted: Bool, upset: Upset }
data HeldCount { units: Int, at: Moment, due: Int }

fn cases_wanted(store: Store) -> Int { store.boss.get("/products/beans").int_at("pick.cases") }

// This follows the tins on the real shelf, and doesn't know which counts should be refused.
test "however late counts arrive, a pick fits the real shelf" (rounds: [Round; 6]) with scenarios {
  with_server(() => {
    store = open_store()
    var tins = 18, held = List<HeldCount>()
    _ = send_count(store.scanner, "beans", tins)
    for index, round in rounds {
      move_clock(1m)
      for count in held.filter(count => count.due == index) {
        reply = send_dated_count(store.scanner, "beans", count.units, count.at)
        expect reply.status() == 200 or is_refused_as_stale(reply)
        expect tins + cases_wanted(store) * 12 <= 30
      }

      tins -= min(tins, round.sold)
      held.push(HeldCount { units: tins, at: now(), due: index + round.delay })
      if round.is_recounted {
        expect send_dated_count(store.scanner, "beans", tins, now()).status() == 200
        expect cases_wanted(store) == (30 - tins) / 12
      }

      move_clock(1m)
      cases = cases_wanted(store)
      if cases > 0 { expect put_out(store.boss, "beans", cases).status() == 200 }
      tins += cases * 12

      match round.upset {
        :nothing => {}
        :power_cut => {
          power_loss()
          start([])
        }
        :product_saved => expect save_product(store.boss, "beans", 30, 12).status() == 200
      }
    }
  })
}
