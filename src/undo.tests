// Tests of taking back a restock that was reported by mistake.
import tasks
import server/scenarios { Reply, day, move_clock }
import ./scenes {
  finish_trip, first_picks, hears_of_change, hire, id_of, is_conflict, keyed, level_and_pick,
  lines_in, listed, now, on_shift, path_of, put_out, restart, save_product, send_count,
  send_dated_count, signed_in, start_trip, undo,
}

fn has_nothing_to_undo(reply: Reply) -> Bool { is_conflict(reply, "nothing_to_undo") }

// ## Who may undo what

test "a restock is taken back once, by whoever reported it, across restarts" with scenarios {
  on_shift(shift => {
    (ann, bob) = (shift.ann, shift.bob)
    _ = put_out(ann, "beans", 2)
    expect undo(bob, "beans").status() == 403 and shift.levels() == [29, 3, 0]

    restart()
    screen = bob.stream("/updates")
    expect hears_of_change(screen)
    undone = undo(ann, "beans")
    expect level_and_pick(undone) == (5, 2) and undone.int_at("count.units") == 5
    expect hears_of_change(screen) and listed(bob, "/picks") == first_picks

    restart()
    expect bob.get("/products/beans").body == undone.body
    expect has_nothing_to_undo(undo(ann, "beans"))
  })
}

test "a manager takes back anyone's restock, but only the latest" with scenarios {
  on_shift(shift => {
    _ = put_out(shift.ann, "soup", 1)
    _ = put_out(shift.bob, "soup", 2)
    expect undo(shift.ann, "soup").status() == 403
    expect level_and_pick(undo(shift.boss, "soup")) == (9, 2)
    for client in [shift.ann, shift.bob, shift.boss] {
      expect has_nothing_to_undo(undo(client, "soup"))
    }
  })
}

test "a restock outlasts its recorder's session, but isn't theirs once they've left"
    with scenarios {
  on_shift(shift => {
    for sku in ["beans", "soup"] { _ = put_out(shift.ann, sku, 1) }
    move_clock(day * 400)
    (boss, ann) = (signed_in("boss"), signed_in("ann"))
    expect level_and_pick(undo(ann, "beans")) == (5, 2)

    expect boss.delete("/staff/{id_of("ann")}").status() == 204
    expect undo(ann, "soup").status() == 401 and undo(hire(boss, "ann"), "soup").status() == 403
    expect level_and_pick(undo(boss, "soup")) == (3, 3)
  })
}

test "an undo needs a known product, a restock and a member of staff" with scenarios {
  on_shift(shift => {
    expect has_nothing_to_undo(undo(shift.bob, "rice"))
    expect undo(shift.bob, "milk").status() == 404
    expect undo(shift.scanner, "rice").status() == 401

    _ = save_product(shift.boss, "milk", 10, 2)
    expect has_nothing_to_undo(undo(shift.boss, "milk"))  // It has never been counted.
  })
}

test "a restock can't be taken back once the shelf has been counted again" with scenarios {
  units = each(0, 5, 29, 31)
  on_shift(shift => {
    _ = put_out(shift.ann, "beans", 2)
    counted = send_count(shift.scanner, "beans", units)
    for client in [shift.ann, shift.bob, shift.boss] {
      expect has_nothing_to_undo(undo(client, "beans"))
    }

    expect shift.ann.get("/products/beans").body == counted.body
  })
}

test "a restock can't be taken back in part once the shelf has been counted again" with scenarios {
  on_shift(shift => {
    _ = put_out(shift.ann, "soup", 3)
    _ = send_count(shift.scanner, "soup", 20)
    for cases in [none, some(1)] { expect has_nothing_to_undo(undo(shift.ann, "soup", cases)) }
    expect shift.levels() == [5, 20, 0]
  })
}

test "a refused undo changes nothing, and screens don't hear of it" with scenarios {
  on_shift(shift => {
    _ = put_out(shift.ann, "beans", 2)
    (shelves, screen) = (shift.bob.get("/products").body, shift.bob.stream("/updates"))
    expect hears_of_change(screen)
    expect ["beans", "soup", "milk"].map(sku => undo(shift.bob, sku).status()) == [403, 409, 404]
    expect undo(shift.scanner, "beans").status() == 401
    expect screen.read_for(2s).is_empty() and shift.bob.get("/products").body == shelves
    expect level_and_pick(undo(shift.ann, "beans")) == (5, 2)
  })
}

test "an undo whose body makes no sense takes nothing back" with scenarios {
  on_shift(shift => {
    _ = put_out(shift.ann, "soup", 3)
    for body in [
      `{"cases":0}`,
      `{"cases":-1}`,
      `{"case":1}`,
      `{"cases":1,"why":"x"}`,
      `{"cases":1.5}`,
      `{"cases":"1"}`,
      `{"cases":1,"cases":null}`,
      `{"cases":1`,
      `1`,
      `[]`,
      `null`,
      ` `,
    ] {
      expect shift.ann.post("/products/soup/undo", body).status() == 400
    }

    expect shift.ann.post("/products/soup/undo", "cases=1", :form).status() == 400
    expect shift.ann.post("/products/soup/undo", "one", :text).status() == 400
    expect shift.levels() == [5, 21, 0]
  })
}

// ## How much comes off

test "an undo takes off the units that were added, whatever the pack size is now" with scenarios {
  on_shift(shift => {
    _ = put_out(shift.ann, "beans", 1)
    expect save_product(shift.boss, "beans", 30, 6, "A01").status() == 200
    expect level_and_pick(undo(shift.ann, "beans")) == (5, 4)
  })
}

test "an undo of some cases takes back just those, at the pack size they were recorded at"
    with scenarios {
  on_shift(shift => {
    ann = shift.ann
    _ = put_out(ann, "soup", 3)
    _ = save_product(shift.boss, "soup", 24, 4, "A02")
    for cases in [4, Int.max_value()] {
      expect is_conflict(undo(ann, "soup", cases), "too_many_cases")
    }

    expect undo(shift.bob, "soup", 1).status() == 403 and undo(shift.bob, "soup", 4).status() == 403
    expect shift.levels() == [5, 21, 0]

    restart()
    expect level_and_pick(undo(ann, "soup", 1)) == (15, 2)
    restart()
    expect has_nothing_to_undo(undo(ann, "soup")) and has_nothing_to_undo(undo(ann, "soup", 1))
    expect is_conflict(send_dated_count(shift.scanner, "soup", 3, now() - 30m), "stale_count")
  })
}

test "an undo that names all of the cases, or no number, is a whole undo" with scenarios {
  body = each(`{"cases":2}`, "", `{}`, `{"cases":null}`)
  on_shift(shift => {
    _ = put_out(shift.ann, "beans", 2)
    expect level_and_pick(shift.ann.post("/products/beans/undo", body)) == (5, 2)
    expect level_and_pick(send_dated_count(shift.scanner, "beans", 6, now() - 30m)) == (6, 2)
    _ = put_out(shift.ann, "beans", 2)
    expect level_and_pick(shift.ann.post("/products/beans/undo", body)) == (6, 2)
  })
}

test "the largest restock can be taken back" with scenarios {
  on_shift(shift => {
    most = Int.max_value()
    _ = save_product(shift.boss, "rice", most, 1)
    expect level_and_pick(put_out(shift.ann, "rice", most)) == (most, 0)
    restart()
    expect level_and_pick(undo(shift.ann, "rice")) == (0, most)
    _ = put_out(shift.ann, "rice", most)
    expect level_and_pick(undo(shift.ann, "rice", most - 1)) == (1, most - 1)
  })
}

test "an undo clears a flag only if what's left fits" with scenarios {
  (capacity, flags) = each((5, ""), (4, "beans:0"))
  on_shift(shift => {
    _ = put_out(shift.ann, "beans", 2)
    _ = save_product(shift.boss, "beans", capacity, 12)
    expect level_and_pick(undo(shift.ann, "beans")) == (5, 0)
    expect listed(shift.ann, "/flags") == flags
  })
}

test "an undo of some cases clears a flag if the rest fit" with scenarios {
  on_shift(shift => {
    _ = put_out(shift.ann, "soup", 3)
    _ = save_product(shift.boss, "soup", 15, 6, "A02")
    expect listed(shift.ann, "/flags") == "soup:0"
    expect level_and_pick(undo(shift.ann, "soup", 1)) == (15, 0)
    expect listed(shift.ann, "/flags") == ""
  })
}

// ## Late counts

test "a report that's been taken back makes no count out of date" with scenarios {
  on_shift(shift => {
    _ = put_out(shift.ann, "beans", 2)
    _ = undo(shift.ann, "beans")
    expect is_conflict(send_dated_count(shift.scanner, "beans", 6, now() - 2h), "stale_count")
    expect level_and_pick(send_dated_count(shift.scanner, "beans", 6, now() - 30m)) == (6, 2)
  })
}

test "the restock before an undone one still makes a late count out of date" with scenarios {
  clock_change = each(10m, -30m)
  on_shift(shift => {
    _ = put_out(shift.ann, "soup", 1)
    (before_first, after_first) = (now() - 1m, now() + 1m)
    move_clock(clock_change)
    for _ in 0..2 {
      _ = put_out(shift.ann, "soup", 2)
      expect level_and_pick(undo(shift.ann, "soup")) == (9, 2)
    }

    restart()
    move_clock(1h)
    expect is_conflict(send_dated_count(shift.scanner, "soup", 3, before_first), "stale_count")
    expect level_and_pick(send_dated_count(shift.scanner, "soup", 8, after_first)) == (8, 2)
  })
}

test "a count that a mistaken report kept out can be sent again" with scenarios {
  on_shift(shift => {
    (scanner, at) = (keyed(shift.scanner, "count"), now() - 30m)
    _ = put_out(shift.ann, "beans", 2)
    expect is_conflict(send_dated_count(scanner, "beans", 6, at), "stale_count")
    expect level_and_pick(undo(shift.ann, "beans")) == (5, 2)
    expect level_and_pick(send_dated_count(scanner, "beans", 6, at)) == (6, 2)
  })
}

// ## Trips

test "one line of a finished trip is taken back, and the trip stays ended" with scenarios {
  on_shift(shift => {
    ann = shift.ann
    _ = finish_trip(ann, start_trip(ann, 7), ["rice"])
    expect undo(shift.bob, "soup").status() == 403
    soup = undo(ann, "soup")
    expect level_and_pick(soup) == (3, 3) and soup.json_at("trip_id") == "null"
    expect shift.levels() == [29, 3, 0] and ann.get("/trips").body == `{"trips":[]}`

    expect has_nothing_to_undo(undo(ann, "rice"))
    expect ann.get("/products/rice").json_at("no_stock") == "true"
  })
}

test "a shelf stays on someone else's trip through an undo" with scenarios {
  on_shift(shift => {
    _ = put_out(shift.ann, "soup", 1)
    trip = start_trip(shift.bob, 7, "A")
    expect lines_in(trip) == "beans:2/2 soup:2/2"
    soup = undo(shift.ann, "soup")
    expect level_and_pick(soup) == (3, 3) and soup.text_at("trip_id") == trip.text_at("id")
    expect shift.bob.get(path_of(trip)).body == trip.body

    expect finish_trip(shift.bob, trip).status() == 200
    expect shift.levels() == [29, 15, 0] and listed(shift.bob, "/picks") == "soup:1 rice:2"
  })
}

test "a partly right report is put right while someone else has the shelf" with scenarios {
  on_shift(shift => {
    _ = put_out(shift.ann, "soup", 2)
    trip = start_trip(shift.bob, 7)
    expect lines_in(trip) == "beans:2/2 soup:1/1 rice:2/2"
    soup = undo(shift.ann, "soup", 1)
    expect level_and_pick(soup) == (9, 2) and soup.text_at("trip_id") == trip.text_at("id")
    expect shift.bob.get(path_of(trip)).body == trip.body
    expect is_conflict(put_out(shift.ann, "soup", 1), "on_trip")

    expect finish_trip(shift.bob, trip).status() == 200
    expect level_and_pick(shift.bob.get("/products/soup")) == (15, 1)
  })
}

test "an undo doesn't bring back a trip's line, or a no_stock mark" with scenarios {
  on_shift(shift => {
    ann = shift.ann
    _ = finish_trip(ann, start_trip(ann, 7, "B"), ["rice"])
    trip = start_trip(ann, 7)
    for sku in ["beans", "rice"] {
      _ = put_out(ann, sku, 2)
      undone = undo(ann, sku)
      expect undone.json_at("trip_id") == "null" and undone.json_at("no_stock") == "false"
    }

    expect lines_in(ann.get(path_of(trip))) == "soup:3/3"
    expect lines_in(start_trip(shift.bob, 7)) == "beans:2/2 rice:2/2"
  })
}

test "a line that's finished as no_stock leaves nothing to undo" with scenarios {
  on_shift(shift => {
    ann = shift.ann
    _ = put_out(ann, "soup", 1)
    _ = finish_trip(ann, start_trip(ann, 7), ["soup"])
    restart()
    for client in [ann, shift.bob, shift.boss] { expect has_nothing_to_undo(undo(client, "soup")) }

    soup = ann.get("/products/soup")
    expect level_and_pick(soup) == (9, 2) and soup.json_at("no_stock") == "true"
    expect is_conflict(send_dated_count(shift.scanner, "soup", 3, now() - 30m), "stale_count")
    expect level_and_pick(undo(ann, "beans")) == (5, 2)

    // A new restock can be taken back, and the first one's time is still kept.
    _ = put_out(ann, "soup", 1)
    expect level_and_pick(undo(ann, "soup")) == (9, 2)
    expect is_conflict(send_dated_count(shift.scanner, "soup", 3, now() - 30m), "stale_count")
  })
}

test "a line that has fallen to 0 cases leaves nothing to undo, unless it's canceled"
    with scenarios {
  is_finished = each(true, false)
  on_shift(shift => {
    ann = shift.ann
    _ = put_out(ann, "soup", 1)
    trip = start_trip(ann, 7)
    _ = save_product(shift.boss, "soup", 12, 6, "A02")
    if is_finished {
      expect lines_in(finish_trip(ann, trip)) == "beans:2/2 soup:0/2 rice:2/2"
      expect has_nothing_to_undo(undo(ann, "soup")) and shift.levels() == [29, 9, 20]
    } else {
      expect ann.delete(path_of(trip)).status() == 204
      expect level_and_pick(undo(ann, "soup")) == (3, 1)
    }
  })
}

test "anyone's line with no cases ends the chance to undo an earlier restock" with scenarios {
  on_shift(shift => {
    for sku in ["beans", "soup"] { _ = put_out(shift.ann, sku, 1) }
    trip = start_trip(shift.bob, 7, "A")
    _ = save_product(shift.boss, "beans", 20, 12, "A01")
    expect lines_in(finish_trip(shift.bob, trip, ["soup"])) == "beans:0/1 soup:0/2"

    for sku in ["beans", "soup"] { expect has_nothing_to_undo(undo(shift.ann, sku)) }
    expect shift.levels() == [17, 9, 0]
  })
}

// ## Retries

test "a retry of an undo gets its first answer, and leaves a newer restock alone" with scenarios {
  on_shift(shift => {
    ann = shift.ann
    _ = put_out(ann, "beans", 2)
    first = undo(keyed(ann, "undo"), "beans")
    expect level_and_pick(first) == (5, 2)
    _ = put_out(ann, "beans", 1)
    retried = undo(keyed(ann, "undo"), "beans")
    expect retried.status() == 200 and retried.body == first.body and shift.levels() == [17, 3, 0]
    expect level_and_pick(undo(ann, "beans")) == (5, 2)
  })
}

test "a retry of an undo of some cases gets its first answer, and its key can't name others"
    with scenarios {
  on_shift(shift => {
    ann = keyed(shift.ann, "undo")
    _ = put_out(shift.ann, "soup", 3)
    first = undo(ann, "soup", 1)
    expect level_and_pick(first) == (15, 1)
    _ = put_out(shift.ann, "soup", 1)
    retried = undo(ann, "soup", 1)
    expect retried.status() == 200 and retried.body == first.body
    expect is_conflict(undo(ann, "soup", 2), "key_reused") and shift.levels() == [5, 21, 0]
  })
}

test "a refused undo isn't remembered, so its retry can take back a later restock" with scenarios {
  on_shift(shift => {
    boss = keyed(shift.boss, "undo")
    expect has_nothing_to_undo(undo(boss, "soup"))
    expect put_out(shift.bob, "soup", 3).status() == 200
    expect level_and_pick(undo(boss, "soup")) == (3, 3)
  })
}

test "a retry of a report that's been taken back isn't recorded again" with scenarios {
  on_shift(shift => {
    first = put_out(keyed(shift.ann, "report"), "beans", 2)
    _ = undo(shift.ann, "beans")
    expect put_out(keyed(shift.ann, "report"), "beans", 2).body == first.body
    expect shift.levels() == [5, 3, 0]
  })
}

// ## Crashes and races

test "whatever fails, an acknowledged undo is kept, and a retry isn't done twice" with scenarios {
  on_shift(shift => {
    for _ in 0..2 { _ = put_out(shift.ann, "soup", 1) }
    ann = keyed(shift.ann, "undo")
    undone = simulate(() => undo(ann, "soup"))
    restart()

    if undone.end is :status(200) { expect shift.levels() == [5, 9, 0] }
    expect level_and_pick(undo(ann, "soup")) == (9, 2) and shift.levels() == [5, 9, 0]
  })
}

test "of two undos that race, just one takes a restock back" with scenarios {
  on_shift(shift => {
    for _ in 0..2 { _ = put_out(shift.ann, "soup", 1) }
    people = [shift.ann, shift.boss]
    replies = simulate(only: [], () => tasks.map_index(2, i => undo(people[i], "soup")))
    expect replies.count(reply => reply.status() == 200) == 1
    expect replies.count(reply => has_nothing_to_undo(reply)) == 1
    expect shift.levels() == [5, 9, 0]
  })
}

test "whatever fails, undos of one case that race take back just one" with scenarios {
  on_shift(shift => {
    _ = put_out(shift.ann, "soup", 3)
    people = [shift.ann, shift.boss]
    replies = simulate(() => tasks.map_index(2, i => undo(people[i], "soup", 1)))
    restart()

    acknowledged = replies.count(reply => reply.end is :status(200))
    expect acknowledged <= 1
    if acknowledged == 1 { expect shift.levels() == [5, 15, 0] }
    _ = undo(shift.ann, "soup", 1)
    expect shift.levels() == [5, 15, 0]
  })
}

test "an undo that races someone else's report never takes theirs back" with scenarios {
  on_shift(shift => {
    _ = put_out(shift.ann, "soup", 1)
    (undone, reported) = simulate(
      only: [],
      () => tasks.all(() => undo(shift.ann, "soup"), () => put_out(shift.bob, "soup", 2)),
    )

    expect reported.status() == 200
    expect (undone.status(), shift.levels()[1]) is (200, 15) | (403, 21)
  })
}

test "an undo that races a count never takes from what was counted" with scenarios {
  on_shift(shift => {
    _ = put_out(shift.ann, "beans", 2)
    (undone, _) = simulate(
      only: [],
      () => tasks.all(() => undo(shift.ann, "beans"), () => send_count(shift.scanner, "beans", 28)),
    )

    expect undone.status() == 200 or has_nothing_to_undo(undone)
    expect shift.levels() == [28, 3, 0]
  })
}
