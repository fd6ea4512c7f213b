// Tests of taking back a restock that was reported by mistake.
import server/scenarios { Reply, power_loss, start }
import ./scenes {
  finish_trip, first_picks, hears_of_change, is_conflict, keyed, lines_in, listed, now, on_shift,
  path_of, put_out, save_product, send_count, send_dated_count, start_trip, undo,
}

// The `on_shelf` and the pick's cases in a reply, which has to be a 200.
fn level_and_pick(reply: Reply) -> (Int, Int) {
  expect reply.status() == 200
  (reply.int_at("count.on_shelf"), reply.int_at("pick.cases"))
}

fn has_nothing_to_undo(reply: Reply) -> Bool { is_conflict(reply, "nothing_to_undo") }

fn restart() {
  power_loss()
  start([])
}

test "a restock is taken back once, by whoever reported it, across restarts" with scenarios {
  on_shift(shift => {
    (ann, bob) = (shift.ann, shift.bob)
    _ = put_out(ann, "beans", 2)
    expect undo(bob, "beans").status() == 403 and shift.levels() == [29, 3, 0]

    restart()
    screen = bob.stream("/updates")
    expect hears_of_change(screen)
    undone = undo(ann, "beans")
    expect level_and_pick(undone) == (5, 2) and undone.int_at("count.units") == 5
    expect hears_of_change(screen) and listed(bob, "/picks") == first_picks

    restart()
    expect bob.get("/products/beans").body == undone.body
    expect has_nothing_to_undo(undo(ann, "beans"))
  })
}

test "a manager takes back anyone's restock, but only the latest" with scenarios {
  on_shift(shift => {
    _ = put_out(shift.ann, "soup", 1)
    _ = put_out(shift.bob, "soup", 2)
    expect undo(shift.ann, "soup").status() == 403
    expect level_and_pick(undo(shift.boss, "soup")) == (9, 2)
    for client in [shift.ann, shift.bob, shift.boss] {
      expect has_nothing_to_undo(undo(client, "soup"))
    }
  })
}

test "one line of a finished trip is taken back, and the trip stays ended" with scenarios {
  on_shift(shift => {
    ann = shift.ann
    _ = finish_trip(ann, start_trip(ann, 7), ["rice"])
    expect undo(shift.bob, "soup").status() == 403
    soup = undo(ann, "soup")
    expect level_and_pick(soup) == (3, 3) and soup.json_at("trip_id") == "null"
    expect shift.levels() == [29, 3, 0] and ann.get("/trips").body == `{"trips":[]}`

    expect has_nothing_to_undo(undo(ann, "rice"))
    expect ann.get("/products/rice").json_at("no_stock") == "true"
  })
}

test "an undo takes off the units that were added, whatever the pack size is now" with scenarios {
  on_shift(shift => {
    _ = put_out(shift.ann, "beans", 1)
    expect save_product(shift.boss, "beans", 30, 6, "A01").status() == 200
    expect level_and_pick(undo(shift.ann, "beans")) == (5, 4)
  })
}

test "a shelf stays on someone else's trip through an undo" with scenarios {
  on_shift(shift => {
    _ = put_out(shift.ann, "soup", 1)
    trip = start_trip(shift.bob, 7, "A")
    expect lines_in(trip) == "beans:2/2 soup:2/2"
    soup = undo(shift.ann, "soup")
    expect level_and_pick(soup) == (3, 3) and soup.text_at("trip_id") == trip.text_at("id")
    expect shift.bob.get(path_of(trip)).body == trip.body

    expect finish_trip(shift.bob, trip).status() == 200
    expect shift.levels() == [29, 15, 0] and listed(shift.bob, "/picks") == "soup:1 rice:2"
  })
}

test "a report that's been taken back makes no count out of date" with scenarios {
  on_shift(shift => {
    _ = put_out(shift.ann, "beans", 2)
    _ = undo(shift.ann, "beans")
    expect is_conflict(send_dated_count(shift.scanner, "beans", 6, now() - 2h), "stale_count")
    expect level_and_pick(send_dated_count(shift.scanner, "beans", 6, now() - 30m)) == (6, 2)
  })
}

test "a retry of an undo gets its first answer, and leaves a newer restock alone" with scenarios {
  on_shift(shift => {
    ann = shift.ann
    _ = put_out(ann, "beans", 2)
    first = undo(keyed(ann, "undo"), "beans")
    expect level_and_pick(first) == (5, 2)
    _ = put_out(ann, "beans", 1)
    retried = undo(keyed(ann, "undo"), "beans")
    expect retried.status() == 200 and retried.body == first.body and shift.levels() == [17, 3, 0]
    expect level_and_pick(undo(ann, "beans")) == (5, 2)
  })
}

test "an undo needs a known product, a restock and a member of staff" with scenarios {
  on_shift(shift => {
    expect has_nothing_to_undo(undo(shift.bob, "rice"))
    expect undo(shift.bob, "milk").status() == 404
    expect undo(shift.scanner, "rice").status() == 401

    _ = save_product(shift.boss, "milk", 10, 2)
    expect has_nothing_to_undo(undo(shift.boss, "milk"))  // It has never been counted.
  })
}

test "a restock can't be taken back once the shelf has been counted again" with scenarios {
  units = each(0, 5, 29, 31)
  on_shift(shift => {
    _ = put_out(shift.ann, "beans", 2)
    counted = send_count(shift.scanner, "beans", units)
    for client in [shift.ann, shift.bob, shift.boss] {
      expect has_nothing_to_undo(undo(client, "beans"))
    }

    expect shift.ann.get("/products/beans").body == counted.body
  })
}
