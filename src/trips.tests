import tasks
import server/scenarios { day, move_clock, wait }
import ./scenes {
  Shift, finish_trip, first_picks, hears_of_change, id_of, is_conflict, keyed, level_and_pick,
  lines_in, listed, now, on_shift, path_of, put_out, restart, save_product, send_count,
  send_dated_count, signed_in, start_trip,
}

test "a trip takes empty shelves first, and nobody else can fetch its picks" with scenarios {
  on_shift(shift => {
    (ann, bob) = (shift.ann, shift.bob)
    expect ann.get("/products/soup").json_at("trip_id") == "null"
    trip = start_trip(ann, 5)
    expect trip.status() == 201 and lines_in(trip) == "beans:2/2 soup:1/1 rice:2/2"
    expect trip.text_at("staff_id") == id_of("ann")
    expect trip.json_at("lines.1")
      == `{"sku":"soup","name":"Tinned soup","location":"A02","taken":1,"cases":1}`

    expect listed(bob, "/picks") == ""
    soup = bob.get("/products/soup")
    expect soup.text_at("trip_id") == trip.text_at("id") and soup.int_at("pick.cases") == 3
    expect is_conflict(start_trip(bob, 5), "nothing_to_pick")
    expect is_conflict(start_trip(ann, 5), "trip_open")

    restart()
    expect bob.get(path_of(trip)).body == trip.body and listed(bob, "/picks") == ""
    expect bob.get("/trips/unknown").status() == 404
  })
}

test "a trip can keep to an aisle, and trips are listed oldest first" with scenarios {
  on_shift(shift => {
    (ann, bob) = (shift.ann, shift.bob)
    anns = start_trip(ann, 3, "A")
    expect lines_in(anns) == "beans:2/2 soup:1/1"
    expect is_conflict(start_trip(bob, 10, "b"), "nothing_to_pick")
    bobs = start_trip(bob, 10)
    expect lines_in(bobs) == "rice:2/2"
    expect bob.get("/trips").body == `{"trips":[` + "{anns.body},{bobs.body}]\}"
  })
}

test "an aisle is any text that a location begins with" with scenarios {
  on_shift(shift => {
    for aisle in ["01", "A011", "A0 ", "A\u{0}", "A".repeat(60_000)] {
      expect is_conflict(start_trip(shift.ann, 200, aisle), "nothing_to_pick")
    }

    expect lines_in(start_trip(shift.ann, 200, "A02")) == "soup:3/3"
    expect lines_in(start_trip(shift.bob, 1, "")) == "rice:1/1"
    expect lines_in(shift.boss.post("/trips", `{"max_cases":200,"aisle":null}`)) == "beans:2/2"
  })
}

test "a line's cases follow the shelf's pick, up to what was taken" with scenarios {
  on_shift(shift => {
    path = path_of(start_trip(shift.ann, 7))
    _ = send_count(shift.scanner, "beans", 17)
    _ = send_count(shift.scanner, "soup", 25)
    expect save_product(shift.boss, "rice", 50, 10, "B01").status() == 200
    expect lines_in(shift.ann.get(path)) == "beans:1/2 soup:0/3 rice:2/2"
    expect listed(shift.ann, "/flags") == "soup:0" and listed(shift.ann, "/picks") == ""
  })
}

test "lines are in order of their present location, and then of SKU" with scenarios {
  on_shift(shift => {
    path = path_of(start_trip(shift.ann, 7))
    _ = save_product(shift.boss, "beans", 30, 12, "C01")
    _ = save_product(shift.boss, "soup", 24, 6, "B01")
    expect lines_in(shift.ann.get(path)) == "rice:2/2 soup:3/3 beans:2/2"
  })
}

test "a line stays on its trip through 0 cases, and through a move out of its aisle"
    with scenarios {
  on_shift(shift => {
    trip = start_trip(shift.ann, 7, "A")
    for (units, cases) in [(24, 0), (9, 2), (0, 3)] {
      _ = send_count(shift.scanner, "soup", units)
      expect lines_in(shift.ann.get(path_of(trip))) == "beans:2/2 soup:{cases}/3"
    }

    _ = save_product(shift.boss, "beans", 30, 12, "C01")
    expect lines_in(finish_trip(shift.ann, trip)) == "soup:3/3 beans:2/2"
    expect level_and_pick(shift.ann.get("/products/soup")) == (18, 1)
    expect shift.levels() == [29, 18, 0]
  })
}

test "two people who start together get different picks" with scenarios {
  on_shift(shift => {
    (anns, bobs) = simulate(
      only: [],
      () => tasks.all(() => start_trip(shift.ann, 4), () => start_trip(shift.bob, 4)),
    )
    expect [lines_in(anns), lines_in(bobs)].sorted() == ["beans:2/2 rice:2/2", "soup:3/3"]
  })
}

test "a trolley holds a whole number of cases, from 1 to 200" with scenarios {
  on_shift(shift => {
    for body in [`{"max_cases":0}`, `{"max_cases":201}`, `{"max_cases":1.5}`, `{}`] {
      expect shift.ann.post("/trips", body).status() == 400
    }

    expect listed(shift.ann, "/picks") == first_picks
  })
}

test "only a trip's holder reports its shelves, and each report ends a line" with scenarios {
  on_shift(shift => {
    (ann, bob) = (shift.ann, shift.bob)
    path = path_of(start_trip(ann, 7))
    for cases in [1, 3] {
      expect is_conflict(put_out(bob, "beans", cases), "on_trip")
      expect is_conflict(put_out(shift.boss, "beans", cases), "on_trip")
    }

    expect is_conflict(put_out(ann, "beans", 3), "no_room")
    beans = put_out(ann, "beans", 1)
    expect beans.status() == 200
    expect beans.int_at("count.on_shelf") == 17 and beans.json_at("trip_id") == "null"
    expect listed(bob, "/picks") == "beans:1" and lines_in(ann.get(path)) == "soup:3/3 rice:2/2"

    expect put_out(ann, "soup", 3).status() == 200 and put_out(ann, "rice", 2).status() == 200
    expect ann.get("/trips").body == `{"trips":[]}` and ann.get(path).status() == 404
    expect lines_in(start_trip(ann, 7)) == "beans:1/1"
  })
}

test "a report can't be for more than was taken, or for more than now fits" with scenarios {
  on_shift(shift => {
    expect lines_in(start_trip(shift.ann, 5)) == "beans:2/2 soup:1/1 rice:2/2"
    expect is_conflict(put_out(shift.ann, "soup", 2), "no_room")
    _ = send_count(shift.scanner, "beans", 17)
    expect is_conflict(put_out(shift.ann, "beans", 2), "no_room")
    expect listed(shift.ann, "/picks") == ""
  })
}

test "a product on a trip can't be removed or have its pack size changed" with scenarios {
  on_shift(shift => {
    trip = start_trip(shift.ann, 7, "A")
    expect is_conflict(save_product(shift.boss, "beans", 60, 6, "A01"), "on_trip")
    expect is_conflict(shift.boss.delete("/products/beans"), "on_trip")
    expect shift.boss.get("/products/beans").int_at("capacity") == 30
    expect shift.ann.get(path_of(trip)).body == trip.body

    expect save_product(shift.boss, "rice", 20, 5).status() == 200
    expect shift.boss.delete("/products/rice").status() == 204
  })
}

test "a trip's holder or a manager cancels it, and its picks come back" with scenarios {
  is_by_holder = each(true, false)
  on_shift(shift => {
    path = path_of(start_trip(shift.ann, 5))
    expect shift.bob.delete(path).status() == 403 and listed(shift.bob, "/picks") == ""

    canceler = if is_by_holder { shift.ann } else { shift.boss }
    expect canceler.delete(path).status() == 204
    expect listed(shift.bob, "/picks") == first_picks
    expect shift.ann.get(path).status() == 404
    expect canceler.delete(path).status() == 404 and shift.bob.delete(path).status() == 404

    expect send_dated_count(shift.scanner, "beans", 5, now() - 30m).status() == 200
    expect start_trip(shift.ann, 5).status() == 201
  })
}

test "removing someone from the staff cancels their trip, and nobody else's" with scenarios {
  on_shift(shift => {
    (anns, bobs) = (start_trip(shift.ann, 7, "A"), start_trip(shift.bob, 7))
    screen = shift.bob.stream("/updates")
    expect hears_of_change(screen)

    expect shift.boss.delete("/staff/{id_of("ann")}").status() == 204
    expect hears_of_change(screen)
    expect shift.bob.get(path_of(anns)).status() == 404
    expect listed(shift.bob, "/picks") == "beans:2 soup:3"
    expect shift.bob.get(path_of(bobs)).body == bobs.body
  })
}

test "a trip outlasts its holder's session, and never lapses" with scenarios {
  on_shift(shift => {
    trip = start_trip(shift.ann, 7)
    expect shift.ann.post("/logout", "").status() == 204
    move_clock(day * 400)
    ann = signed_in("ann")
    expect ann.get(path_of(trip)).body == trip.body
    expect put_out(ann, "beans", 2).status() == 200
  })
}

test "a finish records every line once, however often it's sent" with scenarios {
  on_shift(shift => {
    trip = start_trip(keyed(shift.ann, "start"), 5)
    expect start_trip(keyed(shift.ann, "start"), 5).body == trip.body
    restart()

    finished = finish_trip(keyed(shift.ann, "finish"), trip)
    expect finished.status() == 200 and finished.body == trip.body
    expect shift.levels() == [29, 9, 20] and listed(shift.bob, "/picks") == "soup:2"

    repeated = finish_trip(keyed(shift.ann, "finish"), trip)
    expect repeated.status() == 200 and repeated.body == finished.body
    expect finish_trip(shift.ann, trip).status() == 404
    expect start_trip(keyed(shift.ann, "start"), 5).body == trip.body
    expect shift.levels() == [29, 9, 20] and listed(shift.bob, "/picks") == "soup:2"
    expect shift.bob.get("/trips").int_at("trips.size") == 0
  })
}

test "a finish outdates earlier counts of its own shelves, and of no others" with scenarios {
  on_shift(shift => {
    anns = start_trip(shift.ann, 3, "A")
    bobs = start_trip(shift.bob, 10)
    expect finish_trip(shift.ann, anns).status() == 200
    expect is_conflict(send_dated_count(shift.scanner, "beans", 5, now() - 30m), "stale_count")
    expect send_dated_count(shift.scanner, "rice", 0, now() - 30m).status() == 200
    expect shift.bob.get(path_of(bobs)).body == bobs.body
  })
}

test "a finish records only what still fits, and a line of no cases isn't a restock"
    with scenarios {
  on_shift(shift => {
    trip = start_trip(shift.ann, 7)
    _ = send_count(shift.scanner, "beans", 17)
    _ = send_dated_count(shift.scanner, "soup", 25, now() - 40m)
    _ = save_product(shift.boss, "rice", 50, 10, "B01")
    expect lines_in(finish_trip(shift.ann, trip)) == "beans:1/2 soup:0/3 rice:2/2"
    expect shift.levels() == [29, 25, 20] and listed(shift.ann, "/picks") == "rice:3"

    soup = send_dated_count(shift.scanner, "soup", 3, now() - 30m)
    expect soup.status() == 200 and soup.json_at("trip_id") == "null"
  })
}

test "a finish leaves out a line that was reported, even if it's on another trip now"
    with scenarios {
  on_shift(shift => {
    anns = start_trip(shift.ann, 7)
    _ = put_out(shift.ann, "beans", 1)
    bobs = start_trip(shift.bob, 7)
    expect lines_in(finish_trip(shift.ann, anns)) == "soup:3/3 rice:2/2"
    expect shift.levels() == [17, 21, 20]
    expect lines_in(shift.bob.get(path_of(bobs))) == "beans:1/1"
  })
}

test "only its holder finishes a trip" with scenarios {
  on_shift(shift => {
    trip = start_trip(shift.ann, 7)
    for other in [shift.bob, shift.boss] { expect finish_trip(other, trip).status() == 403 }
    expect shift.ann.get(path_of(trip)).body == trip.body and shift.levels() == [5, 3, 0]
    expect shift.ann.post("/trips/unknown/finish", `{}`).status() == 404
  })
}

test "a scanner's key opens none of the routes for trips" with scenarios {
  on_shift(shift => {
    (trip, scanner) = (start_trip(shift.ann, 1), shift.scanner)
    for reply in [
      start_trip(scanner, 7),
      scanner.get("/trips"),
      scanner.get(path_of(trip)),
      finish_trip(scanner, trip),
      scanner.delete(path_of(trip)),
    ] {
      expect reply.status() == 401
    }
  })
}

test "the screen hears when a trip starts, changes or ends, and not of a refusal" with scenarios {
  on_shift(shift => {
    screen = shift.bob.stream("/updates")
    expect hears_of_change(screen)
    canceled = start_trip(shift.ann, 7)
    expect hears_of_change(screen)
    _ = shift.ann.delete(path_of(canceled))
    expect hears_of_change(screen)

    trip = start_trip(shift.ann, 7)
    expect hears_of_change(screen)
    _ = put_out(shift.ann, "beans", 2)
    expect hears_of_change(screen)
    expect start_trip(shift.bob, 7).status() == 409 and finish_trip(shift.bob, trip).status() == 403
    expect screen.read_for(2s).is_empty()

    for sku in ["soup", "rice"] {
      _ = send_count(shift.scanner, sku, 20)
      expect hears_of_change(screen)
    }

    expect lines_in(finish_trip(shift.ann, trip)) == "soup:0/3 rice:0/2"
    expect hears_of_change(screen)
  })
}

fn Shift.marked(self) -> List<Str> {
  ["beans", "soup", "rice"].filter(
    sku => @boss.get("/products/{sku}").json_at("no_stock") != "false"
  )
}

test "trips pass over what the backroom didn't have, until it's counted again" with scenarios {
  on_shift(shift => {
    (ann, bob) = (shift.ann, shift.bob)
    trip = start_trip(ann, 7)
    expect finish_trip(ann, trip, ["rice", "milk"]).status() == 400
    expect ann.get(path_of(trip)).body == trip.body
    expect shift.levels() == [5, 3, 0] and shift.marked().is_empty()

    finished = finish_trip(ann, trip, ["rice"])
    expect finished.status() == 200 and lines_in(finished) == "beans:2/2 soup:3/3 rice:0/2"
    restart()
    expect shift.levels() == [29, 21, 0] and shift.marked() == ["rice"]
    expect listed(bob, "/picks") == "rice:2"
    expect bob.get("/picks").json_at("items.0.no_stock") == "true"
    expect is_conflict(start_trip(bob, 7), "nothing_to_pick")

    expect send_count(shift.scanner, "rice", 0).json_at("no_stock") == "false"
    expect lines_in(start_trip(bob, 7)) == "rice:2/2"
  })
}

test "only an accepted count or restock clears a no_stock mark" with scenarios {
  on_shift(shift => {
    counted_at = now() - 40m
    _ = send_dated_count(shift.scanner, "soup", 3, counted_at)
    _ = finish_trip(shift.ann, start_trip(shift.ann, 7), ["beans", "soup", "rice", "soup"])
    expect save_product(shift.boss, "rice", 40, 5, "B02").status() == 200
    expect is_conflict(put_out(shift.bob, "beans", 3), "no_room")
    expect is_conflict(send_dated_count(shift.scanner, "soup", 3, now() - 2h), "stale_count")
    expect shift.marked() == ["beans", "soup", "rice"]

    expect put_out(shift.bob, "beans", 1).status() == 200
    screen = shift.bob.stream("/updates")
    expect hears_of_change(screen)
    expect send_dated_count(shift.scanner, "soup", 3, counted_at).status() == 200
    expect hears_of_change(screen) and shift.marked() == ["rice"]
    expect lines_in(start_trip(shift.bob, 7)) == "beans:1/1 soup:3/3"
  })
}

test "no_stock can only name what's still on the caller's own trip" with scenarios {
  on_shift(shift => {
    (anns, bobs) = (start_trip(shift.ann, 7, "A"), start_trip(shift.bob, 7))
    _ = put_out(shift.ann, "beans", 1)
    for sku in ["beans", "rice", "Soup", "", "s".repeat(60_000)] {
      expect finish_trip(shift.ann, anns, [sku]).status() == 400
    }

    expect finish_trip(shift.ann, bobs, ["milk"]).status() == 403
    expect shift.ann.post("{path_of(anns)}/finish", `{"no_stock":"soup"}`).status() == 400
    expect shift.ann.post("{path_of(anns)}/finish", `{"no_stock":[]}`).status() == 200
    expect shift.bob.post("{path_of(bobs)}/finish", `{"no_stock":null}`).status() == 200
    expect shift.levels() == [17, 21, 20] and shift.marked().is_empty()
  })
}

test "whatever fails, a finish is saved whole or not at all, and never twice" with scenarios {
  on_shift(shift => {
    trip = start_trip(shift.ann, 5)
    ann = keyed(shift.ann, "finish")
    finished = simulate(() => finish_trip(ann, trip, ["soup"]))
    restart()

    if shift.bob.get(path_of(trip)).status() == 200 {
      expect finished.end is not :status(200)
      expect shift.levels() == [5, 3, 0] and shift.marked().is_empty()
      expect shift.bob.get(path_of(trip)).body == trip.body
    } else {
      expect shift.levels() == [29, 3, 20] and shift.marked() == ["soup"]
    }

    expect lines_in(finish_trip(ann, trip, ["soup"])) == "beans:2/2 soup:0/1 rice:2/2"
    expect shift.levels() == [29, 3, 20] and listed(shift.bob, "/picks") == "soup:3"
  })
}

test "whatever fails, a start takes all of its picks or none, and a retry finds it" with scenarios {
  on_shift(shift => {
    ann = keyed(shift.ann, "start")
    started = simulate(() => start_trip(ann, 5))
    restart()

    is_open = shift.bob.get("/trips").int_at("trips.size") == 1
    expect listed(shift.bob, "/picks") == if is_open { "" } else { first_picks }
    expect is_open or started.end is not :status(201)
    expect lines_in(start_trip(ann, 5)) == "beans:2/2 soup:1/1 rice:2/2"
  })
}

test "of two finishes and a cancel that race, just one ends the trip" with scenarios {
  on_shift(shift => {
    // Soup has room for three cases, so it would show if the one that's taken were added twice.
    trip = start_trip(shift.ann, 1, "A02")
    (first, second, canceled) = simulate(
      only: [],
      () => tasks.all(
        () => finish_trip(shift.ann, trip),
        () => finish_trip(shift.ann, trip),
        () => shift.boss.delete(path_of(trip)),
      ),
    )

    statuses = [first.status(), second.status(), canceled.status()].sorted()
    expect statuses == [200, 404, 404] or statuses == [204, 404, 404]
    expect shift.levels() == [5, if canceled.status() == 204 { 3 } else { 9 }, 0]
  })
}

test "a line that's reported as its trip is finished is recorded once" with scenarios {
  on_shift(shift => {
    trip = start_trip(shift.ann, 7)
    (finished, reported) = simulate(
      only: [],
      () => tasks.all(() => finish_trip(shift.ann, trip), () => put_out(shift.ann, "beans", 2)),
    )

    expect finished.status() == 200 and shift.levels() == [29, 21, 20]
    expect lines_in(finished).contains("beans") == is_conflict(reported, "no_room")
  })
}

test "someone who starts twice at once gets one trip" with scenarios {
  on_shift(shift => {
    replies = simulate(only: [], () => tasks.map_index(2, _ => start_trip(shift.ann, 2)))
    expect replies.count(reply => reply.status() == 201) == 1
    expect replies.count(reply => is_conflict(reply, "trip_open")) == 1
    expect listed(shift.bob, "/picks") == "beans:2 soup:3"
  })
}

test "whatever fails, someone who is removed as they start keeps no picks" with scenarios {
  on_shift(shift => {
    ann_id = id_of("ann")
    _ = simulate(
      () => tasks.all(() => start_trip(shift.ann, 7), () => shift.boss.delete("/staff/{ann_id}"))
    )

    if not shift.boss.get("/staff").contains(ann_id) {
      expect listed(shift.bob, "/picks") == first_picks
      expect shift.bob.get("/trips").int_at("trips.size") == 0
    }
  })
}

test "a start that's on its way when its sender is removed takes nothing" with scenarios {
  on_shift(shift => {
    ann_id = id_of("ann")
    (started, _) = tasks.all(
      () => start_trip(shift.ann.with_slow_body(1s), 7),
      () => {
        wait(100ms)
        expect shift.boss.delete("/staff/{ann_id}").status() == 204
      },
    )

    expect started.status() == 401 and listed(shift.bob, "/picks") == first_picks
  })
}
