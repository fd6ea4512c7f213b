// These break each of the store's rules on purpose. The routes never do, so nothing else would
// notice if a rule were weakened.
import ./picking { PackSize }
import ./shelf { Line }
import ./trips { cancel_trip }

// Every shelf here has this product, so a shelf's name says what has happened to it.
const product = Product { name: "Tins", location: "A1", capacity: 30, pack_size: 6 }
const now = Moment.epoch() + 1h

// Five were counted an hour ago, and a case was put out half an hour ago.
const last_count = Count { units: 5, on_shelf: 11, at: Moment.epoch(), scanner_id: "aisles" }
const last_restock = now - 30m
const counted_shelf = Shelf { product, count: last_count, restocked_at: last_restock }

const loaded_shelf = Shelf { ..counted_shelf, line: Line { trip_id: "anns", taken: 2 } }

// Ann has since reported another case for that shelf. Undoing it gives `loaded_shelf` again.
const anns_restock = Restock { staff_id: "ann", added: 6, previous_at: last_restock, pack_size: 6 }

const misreported_shelf = Shelf {
  ..loaded_shelf,
  count: Count { ..last_count, on_shelf: 17, undoable: anns_restock },
  restocked_at: now - 10m,
}

table Author | user_id: Str | role: Int {
  manager    | "boss"       | manager_role
  worker     | "ann"        | 0
  coworker   | "bob"        | 0
  scanner    | "key:aisles" | 0
  nobody     | ""           | 0
}

// The rule that this edit breaks, or "", in a store whose beans are counted and whose peas aren't.
// Its okra was restocked by an earlier version, which didn't save the time. Its soup is on Ann's
// trip. So is its rice, which she can take her last restock back from.
fn broken_by(author: Author, make_edit: fn(edit State)) -> Text {
  var before = State {}
  before.shelves.put("beans", counted_shelf)
  before.shelves.put("peas", Shelf { product })
  before.shelves.put("okra", Shelf { product, count: last_count })
  before.shelves.put("soup", loaded_shelf)
  before.shelves.put("rice", misreported_shelf)
  before.trips.put("anns", Trip { staff_id: "ann", started_at: now })
  broken_from(before, author, make_edit)
}

fn broken_from(before: State, author: Author, make_edit: fn(edit State)) -> Text {
  var after = copy before, tx = saved_state.fake_tx(author.user_id, now, author.role)
  make_edit(edit after)
  saved_state.run_rules(before, after, edit tx)
  tx.broken_rule?.text() else ""
}

fn broken_by_count(author: Author, count: Count?, sku: Str = "beans") -> Text {
  broken_by(author, state => {
    _ = state.shelves.update(sku, shelf => { shelf.count = count })
  })
}

fn broken_by_shelf(author: Author, sku: Str, shelf: Shelf) -> Text {
  broken_by(author, state => state.shelves.put(sku, shelf))
}

fn restocked_to(on_shelf: Size, author: Author = :worker) -> Shelf {
  undoable = Size.of(on_shelf - last_count.on_shelf).map(added => Restock {
    staff_id: author.user_id,
    added,
    previous_at: last_restock,
    pack_size: 6,
  })

  Shelf { product, count: Count { ..last_count, on_shelf, undoable }, restocked_at: now }
}

// ## The revision

test "a change to a shelf raises the revision" {
  broken = broken_by(:manager, state => {
    state.shelves.remove("beans")
    state.revision -= 1  // This cancels out what `add_to_change` adds.
  })

  expect broken == "a change to a shelf raises the revision"
}

test "a change to a trip raises the revision" {
  broken = broken_by(:manager, state => {
    state.trips.put("new", Trip { staff_id: "boss", started_at: now })
    state.revision -= 1
  })

  expect broken == "a change to a trip raises the revision"
}

// ## Products

test "only a manager changes a product" {
  author = each(Author.all)
  broken = if author is :manager { "" } else { "only a manager changes a product" }
  wider = Shelf { ..counted_shelf, product: Product { ..product, capacity: 31 } }
  expect broken_by_count(author, last_count) == ""
  expect broken_by_shelf(author, "beans", wider) == broken
  expect broken_by_shelf(author, "corn", Shelf { product }) == broken
  expect broken_by(author, state => state.shelves.remove("beans")) == broken
}

// ## Counts

test "a shelf never loses its count" {
  expect broken_by_count(each(Author.all), none) == "a shelf never loses its count"
}

test "only a scanner counts a shelf, however many it finds" {
  (author, sku, units) = (each(Author.all), each("beans", "peas"), each(0, 5, 17, 31))
  count = Count(units, now, scanner_id: each("aisles", author.user_id))
  is_honest = author is :scanner and count.scanner_id == "aisles"
  expect broken_by_count(author, count, sku)
    == if is_honest { "" } else { "only a scanner counts a shelf" }
}

test "a count can't be postdated, be another scanner's, or carry cases over" {
  count = each(Count(7, now + 1ms, "aisles"), Count(7, now, "spare"), Count {
    ..Count(7, now, "aisles"),
    on_shelf: 13,
  })

  expect broken_by_count(:scanner, count) == "only a scanner counts a shelf"
}

test "a new count carries no restock over" {
  undoable = Restock { staff_id: "ann", added: 0, previous_at: none }
  count = Count { ..Count(7, now, "aisles"), undoable }
  expect broken_by_count(:scanner, count) == "only a scanner counts a shelf"
}

test "a restock can't change what was counted" {
  count = each(
    Count { ..last_count, units: 17, on_shelf: 17 },
    Count { ..last_count, units: 35, on_shelf: 35 },
    Count { ..last_count, on_shelf: 17, at: now },
    Count { ..last_count, on_shelf: 17, scanner_id: "spare" },
  )

  expect broken_by_count(:worker, count) == "only a scanner counts a shelf"
}

test "an undo can't change what was counted" {
  count = each(
    Count { ..last_count, units: 11 },
    Count { ..last_count, at: now },
    Count { ..last_count, scanner_id: "spare" },
  )

  expect broken_by_shelf(:manager, "rice", Shelf { ..loaded_shelf, count })
    == "only a scanner counts a shelf"
}

test "a late count never undoes a newer count or restock" {
  broken = "a late count never undoes a newer count or restock"
  expect broken_by_count(:scanner, Count(7, last_restock, "aisles")) == ""
  expect broken_by_count(:scanner, Count(7, last_restock - 1ms, "aisles")) == broken
  expect broken_by_count(:scanner, Count(5, last_count.at, "aisles")) == broken

  expect broken_by_count(:scanner, Count(7, last_count.at, "aisles"), "okra") == ""
  expect broken_by_count(:scanner, Count(7, last_count.at - 1ms, "aisles"), "okra") == broken
}

// ## Restocks

test "a restock only adds whole cases" {
  author = each(Author.manager, :worker)
  expect broken_by_shelf(author, "beans", restocked_to(17, author)) == ""
  expect broken_by_shelf(author, "beans", restocked_to(each(5, 10, 12), author))
    == "a restock only adds whole cases"
}

test "a restock never overfills a shelf" {
  expect broken_by_shelf(:worker, "beans", restocked_to(29)) == ""
  expect broken_by_shelf(:worker, "beans", restocked_to(35)) == "a restock never overfills a shelf"

  for (capacity, broken) in [(17, ""), (16, "a restock never overfills a shelf")] {
    narrowed = Shelf { ..restocked_to(17, :manager), product: Product { ..product, capacity } }
    expect broken_by_shelf(:manager, "beans", narrowed) == broken
  }
}

test "a shelf keeps the time of its last restock" {
  broken = "a shelf keeps the time of its last restock"
  for restocked_at in [none, some(last_restock), some(now - 1ms), some(now + 1ms)] {
    expect broken_by_shelf(:worker, "beans", Shelf { ..restocked_to(17), restocked_at }) == broken
  }

  for restocked_at in [none, some(last_restock - 1ms), some(now)] {
    expect broken_by_shelf(:manager, "beans", Shelf { ..counted_shelf, restocked_at }) == broken
    recounted = Shelf { product, count: Count(7, now, "aisles"), restocked_at }
    expect broken_by_shelf(:scanner, "beans", recounted) == broken
  }
}

test "only staff put cases out" {
  author = each(Author.scanner, :nobody)
  expect broken_by_shelf(author, "beans", restocked_to(17, author)) == "only staff put cases out"
}

test "a restock saves what would undo it" {
  for undoable in [
    some(anns_restock),
    none,
    some(Restock { ..anns_restock, staff_id: "bob" }),
    some(Restock { ..anns_restock, added: 5 }),
    some(Restock { ..anns_restock, added: 12 }),
    some(Restock { ..anns_restock, previous_at: none }),
    some(Restock { ..anns_restock, previous_at: now }),
    some(Restock { ..anns_restock, pack_size: none }),
    some(Restock { ..anns_restock, pack_size: 3 }),
  ] {
    shelf = Shelf { ..restocked_to(17), count: Count { ..last_count, on_shelf: 17, undoable } }
    expect broken_by_shelf(:worker, "beans", shelf)
      == if undoable == anns_restock { "" } else { "a restock saves what would undo it" }
  }
}

// ## Undos

test "an undo only takes off what the restock added" {
  broken = "an undo only takes off what the restock added"
  miscounted = Count { ..last_count, on_shelf: each(5, 12, 17, 23) }
  expect broken_by_shelf(:manager, "rice", Shelf { ..misreported_shelf, count: miscounted })
    == broken

  for shelf in [
    Shelf { ..loaded_shelf, line: none },
    Shelf { ..loaded_shelf, no_stock: true },
    Shelf { ..loaded_shelf, product: Product { ..product, capacity: 31 } },
  ] {
    expect broken_by_shelf(:manager, "rice", shelf) == broken
  }
}

test "an undo puts back the time of the restock before" {
  restocked_at = each(none, misreported_shelf.restocked_at, some(now))
  expect broken_by_shelf(:worker, "rice", Shelf { ..loaded_shelf, restocked_at })
    == "a shelf keeps the time of its last restock"
}

// Ann takes a restock of two cases down to this level, and leaves this as the time of the last one.
fn broken_by_partial_undo(on_shelf: Size, restocked_at: Moment, pack_size: PackSize? = 6) -> Text {
  var before = State {}
  undoable = Restock { ..anns_restock, added: 12, pack_size }
  before.shelves.put("beans", Shelf {
    product,
    count: Count { ..last_count, on_shelf: 23, undoable },
    restocked_at: now,
  })

  broken_from(before, :worker, state => {
    state.shelves.put("beans", Shelf {
      product,
      count: Count { ..last_count, on_shelf },
      restocked_at,
    })
  })
}

test "an undo of part of a restock takes off whole cases, and keeps its time" {
  broken = "an undo only takes off what the restock added"
  expect broken_by_partial_undo(17, now) == ""
  expect broken_by_partial_undo(17, last_restock) == "a shelf keeps the time of its last restock"
  expect broken_by_partial_undo(each(5, 16, 23, 29), now) == broken
  expect broken_by_partial_undo(17, now, pack_size: none) == broken
}

test "an undo leaves nothing to undo" {
  count = Count { ..last_count, undoable: anns_restock }
  expect broken_by_shelf(:worker, "rice", Shelf { ..loaded_shelf, count })
    == "a restock only adds whole cases"
}

test "a line that ends with no cases can end an undo, but keeps the restock's units and time" {
  finished = Shelf { ..misreported_shelf, count: Count { ..last_count, on_shelf: 17 }, line: none }
  expect broken_by_shelf(:coworker, "rice", finished) == ""
  expect broken_by_shelf(:coworker, "rice", Shelf { ..finished, restocked_at: last_restock })
    == "a shelf keeps the time of its last restock"
  expect broken_by_shelf(:worker, "rice", Shelf { ..loaded_shelf, line: none })
    == "an undo only takes off what the restock added"
}

test "only its recorder or a manager undoes a restock" {
  author = each(Author.all)
  expect broken_by_shelf(author, "rice", loaded_shelf)
    == if author is :manager | :worker {
      ""
    } else {
      "only its recorder or a manager undoes a restock"
    }
}

// ## Trips

// The manager starts a trip with this one line.
fn broken_by_start(sku: Str, staff_id: Str = "boss") -> Text {
  broken_by(:manager, state => {
    state.trips.put("new", Trip { staff_id, started_at: now })
    _ = state.shelves.update(sku, shelf => { shelf.line = Line { trip_id: "new", taken: 1 } })
  })
}

test "a shelf is only on an open trip" {
  broken = "a shelf is only on an open trip"
  expect broken_by(:worker, state => cancel_trip(edit state, "anns")) == ""
  expect broken_by(:worker, state => state.trips.remove("anns")) == broken
  astray = Shelf { ..counted_shelf, line: Line { trip_id: "unknown", taken: 1 } }
  expect broken_by_shelf(:worker, "beans", astray) == broken
}

test "a trip is only ever its starter's" {
  broken = "a trip is only ever its starter's"
  expect broken_by_start("beans") == "" and broken_by_start("beans", "bob") == broken
  seized = Trip { staff_id: "boss", started_at: now }
  expect broken_by(:manager, state => state.trips.put("anns", seized)) == broken
}

test "a line is fixed when its trip starts" {
  broken = "a line is fixed when its trip starts"
  expect broken_by_start("soup") == broken
  expect broken_by_shelf(:worker, "beans", loaded_shelf) == broken
  retaken = Shelf { ..loaded_shelf, line: Line { trip_id: "anns", taken: each(1, 3) } }
  expect broken_by_shelf(:worker, "soup", retaken) == broken
}

test "a product on a trip keeps its pack size" {
  broken = "a product on a trip keeps its pack size"
  wider = Shelf { ..loaded_shelf, product: Product { ..product, capacity: 60 } }
  repacked = Shelf { ..loaded_shelf, product: Product { ..product, pack_size: 3 } }
  expect broken_by_shelf(:manager, "soup", wider) == ""
    and broken_by_shelf(:manager, "soup", repacked) == broken
  expect broken_by(:manager, state => state.shelves.remove("soup")) == broken
}

test "a trip's holder records its cases once" {
  broken = "a trip's holder records its cases once"
  expect broken_by_shelf(:worker, "soup", restocked_to(each(17, 23))) == ""
  expect broken_by_shelf(:worker, "soup", restocked_to(29)) == broken
  expect broken_by_shelf(:manager, "soup", restocked_to(17, :manager)) == broken
  expect broken_by_shelf(:worker, "soup", Shelf { ..restocked_to(17), line: loaded_shelf.line })
    == broken
}

// ## Invitations

test "no manager is given an invitation past their limit" {
  count = each(1_000, 1_001)
  broken = broken_by(:manager, state => {
    state.invited_by.put("cy", "deputy")
    for i in 0..count { state.invited_by.put("n{i}", "boss") }
  })

  expect broken
    == if count == 1_000 { "" } else { "no manager is given an invitation past their limit" }
}
