// A product's place on the shelf, and what's known to be on it.
import ./picking { Cases, PackSize, Pick, SomeCases, Units }

pub type ProductName = Text where not it.is_blank() and it.char_count() <= 200
pub type Location = Text where it.char_count() <= 100

// `capacity` is how many units its facing holds, and `pack_size` is how many come in a case.
pub data Product { name: ProductName, location: Location, capacity: Units, pack_size: PackSize }

// What it takes to undo a restock: who recorded it, the units that it added, the shelf's
// `restocked_at` before it, and the pack size at the time, which an earlier version didn't save.
pub data Restock { staff_id: Text, added: Units, previous_at: Moment?, pack_size: PackSize? = none }

// `on_shelf` is the units that were counted, plus those that have been put out since. `at` is when
// they were counted, which may be long before the count arrived. `undoable` is the latest restock,
// unless it's been undone, a line has been finished since, or a version without undo saved it. It's
// kept here so that it goes when a new count replaces its units. Old data may have one that can't
// be taken back, so ask `Shelf.restock_to_undo` about that.
pub data Count {
  units: Units,
  on_shelf: Units,
  at: Moment,
  scanner_id: Text,
  undoable: Restock? = none,
} where units <= on_shelf - (undoable?.added else 0)

pub fn Count.new(units: Units, at: Moment, scanner_id: Str) -> Count {
  claim result.units == units and result.on_shelf == units and result.undoable is none

  Count { units, on_shelf: units, at, scanner_id }
}

// A shelf's place on a trip. `taken` is how many cases were loaded for it.
pub data Line { trip_id: Text, taken: SomeCases }

// Only the latest count is kept. The pick isn't stored, so it can't be left behind when the count
// or the product changes. `restocked_at` is the latest time at which a restock was reported. Those
// that an earlier version saved have none. A trip's lines are kept on their shelves, so that no
// shelf can be on two.
pub data Shelf {
  product: Product,
  count: Count? = none,
  restocked_at: Moment? = none,
  line: Line? = none,
  no_stock: Bool = false,  // A trip found none in the backroom, since its last count or restock.
}

// A shelf that has never been counted has no pick.
pub fn Shelf.pick(self) -> Pick? {
  claim (result is none) == (@count is none)
  claim if @count is some(count) and result is some(pick) {
    pick == picking.pick_for(count.on_shelf, @product.capacity, @product.pack_size)
  }

  count = try @count
  picking.pick_for(count.on_shelf, @product.capacity, @product.pack_size)
}

// How many cases may be put out now. On a trip, that's no more than were taken.
pub fn Shelf.cases_due(self) -> Cases {
  // They fit, and another is only held back if it wouldn't, or wasn't taken.
  claim if @count is some(count) {
    (result == 0 or count.on_shelf + result * @product.pack_size <= @product.capacity)
      and (result == @line?.taken
        or count.on_shelf + (result + 1) * @product.pack_size > @product.capacity)
  } else {
    result == 0
  }

  claim if @line is some(line) { result <= line.taken }

  pick = @pick() else return 0
  min(pick.cases, @line?.taken else pick.cases)
}

// Puts this shelf's pick on a trip, or as much as there's room for, and returns the cases taken.
pub fn Shelf.load(edit self, trip_id: Str, room: SomeCases) -> SomeCases {
  require @line is none and @cases_due() >= 1

  taken = min(@cases_due(), room)
  @line = Line { trip_id, taken }
  taken
}

// Whether a count that was made at this time would be out of date.
pub fn Shelf.outdates(self, at: Moment) -> Bool {
  (@count is some(count) and at < count.at) or (@restocked_at is some(reported) and at < reported)
}

// Records that cases have been put out, which takes the shelf off any trip. Returns false if fewer
// are due.
pub fn Shelf.restock(edit self, cases: Cases, staff_id: Str, now: Moment) -> Bool {
  // A case or more is accepted exactly when the shelf has been counted, they fit, and any trip
  // that it's on took that many.
  claim if cases >= 1 {
    result
      == (old @count is some(before)
        and before.on_shelf + cases * @product.pack_size <= @product.capacity
        and not (old @line is some(line) and cases > line.taken))
  }

  // Those cases aren't asked for again, and the rest still are.
  claim if result and (old self).pick() is some(before) {
    @pick() is some(after) and after.cases == before.cases - cases
  }

  claim if result and old @count is some(before) {
    @count is some(after)
      and after.units == before.units
      and after.on_shelf == before.on_shelf + cases * @product.pack_size
  }

  // No count from before now can undo this, and what was out of date still is.
  claim if result {
    every at: Moment { @outdates(at) == (at < now or (old self).outdates(at)) }
  }

  claim @product == old @product
  claim if result { @line is none and not @no_stock }
  claim if not result { self == old self }

  count = @count else return false
  if cases > @cases_due() { return false }
  added = cases * @product.pack_size
  undoable = Restock { staff_id, added, previous_at: @restocked_at, pack_size: @product.pack_size }
  @count = Count { ..count, on_shelf: count.on_shelf + added, undoable }
  @restocked_at = max(now, @restocked_at else now)  // The server's clock may have been set back.
  @line = none
  @no_stock = false
  true
}

// The restock that an undo would take back. An earlier version may have left one under a `no_stock`
// mark, which shows that a line has been finished since.
pub fn Shelf.restock_to_undo(self) -> Restock? {
  if @no_stock { none } else { @count?.undoable }
}

pub type UndoRefusal = nothing_to_undo | cases_unknown | too_many_cases

// Takes back this many cases of the latest restock, or all of them, and leaves nothing more to
// undo. If it can't, it changes nothing and returns the reason.
pub fn Shelf.undo(edit self, cases: SomeCases?) -> UndoRefusal? {
  count = @count else return :nothing_to_undo
  restock = @restock_to_undo() else return :nothing_to_undo
  var units = restock.added
  if cases is some(named) {
    pack_size = restock.pack_size else return :cases_unknown
    if named > restock.added / pack_size { return :too_many_cases }
    units = named * pack_size
  }

  @count = Count { ..count, on_shelf: count.on_shelf - units, undoable: none }
  if units == restock.added { @restocked_at = restock.previous_at }
  none
}

// A report that's taken back leaves the same pick, and the same counts out of date, as if it had
// never been made.
pub proof fn undo_reverses_restock(
  was: Shelf,
  cases: SomeCases,
  named: SomeCases?,
  staff_id: Text,
  now: Moment,
) {
  require named is none or named == cases
  claim if restocked_and_undone(was, cases, named, staff_id, now) is some(shelf) {
    shelf.count?.on_shelf == was.count?.on_shelf
      and shelf.pick() == was.pick()
      and shelf.restock_to_undo() is none
      and every at: Moment { shelf.outdates(at) == was.outdates(at) }
  }
}

// The cases that weren't named stay recorded, and no count from before them can ask for them again.
pub proof fn partial_undo_keeps_the_rest(
  was: Shelf,
  cases: SomeCases,
  named: SomeCases,
  staff_id: Text,
  now: Moment,
) {
  require named < cases
  claim if restocked_and_undone(was, cases, named, staff_id, now) is some(shelf) {
    was.count is some(earlier)
      and shelf.count?.on_shelf == earlier.on_shelf + (cases - named) * was.product.pack_size
      and every at: Moment { shelf.outdates(at) == (at < now or was.outdates(at)) }
  }
}

spec fn restocked_and_undone(
  was: Shelf,
  cases: SomeCases,
  named: SomeCases?,
  staff_id: Str,
  now: Moment,
) -> Shelf? {
  var shelf = was
  if not shelf.restock(cases, staff_id, now) { return none }
  _ = shelf.undo(named)
  shelf
}

// Takes the shelf off its trip, with the cases that are due recorded as put out, unless the
// backroom had none. Either way, no earlier restock can then be taken back.
pub fn Shelf.finish_line(edit self, no_stock: Bool, staff_id: Str, now: Moment) {
  claim @is_finished_from(old self, no_stock, staff_id, now)

  // Whoever undoes this line can only take off what it put on.
  claim if @count is some(count) and count.undoable is some(restock) {
    count.on_shelf - restock.added == (old self).count?.on_shelf
  }

  cases = if no_stock { 0 } else { @cases_due() }
  if cases == 0 {
    @count = @count.map(count => Count { ..count, undoable: none })
  } else if not @restock(cases, staff_id, now) {
    panic("the cases that are due always fit")
  }

  @line = none
  @no_stock = no_stock
}

// Whether this is the shelf `was`, once its trip has been finished.
pub spec fn Shelf.is_finished_from(
  self,
  was: Shelf,
  no_stock: Bool,
  staff_id: Str,
  now: Moment,
) -> Bool {
  if @line is not none or @no_stock != no_stock or @product != was.product { return false }
  if no_stock or was.cases_due() == 0 {
    return @restocked_at == was.restocked_at
      and if was.count is some(earlier) {
        @count == Count { ..earlier, undoable: none }
      } else {
        @count is none
      }
  }

  was.count is some(earlier)
    and @count is some(count)
    and count.on_shelf == earlier.on_shelf + was.cases_due() * @product.pack_size
    and (count.units, count.at) == (earlier.units, earlier.at)
    and count.scanner_id == earlier.scanner_id
    and count.undoable is some(restock)
    and (restock.staff_id, restock.previous_at) == (staff_id, was.restocked_at)
    and restock.added == count.on_shelf - earlier.on_shelf
    and restock.pack_size == @product.pack_size
    and @restocked_at == max(now, was.restocked_at else now)
}
