// A product's place on the shelf, and what's known to be on it.
import ./picking { Cases, PackSize, Pick, Units }

pub type ProductName = Text where not it.is_blank() and it.char_count() <= 200
pub type Location = Text where it.char_count() <= 100

// `capacity` is how many units its facing holds, and `pack_size` is how many come in a case.
pub data Product { name: ProductName, location: Location, capacity: Units, pack_size: PackSize }

// `on_shelf` is the units that were counted, plus those that have been put out since.
pub data Count { units: Units, on_shelf: Units, at: Moment, scanner_id: Text }
  where units <= on_shelf

pub fn Count.new(units: Units, at: Moment, scanner_id: Str) -> Count {
  claim result.units == units and result.on_shelf == units

  Count { units, on_shelf: units, at, scanner_id }
}

// Only the latest count is kept. The pick isn't stored, so it can't be left behind when the count
// or the product changes.
pub data Shelf { product: Product, count: Count? = none }

// A shelf that has never been counted has no pick.
pub fn Shelf.pick(self) -> Pick? {
  claim (result is none) == (@count is none)
  claim if @count is some(count) and result is some(pick) {
    pick == picking.pick_for(count.on_shelf, @product.capacity, @product.pack_size)
  }

  count = try @count
  picking.pick_for(count.on_shelf, @product.capacity, @product.pack_size)
}

// Records that cases have been put out. Returns false if the pick is for fewer.
pub fn Shelf.restock(edit self, cases: Cases) -> Bool {
  // A case or more is accepted exactly when the shelf has been counted and they fit.
  claim if cases >= 1 {
    result
      == (old @count is some(before)
        and before.on_shelf + cases * @product.pack_size <= @product.capacity)
  }

  // Those cases aren't asked for again, and the rest still are.
  claim if result and (old self).pick() is some(before) {
    @pick() is some(after) and after.cases == before.cases - cases
  }

  claim if result and old @count is some(before) {
    @count is some(after)
      and after.units == before.units
      and after.on_shelf == before.on_shelf + cases * @product.pack_size
  }

  claim @product == old @product
  claim if not result { self == old self }

  var count = @count else return false
  if cases > (@pick()?.cases else 0) { return false }
  count.on_shelf += cases * @product.pack_size
  @count = count
  true
}
