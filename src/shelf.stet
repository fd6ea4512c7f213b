// A product's place on the shelf, and what's known to be on it.
import ./picking { PackSize, Pick, Units }

pub type ProductName = Text where not it.is_blank() and it.char_count() <= 200
pub type Location = Text where it.char_count() <= 100

// `capacity` is how many units its facing holds, and `pack_size` is how many come in a case.
pub data Product { name: ProductName, location: Location, capacity: Units, pack_size: PackSize }

pub data Count { units: Units, at: Moment, scanner_id: Text }

// Only the latest count is kept. The pick isn't stored, so it can't be left behind when the count
// or the product changes.
pub data Shelf { product: Product, count: Count? = none }

// A shelf that has never been counted has no pick.
pub fn Shelf.pick(self) -> Pick? {
  count = try @count
  picking.pick_for(count.units, @product.capacity, @product.pack_size)
}
