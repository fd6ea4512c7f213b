// A product's place on the shelf.
import ./picking { PackSize, Units }

pub type ProductName = Text where not it.is_blank() and it.char_count() <= 200
pub type Location = Text where it.char_count() <= 100

// `capacity` is how many units its facing holds, and `pack_size` is how many come in a case.
pub data Product { name: ProductName, location: Location, capacity: Units, pack_size: PackSize }

pub data Shelf { product: Product }
