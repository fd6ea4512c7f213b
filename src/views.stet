// What clients are shown of a shelf.
import json
import ./shelf { Shelf }

pub data ShelfView { sku: Text, name: Text, location: Text, capacity: Int, pack_size: Int }
pub ShelfView is json.Json { writes_null = true }

pub fn of_shelf(sku: Str, shelf: Shelf) -> ShelfView {
  product = shelf.product
  ShelfView {
    sku,
    name: product.name,
    location: product.location,
    capacity: product.capacity,
    pack_size: product.pack_size,
  }
}
