// What clients are shown, which is kept apart from what's stored.
import json
import server/http
import server/members
import server/store
import ./shelf { Shelf }
import ./state { manager_role, State, Trip }

// `is_invited` means that they haven't chosen a password yet.
pub data MemberView is json.Json { id: Text, email: Text, is_manager: Bool, is_invited: Bool }

pub fn of_member(member: members.Member) -> MemberView {
  MemberView {
    id: member.id,
    email: member.name,
    is_manager: member.role >= manager_role,
    is_invited: member.invited,
  }
}

pub data CountView { units: Int, on_shelf: Int, at: Moment, scanner_id: Text }
pub data PickView { cases: Int, room_left: Int, is_flagged: Bool }

pub data ShelfView {
  sku: Text,
  name: Text,
  location: Text,
  capacity: Int,
  pack_size: Int,
  count: CountView?,
  pick: PickView?,
  trip_id: Text?,
  no_stock: Bool,
}

pub ShelfView is json.Json { writes_null = true }

pub fn of_shelf(sku: Str, shelf: Shelf) -> ShelfView {
  // Staff are sent to the right place, for the right product.
  claim result.sku == sku
    and result.name == shelf.product.name
    and result.location == shelf.product.location
  claim result.capacity == shelf.product.capacity and result.pack_size == shelf.product.pack_size
  claim result.count?.units == shelf.count?.units
    and result.count?.on_shelf == shelf.count?.on_shelf
  claim result.count?.at == shelf.count?.at and result.count?.scanner_id == shelf.count?.scanner_id
  claim (result.pick is none) == (shelf.count is none)
  claim result.trip_id == shelf.line?.trip_id and result.no_stock == shelf.no_stock

  // The spec's rules hold of the numbers that staff read, whatever has been put out since the
  // count.
  claim if result.count is some(count) and result.pick is some(pick) {
    if count.on_shelf > result.capacity {
      pick.is_flagged and pick.cases == 0 and pick.room_left == 0
    } else {
      not pick.is_flagged
        and pick.cases >= 0
        and count.units <= count.on_shelf
        and count.on_shelf + pick.cases * result.pack_size + pick.room_left == result.capacity
        and 0 <= pick.room_left < result.pack_size
    }
  }

  product = shelf.product
  ShelfView {
    sku,
    name: product.name,
    location: product.location,
    capacity: product.capacity,
    pack_size: product.pack_size,
    count: shelf.count.map(count => CountView {
      units: count.units,
      on_shelf: count.on_shelf,
      at: count.at,
      scanner_id: count.scanner_id,
    }),
    pick: shelf.pick().map(pick => PickView {
      cases: pick.cases,
      room_left: pick.room_left,
      is_flagged: pick.is_flagged,
    }),
    trip_id: shelf.line?.trip_id,
    no_stock: shelf.no_stock,
  }
}

// `taken` is what was loaded, and `cases` is what to put out.
pub data LineView { sku: Text, name: Text, location: Text, taken: Int, cases: Int }
pub data TripView { id: Text, staff_id: Text, started_at: Moment, lines: List<LineView> }
pub TripView is json.Json

pub fn of_trip(id: Str, trip: Trip, state: State) -> TripView {
  // It has a line for each shelf that's on the trip, and for no other.
  claim every line in result.lines {
    state.shelves.row(line.sku) is some(shelf)
      and shelf.line?.trip_id == id
      and describes(line, shelf)
  }

  claim every sku: Text {
    if state.shelves.row(sku)?.line?.trip_id == id { result.lines.any(line => line.sku == sku) }
  }

  // Nobody is told to put out a case that has no room, or that they didn't take.
  claim every line in result.lines {
    0 <= line.cases <= line.taken
      and if line.cases > 0 {
        state.shelves.row(line.sku) is some(shelf)
          and shelf.count is some(count)
          and count.on_shelf + line.cases * shelf.product.pack_size <= shelf.product.capacity
      }
  }

  var lines = state.skus_on(id).map(sku => of_line(sku, state.indexed_shelf(sku)))
  lines.sort_by(line => (line.location[..], line.sku[..]))
  TripView { id, staff_id: trip.staff_id, started_at: trip.started_at, lines }
}

spec fn describes(line: LineView, shelf: Shelf) -> Bool {
  (line.name, line.location) == (shelf.product.name, shelf.product.location)
    and line.taken == shelf.line?.taken
    and line.cases == shelf.cases_due()
}

fn of_line(sku: Str, shelf: Shelf) -> LineView {
  claim result.sku == sku and describes(result, shelf)

  line = shelf.line else panic("each of a trip's shelves has its line")
  LineView {
    sku,
    name: shelf.product.name,
    location: shelf.product.location,
    taken: line.taken,
    cases: shelf.cases_due(),
  }
}

pub type PageSize = Int where 1 <= it <= 1_000
pub data PageWanted is http.Query { from: Text = "", limit: PageSize = 200 }

// `next` is the `from` of the following page.
pub data ShelfPage { items: List<ShelfView>, next: Text? }
pub ShelfPage is json.Json { writes_null = true }

pub fn picks(state: State, wanted: PageWanted) -> ShelfPage {
  claim every item in result.items { is_stored(item, state) }

  page_of(state.shelves_to_pick(), wanted)
}

pub fn flags(state: State, wanted: PageWanted) -> ShelfPage {
  claim every item in result.items { is_stored(item, state) }

  page_of(state.flagged_shelves(), wanted)
}

pub fn products(state: State, wanted: PageWanted) -> ShelfPage {
  claim every item in result.items { is_stored(item, state) }

  page_of(state.shelves.all(), wanted)
}

spec fn is_stored(item: ShelfView, state: State) -> Bool {
  state.shelves.row(item.sku) is some(shelf) and item == of_shelf(item.sku, shelf)
}

fn page_of<Order: store.Order<Text, Shelf, store.InMemory>>(
  take shelves: store.Iter<Text, Shelf, store.InMemory, Order>,
  wanted: PageWanted,
) -> ShelfPage {
  page = shelves.page(wanted.from, wanted.limit, (sku, shelf) => of_shelf(sku, shelf))
  ShelfPage { items: page.items, next: page.next }
}
