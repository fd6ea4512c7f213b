// How many whole cases to bring out for a shelf.
must not panic

pub type Units = Int where 0 <= it
pub type Cases = Int where 0 <= it
pub type SomeCases = Int where 1 <= it
pub type PackSize = Int where 1 <= it

// `room_left` is the gap that remains once the cases are out. It would take part of a case to fill
// it, so that case is held back.
pub data Pick { cases: Cases, room_left: Units, is_flagged: Bool }

pub fn pick_for(units: Units, capacity: Units, pack_size: PackSize) -> Pick {
  // A count above capacity is flagged and picks nothing, and no other count is flagged.
  claim result.is_flagged == (units > capacity)
  claim if units > capacity { result.cases == 0 and result.room_left == 0 }

  // What's picked fits, and a gap of a pack or more gets a case.
  claim if units <= capacity { units + result.cases * pack_size <= capacity }
  claim if capacity - units >= pack_size { result.cases >= 1 }

  // No case that would have fitted is left in the backroom.
  claim units + (result.cases + 1) * pack_size > capacity
  claim if units <= capacity {
    units + result.cases * pack_size + result.room_left == capacity
  }

  if units > capacity { return Pick { cases: 0, room_left: 0, is_flagged: true } }
  gap = capacity - units
  Pick { cases: gap / pack_size, room_left: gap % pack_size, is_flagged: false }
}

// A count that's too high can leave a shelf short, but never sends out stock that won't fit.
pub proof fn fuller_shelf_never_picks_more(
  fewer: Units,
  more: Units,
  capacity: Units,
  pack_size: PackSize,
) {
  require fewer <= more
  claim pick_for(more, capacity, pack_size).cases <= pick_for(fewer, capacity, pack_size).cases
}
