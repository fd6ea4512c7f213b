test "a gap is rounded down to whole cases" {
  expect pick_for(0, 30, 12) == Pick { cases: 2, room_left: 6, is_flagged: false }
  expect pick_for(6, 30, 12) == Pick { cases: 2, room_left: 0, is_flagged: false }
  expect pick_for(7, 30, 12) == Pick { cases: 1, room_left: 11, is_flagged: false }
  expect pick_for(18, 30, 12) == Pick { cases: 1, room_left: 0, is_flagged: false }
}

test "a case that wouldn't fit is held back" {
  expect pick_for(19, 30, 12) == Pick { cases: 0, room_left: 11, is_flagged: false }
  expect pick_for(0, 10, 12) == Pick { cases: 0, room_left: 10, is_flagged: false }
}

test "a full shelf isn't flagged, and one unit more is" {
  expect pick_for(30, 30, 12) == Pick { cases: 0, room_left: 0, is_flagged: false }
  expect pick_for(31, 30, 12) == Pick { cases: 0, room_left: 0, is_flagged: true }
}

test "the largest numbers don't overflow" {
  most = Int.max_value()
  expect pick_for(0, most, 1).cases == most
  expect pick_for(1, most, most).cases == 0
  expect pick_for(most, 0, most).is_flagged
}

test "it picks what someone would who added cases until the next didn't fit" {
  (units, capacity, pack_size) = (each(0..=14), each(0..=12), each(1..=5))
  var level = units, cases = 0
  while level + pack_size <= capacity {
    level += pack_size
    cases += 1
  }

  expect pick_for(units, capacity, pack_size).cases == cases
}
