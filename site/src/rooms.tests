import ./grid { parse_moves }
import ./rooms_as_text { sketch, tied_room, two_way_room }

fn room_of(rows: Str, solution: Str) -> Room? {
  drawn = sketch(rows)
  Room.checked(drawn.floor, drawn.pads, drawn.layout, parse_moves(solution))
}

test "a room needs a solution that clears it" {
  expect room_of("@.r ..O .._", "RR") is not none
  expect room_of("@.r ..O .._", "R") is none
  expect room_of("@.r ..O _..", "RR") is none
  expect room_of("@.r ..O .._", "URR") is none
}

test "a room needs a pad for each crate, and something to do" {
  expect room_of("@.r ..O _._", "RR") is none
  expect room_of("@.R ..O ...", "") is none
}

test "a solution without a bent chain isn't good enough" {
  expect room_of("@oO_", "R") is none
  expect room_of("@r ._", "R") is none
  expect room_of("@oR .._", "R") is none
}

test "a second star takes fewer moves than the target, and a third takes the fewest" {
  room = room_of("@.r ..O .._", "RR") else panic("the room is sound")
  expect room.target() == 5
  expect [2, 3, 4, 5, 60].map(moves => room.stars(moves)) == [3, 2, 2, 1, 1]
}

test "only a perfect way with a bent chain can take the solution's place" {
  room = room_of(tied_room, "DRD") else panic("the room is sound")
  expect room.with_solution(parse_moves("DRD")) == room

  // One has no bend, one is slower, one is blocked, and the others don't clear the room.
  for way in ["RDD", "LRDRD", "UDRD", "UDR", "DRU", "DR", ""] {
    expect room.with_solution(parse_moves(way)) is none
  }
}

test "another perfect way changes the solution, and not the counts" {
  room = room_of(two_way_room, "UDD") else panic("the room is sound")
  own = room.with_solution(parse_moves("DUU")) else panic("the way is sound")
  expect own.solution == parse_moves("DUU") and own.target() == 6
  expect own.with_solution(room.solution) == room
}
