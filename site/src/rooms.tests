import ./grid { parse_moves }
import ./helpers { sketch }

fn room_of(rows: Str, solution: Str) -> Room? {
  drawn = sketch(rows)
  Room.checked(drawn.floor, drawn.pads, drawn.layout, parse_moves(solution))
}

test "a room needs a solution that clears it" {
  expect room_of("@.r ..O .._", "RR") is not none
  expect room_of("@.r ..O .._", "R") is none
  expect room_of("@.r ..O _..", "RR") is none
  expect room_of("@.r ..O .._", "URR") is none
}

test "a room needs a pad for each crate, and something to do" {
  expect room_of("@.r ..O _._", "RR") is none
  expect room_of("@.R ..O ...", "") is none
}

test "a solution without a bent chain isn't good enough" {
  expect room_of("@oO_", "R") is none
  expect room_of("@r ._", "R") is none
  expect room_of("@oR .._", "R") is none
}

test "a second star takes fewer moves than the target, and a third takes the fewest" {
  room = room_of("@.r ..O .._", "RR") else panic("the room is sound")
  expect room.target() == 5
  expect [2, 3, 4, 5, 60].map(moves => room.stars(moves)) == [3, 2, 2, 1, 1]
}
