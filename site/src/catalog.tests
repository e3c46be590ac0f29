import ./attempts { replay }
import ./helpers { draw }
import ./search { solve }

// Plays the solution without the room's own tally, and looks for a corner in a chain.
fn is_solved_with_a_bend(room: Room) -> Bool {
  var layout = room.start, has_bend = false
  for direction in room.solution {
    before = layout.crates.map(crate => crate.spin)
    chain = layout.push(room.floor, direction)
    if not chain.moves() { return false }
    for i in 1..chain.links.size {
      if before[chain.links[i - 1].crate] is not none { has_bend = true }
    }
  }

  has_bend and room.pads.all(pad => layout.has_crate(pad))
}

test "a room's solution clears it with a bent chain, and none is shorter" {
  set_time_limit(120s)
  room = room_for(RoomId { zone: each(Zone.all), number: each(1..=6) })
  expect is_solved_with_a_bend(room)
  :solved(way) = solve(room.floor, room.pads, room.start, 100000) else panic("it can be solved")
  expect way.size == room.solution.size
}

test "the last room of each zone can be made" {
  set_time_limit(120s)
  zone = each(Zone.all)
  expect is_solved_with_a_bend(room_for(RoomId { zone, number: zone.room_count() }))
}

// Saved scores and shared links rely on this.
test "a name always gives the same room" {
  room = room_for(RoomId { zone: :dock, number: 1 })
  expect draw(room.floor, room.start) == "####### ##l...# #..l..# #..o..# #..@..# #.....# #######"
}

test "a room in the Snake Pit ends with a push of at least ten crates" {
  set_time_limit(120s)
  room = room_for(RoomId { zone: :snakepit, number: each(1..=4) })
  expect replay(room.floor, room.start, room.solution).tally.last_chain >= 10
}
