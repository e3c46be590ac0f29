import codec
import sha256
import ./attempts { replay }
import ./rooms_as_text { draw_room }
import ./search { solve }
import ./zones { lesson_count, parse_slug }

// Plays the solution without the room's own tally, and looks for a corner in a chain.
fn is_solved_with_a_bend(room: Room) -> Bool {
  var layout = room.start, has_bend = false
  for direction in room.solution {
    before = layout.crates.map(crate => crate.spin)
    chain = layout.push(room.floor, direction)
    if not chain.moves() { return false }
    for i in 1..chain.links.size {
      if before[chain.links[i - 1].crate] is not none { has_bend = true }
    }
  }

  has_bend and room.pads.all(pad => layout.has_crate(pad))
}

// This takes in every lesson, and as many rooms of each other zone.
test "a room's solution clears it with a bent chain, and none is shorter" {
  set_time_limit(120s)
  room = room_for(RoomId { zone: each(Zone.all), number: each(1..=lesson_count) })
  expect is_solved_with_a_bend(room)
  :solved(way) = solve(room.floor, room.pads, room.start, 100000) else panic("it can be solved")
  expect way.size == room.solution.size
}

test "the last room of each zone can be made" {
  set_time_limit(120s)
  zone = each(Zone.all)
  expect is_solved_with_a_bend(room_for(RoomId { zone, number: zone.room_count() }))
}

test "a room in the Snake Pit ends with a push of at least ten crates" {
  set_time_limit(120s)
  room = room_for(RoomId { zone: :snakepit, number: each(1..=4) })
  expect replay(room.floor, room.start, room.solution).tally.last_chain >= 10
}

// Saved scores and shared links name a room by its address, so the tests below pin what each
// address gives. If one fails, undo the change, and put the new rooms in a new zone at the end of
// the table.

// The room at this address, and the length of its solution, which decides its stars.
fn room_at(slug: Str) -> (Text, Int) {
  room = room_for(parse_slug(slug) else panic("the address names no room"))
  (draw_room(room), room.solution.size)
}

test room_at {
  "training-1"      => ("########### ##.......## #..ROR._..# #..O.O.O..# #@oL.LOL..# #.........# ##..oO_..## ###########", 5)
  "training-2"      => ("######## #._..### #.O....# #.r..l_# #..@...# ########", 7)
  "training-3"      => ("####### ##r...# #..O..# #.._..# #@...## #######", 11)
  "training-4"      => ("####### #.....# #._oR.# #.O#O.# #@ROR.# #.....# #######", 4)
  "training-5"      => ("####### ##....# #@oOR.# #..RR.# #.._..# #....## #######", 7)
  "training-6"      => ("########## #...@..### #.o.ROR..# #..._.O..# #..oL.O._# ##....LOL# ##########", 10)
  "dock-1"          => ("####### ##l...# #._l__# #..o..# #..@..# #.....# #######", 8)
  "dock-99999"      => ("####### #..r..# #...o_# #@.o_.# #..#_.# ##....# #######", 10)
  "stockroom-1"     => ("######## #......# #.+#.#.# #...r#.# #..O_l.# #.._l.## ########", 17)
  "stockroom-99999" => ("######## #.._...# #l@.##.# #.l..#.# #_o....# #L_....# ########", 12)
  "snakepit-1"      => ("########## #........# #_....#..# #O#.#..@.# #O.O..#o.# #OL_OOo.r# #RR..##._# ##########", 9)
  "snakepit-99999"  => ("########## #....@_OL# #...._l#O# #...##.#O# #...##..O# #.#...#.O# #..o.OOOL# ##########", 20)
  "vault-1"         => ("######### ##.....## ##.#_@..# #..O_##.# #.##O__.# #.#..rl.# #...ll..# #########", 17)
  "vault-99999"     => ("######### ##....._# #..#.r..# #...#+O_# #..l.R#.# #..l.##.# #...R...# #########", 16)
}

// A small change to the generator's taste may only show in one room out of many.
test "the first 24 rooms of each zone stay as they are" {
  set_time_limit(120s)
  (zone, digest) = each(
    ("dock", "09fe4362d125097a"),
    ("stockroom", "2d7ddce5e62052cb"),
    ("snakepit", "4a6ecba42702eff6"),
    ("vault", "f232c86044b81c2e"),
  )

  var hash = sha256.Sha256.new()
  for number in 1..=24 {
    (drawing, moves) = room_at("{zone}-{number}")
    hash.add("{drawing} {moves}")
  }

  expect codec.hex(hash.digest()[..8]) == digest
}

fn numbers_in(recipe: Recipe) -> Text {
  Recipe { width, height, blocks, crates, strays, min_span, effort, .. } = recipe
  Recipe { min_moves, min_pushes, max_pushes, min_finale, min_rubs, .. } = recipe
  "{width}x{height} {blocks} {crates} {strays} {min_span} {effort}, "
    + "{min_moves} {min_pushes}-{max_pushes} {min_finale} {min_rubs}"
}

// A limit that's moved by one may spare all the rooms above, and still change later ones.
test "the recipes stay as they are" {
  expect numbers_in(dock) == "5x5 4 3 2 0 3000, 7 3-4 2 0"
  expect numbers_in(stockroom) == "6x5 6 4 2 0 10000, 11 5-6 3 2"
  expect numbers_in(snakepit) == "8x6 9 12 2 11 6000, 9 3-5 10 0"
  expect numbers_in(vault) == "7x6 11 6 3 8 25000, 15 7-11 4 2"
}
