import ./attempts { replay }
import ./crates { Crate, Spin }
import ./grid { parse_moves }
import ./rooms_as_text { sketch }

fn answer(rows: Str, limit: Int = 1000) -> Answer {
  room = sketch(rows)
  solve(room.floor, room.pads, room.layout, limit)
}

test "the search walks round to the side that a wheel needs" {
  expect answer("@.. .l_ ...") == :solved(parse_moves("RD"))
  expect answer("@.. .r_ ...") == :solved(parse_moves("DDRU"))
}

test "the search tells a hopeless room from one that it gave up on" {
  expect answer("o.@ .._") == :impossible
  expect answer("@...o._", limit: 3) == :too_far
  expect answer("@O") == :solved([])
}

// Tries every run of up to `moves` moves, and remembers nothing.
fn can_clear(floor: Floor, pads: [Cell], layout: Layout, moves: Int) -> Bool {
  if is_clear(layout, pads) { return true }
  moves > 0 and Direction.all.any(direction => {
    var next = layout
    next.push(floor, direction).moves() and can_clear(floor, pads, next, moves - 1)
  })
}

type Square = Int where 0 <= it < 16

test "no shorter way exists" (crates: [(Square, Spin?); 5], moves: [Direction; 7]) {
  var room = sketch(".... .@.. .... ....")
  for (square, spin) in crates {
    room.layout.add(Crate { at: room.floor.cells()[square], spin })
  }

  pads = replay(room.floor, room.layout, moves).layout.crates.map(crate => crate.at)
  :solved(way) = solve(room.floor, pads, room.layout, 100000) else panic("there is a way")
  expect is_clear(replay(room.floor, room.layout, way).layout, pads)
  expect way.is_empty() or not can_clear(room.floor, pads, room.layout, way.size - 1)
}

test "the search tells layouts apart by a single spin" {
  prints =
    ["@o", "@r", "@l", "l@"].map(rows => fingerprint(sketch(rows).floor, sketch(rows).layout))
  expect Set.of(prints).size == 4
}

fn bent_answer(rows: Str, moves: Int, limit: Int = 1000) -> Answer {
  room = sketch(rows)
  solve_with_bend(room.floor, room.pads, room.layout, moves, limit)
}

test "a way with a bend is found though one without got to the same layout first" {
  expect answer(".@.. ._r. ._r. ....") == :solved(parse_moves("RDD"))
  expect bent_answer(".@.. ._r. ._r. ....", 3) == :solved(parse_moves("DRD"))
}

test "the search for a bend keeps to its count, and says when it gave up" {
  rows = "..@. ._r. ._r. ...."
  expect bent_answer(rows, 4) == :solved(parse_moves("LDRD"))
  expect bent_answer(rows, 3) == :impossible
  expect bent_answer(rows, 4, limit: 5) == :too_far
  expect bent_answer("@o_", 50) == :impossible
}
