import ./attempts { replay }
import ./crates { Crate, Spin }
import ./grid { parse_moves }
import ./rooms_as_text { sketch }

test "a walk goes round crates and walls, and can't get behind them" {
  room = sketch("@o.#. ...o.")
  walks = reach(room.floor, room.layout)
  expect walks.size == 5
  expect walks.get(Cell { x: 2, y: 0 }) == parse_moves("DRRU")
  expect walks.get(Cell { x: 4, y: 0 }) is none
}

fn tap(rows: Str, x: Int, y: Int) -> List<Direction> {
  room = sketch(rows)
  moves_for_tap(room.floor, room.layout, Cell { x, y })
}

test "a tap pushes a near crate, walks up to a far one, and ignores what can't be reached" {
  expect tap("@o.. ....", 1, 0) == parse_moves("R")
  expect tap("@..o ....", 3, 0) == parse_moves("RR")
  expect tap("@.#o", 3, 0) == [] and tap("@.#.", 3, 0) == [] and tap("@.#.", 2, 0) == []
  expect tap("@.", 0, 0) == []
}

type Square = Int where 0 <= it < 20

test "a tap on a far square is a walk that's never blocked, and moves no crate" (
  crates: [(Square, Spin?); 5],
  target: Square,
) {
  var room = sketch("..... .@.#. .#... .....")
  squares = room.floor.cells()
  for (square, spin) in crates {
    if room.floor.is_open(squares[square]) { room.layout.add(Crate { at: squares[square], spin }) }
  }

  goal = squares[target]
  if distance(room.layout.keeper, goal) == 1 { return }
  walk = moves_for_tap(room.floor, room.layout, goal)
  end = replay(room.floor, room.layout, walk)
  expect end.moves == walk and end.layout.crates == room.layout.crates
  gap = if room.layout.has_crate(goal) { 1 } else { 0 }
  expect walk.is_empty() or distance(end.layout.keeper, goal) == gap
}

fn distance(a: Cell, b: Cell) -> Int { (a.x - b.x).abs() + (a.y - b.y).abs() }
