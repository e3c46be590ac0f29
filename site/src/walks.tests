import ./grid { parse_moves }
import ./helpers { sketch }

test "a walk goes round crates and walls, and can't get behind them" {
  room = sketch("@o.#. ...o.")
  walks = reach(room.floor, room.layout)
  expect walks.size == 5
  expect walks.get(Cell { x: 2, y: 0 }) == parse_moves("DRRU")
  expect walks.get(Cell { x: 4, y: 0 }) is none
}

fn tap(rows: Str, x: Int, y: Int) -> List<Direction> {
  room = sketch(rows)
  moves_for_tap(room.floor, room.layout, Cell { x, y })
}

test "a tap pushes a near crate, walks up to a far one, and ignores what can't be reached" {
  expect tap("@o.. ....", 1, 0) == parse_moves("R")
  expect tap("@..o ....", 3, 0) == parse_moves("RR")
  expect tap("@.#o", 3, 0) == [] and tap("@.#.", 3, 0) == [] and tap("@.#.", 2, 0) == []
  expect tap("@.", 0, 0) == []
}
