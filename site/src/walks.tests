import ./grid { parse_moves }
import ./helpers { sketch }

test "a walk goes round crates and walls, and can't get behind them" {
  room = sketch("@o.#. ...o.")
  walks = reach(room.floor, room.layout)
  expect walks.size == 5
  expect walks.get(Cell { x: 2, y: 0 }) == parse_moves("DRRU")
  expect walks.get(Cell { x: 4, y: 0 }) is none
}
