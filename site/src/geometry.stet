// Where things are in the picture of a room. A square is 100 units wide.
import ./grid { Cell, Floor }

pub const square = 100

// Only this much of the outer wall is shown, to leave more of the screen for the floor.
const rim = 42

pub data Point { x: Int, y: Int }

pub fn center(cell: Cell) -> Point {
  Point { x: cell.x * square + square / 2, y: cell.y * square + square / 2 }
}

pub data Frame { left: Int, top: Int, width: Int, height: Int }

pub fn frame(floor: Floor) -> Frame {
  hidden = square - rim
  Frame {
    left: hidden,
    top: hidden,
    width: floor.width * square - 2 * hidden,
    height: floor.height * square - 2 * hidden,
  }
}
