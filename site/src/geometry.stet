// Where things are in the picture of a room. A square is 100 units wide.
import ./chains { Chain, Link }
import ./grid { Cell, Direction, Floor }

pub const square = 100

// Only this much of the outer wall is shown, to leave more of the screen for the floor.
const rim = 42

pub data Point { x: Int, y: Int }

pub fn center(cell: Cell) -> Point {
  Point { x: cell.x * square + square / 2, y: cell.y * square + square / 2 }
}

pub data Frame { left: Int, top: Int, width: Int, height: Int }

pub fn frame(floor: Floor) -> Frame {
  hidden = square - rim
  Frame {
    left: hidden,
    top: hidden,
    width: floor.width * square - 2 * hidden,
    height: floor.height * square - 2 * hidden,
  }
}

pub fn Point.toward(self, direction: Direction, distance: Int) -> Point {
  Point { x: @x + direction.dx * distance, y: @y + direction.dy * distance }
}

pub fn Point.text(self) -> Text { "{@x} {@y}" }

// The transform that puts a shape at `at`, and turns it from pointing up to point this way.
pub fn placement(at: Point, direction: Direction) -> Text {
  "translate({at.text()}) rotate({Int(direction) * 90})"
}

// Where a chain's line stops: inside the square that it moves into, or at the edge that blocks it.
pub fn tip(chain: Chain) -> Point {
  center(chain.front()).toward(chain.last_heading(), if chain.moves() { -30 } else { -50 })
}

// An SVG path from the keeper's hands through each crate of a chain, with its corners rounded.
pub fn trail(chain: Chain) -> Text {
  var path = "M{center(chain.from).toward(chain.direction, 42).text()}"
  for link in chain.links {
    if not link.turns() { continue }
    corner = center(link.from)
    (before, after) = (corner.toward(link.shove, -24), corner.toward(link.heading, 24))
    path.add("L{before.text()}Q{corner.text()} {after.text()}")
  }

  path + "L{tip(chain).text()}"
}

// The middle of the wall that a link rubs past.
pub fn rub_point(link: Link) -> Point { center(link.from).toward(link.shove, square / 2) }

// The square under a point that's given as fractions of the picture's width and height.
pub fn cell_under(floor: Floor, across: F64, down: F64) -> Cell {
  shown = frame(floor)
  x = shown.left + (across * F64(shown.width)).to_int_clamped(0, shown.width)
  y = shown.top + (down * F64(shown.height)).to_int_clamped(0, shown.height)
  Cell { x: x / square, y: y / square }
}

// The placement of an arrow for each move of a walk, on the edge that the move crosses.
pub fn footprints(start: Cell, moves: [Direction]) -> List<Text> {
  var at = start, placements = List<Text>()
  for direction in moves {
    placements.push(placement(center(at).toward(direction, square / 2), direction))
    at = at.next(direction)
  }

  placements
}

// The squares on a straight line from one square to another, with both of those.
pub fn cells_along(from: Cell, to: Cell) -> List<Cell> {
  (dx, dy) = (to.x - from.x, to.y - from.y)
  steps = max(max(dx.abs(), dy.abs()), 1)
  List.filled_by(steps + 1, i => Cell {
    x: from.x + (2 * dx * i + steps).floor_div(2 * steps),
    y: from.y + (2 * dy * i + steps).floor_div(2 * steps),
  })
}
