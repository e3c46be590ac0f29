// Sets out a floor, its pads and its pieces, as a list of squares has them.
import ./crates { Crate }
import ./grid { Cell, Floor }
import ./layouts { Layout }
import ./squares { Square }

pub data Sketch { floor: Floor, pads: List<Cell>, layout: Layout }

// The squares are in reading order.
pub fn lay_floor(width: Size, height: Size, squares: [Square]) -> Floor {
  require squares.size == width * height

  var floor = Floor(width, height)
  for i, cell in floor.cells() { floor.set_open(cell, squares[i] != :wall) }
  floor
}

// Returns none if there's no keeper.
pub fn lay_out(width: Size, height: Size, squares: [Square]) -> Sketch? {
  require squares.size == width * height

  floor = lay_floor(width, height, squares)
  cells = floor.cells()
  keeper = try squares.find_where(square => square.has_keeper())
  var layout = Layout(cells[keeper]), pads = List<Cell>()
  for i, square in squares {
    if square.has_pad { pads.push(cells[i]) }
    if square.piece is some(:crate(spin)) { layout.add(Crate { at: cells[i], spin }) }
  }

  Sketch { floor, pads, layout }
}

// Reads one of the game's own drawings. drawings.stet reads a player's, which may be wrong.
pub fn parse(drawing: Str) -> Sketch {
  rows = drawing.lines()
  squares = rows.join("").bytes.map(mark => Square.from_mark(mark) else panic("that isn't a mark"))
  lay_out(rows[0].size, rows.size, squares) else panic("there's no keeper")
}
