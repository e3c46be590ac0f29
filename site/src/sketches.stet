// Sets out a floor, its pads and its pieces, as a list of squares has them.
import ./crates { Crate, Spin }
import ./grid { Cell, Floor }
import ./layouts { Layout }
import ./squares { Piece, Square }

pub data Sketch { floor: Floor, pads: List<Cell>, layout: Layout }

// The sketch has what each square has, in its place, and nothing else.
pub spec fn is_laid_from(sketch: Sketch, width: Size, height: Size, squares: [Square]) -> Bool {
  Sketch { floor, pads, layout } = sketch
  floor.width == width
    and floor.height == height
    and layout.is_on(floor)
    and pads.size == squares.count(square => square.has_pad)
    and layout.crates.size == squares.count(square => square.has_crate())
    and (any i, square in squares { square.has_keeper() and layout.keeper == floor.cells()[i] })
    and every i, square in squares {
      at = floor.cells()[i]
      floor.is_open(at) == (square != :wall)
        and pads.has(at) == square.has_pad
        and every spin: Spin? {
          layout.crates.has(Crate { at, spin }) == (square.piece == Piece.crate(spin))
        }
    }
}

// The squares are in reading order.
pub fn lay_floor(width: Size, height: Size, squares: [Square]) -> Floor {
  require squares.size == width * height
  claim result.width == width and result.height == height
  claim every i, square in squares { result.is_open(result.cells()[i]) == (square != :wall) }

  var floor = Floor(width, height)
  for i, cell in floor.cells() { floor.set_open(cell, squares[i] != :wall) }
  floor
}

// Returns none if there's no keeper.
pub fn lay_out(width: Size, height: Size, squares: [Square]) -> Sketch? {
  require squares.size == width * height
  claim (result is none) == every square in squares { not square.has_keeper() }
  claim if result is some(sketch) { is_laid_from(sketch, width, height, squares) }

  floor = lay_floor(width, height, squares)
  cells = floor.cells()
  keeper = try squares.find_where(square => square.has_keeper())
  var layout = Layout(cells[keeper]), pads = List<Cell>()
  for i, square in squares {
    invariant layout.keeper == cells[keeper]
    invariant pads.size == squares[..i].count(it => it.has_pad)
    invariant layout.crates.size == squares[..i].count(it => it.has_crate())
    invariant every pad in pads {
      any j in 0..i { pad == cells[j] and squares[j].has_pad }
    }

    invariant every crate in layout.crates {
      any j in 0..i {
        crate.at == cells[j] and squares[j].piece == Piece.crate(crate.spin)
      }
    }

    invariant every j in 0..i {
      if squares[j].has_pad { pads.has(cells[j]) }
    }

    invariant every j in 0..i {
      if squares[j].piece is some(:crate(spin)) { layout.crates.has(Crate { at: cells[j], spin }) }
    }

    if square.has_pad { pads.push(cells[i]) }
    if square.piece is some(:crate(spin)) { layout.add(Crate { at: cells[i], spin }) }
  }

  Sketch { floor, pads, layout }
}

// Reads a drawing that comes with the game. drawings.stet reads a player's, which may be wrong.
pub fn parse(drawing: Str) -> Sketch {
  rows = drawing.lines()
  squares = rows.join("").bytes.map(mark => Square.from_mark(mark) else panic("that isn't a mark"))
  lay_out(rows[0].size, rows.size, squares) else panic("there's no keeper")
}
