// Reads a room from a drawing in text, with a character for each square.
//
//     #  wall      @  keeper      o  plain crate      r  clockwise      l  counterclockwise
//     .  floor     _  pad         A capital letter is a crate that stands on a pad.
import ./crates { Crate, Spin }
import ./grid { Cell, Floor }
import ./layouts { Layout }

pub data Sketch { floor: Floor, pads: List<Cell>, layout: Layout }

pub fn parse(drawing: Str) -> Sketch {
  rows = drawing.lines()
  var floor = Floor(rows[0].size, rows.size)
  squares = floor.cells().map(cell => (cell, rows[cell.y][cell.x]))
  (keeper, _) = squares.first_where(((_, mark)) => mark == '@') else panic("there's no keeper")
  var layout = Layout(keeper), pads = List<Cell>()
  for (cell, mark) in squares {
    floor.set_open(cell, mark != '#')
    if mark is '_' | 'O' | 'R' | 'L' { pads.push(cell) }
    match mark {
      'o' | 'O' => layout.add(Crate { at: cell })
      'r' | 'R' => layout.add(Crate { at: cell, spin: Spin.clockwise })
      'l' | 'L' => layout.add(Crate { at: cell, spin: Spin.counterclockwise })
      else => continue
    }
  }

  Sketch { floor, pads, layout }
}
