import ./grid { Cell, Floor }
import ./layouts { Layout }
import ./sketches { Sketch }

// Reads a sketch whose rows are separated by spaces.
pub fn sketch(rows: Str) -> Sketch { sketches.parse(rows.replace(" ", "\n")) }

// Draws a layout as `sketch` reads it, without the pads.
pub fn draw(floor: Floor, layout: Layout) -> Text {
  floor.cells()
    .chunks(floor.width)
    .map(row => row.map(cell => mark(floor, layout, cell)).join(""))
    .join(" ")
}

fn mark(floor: Floor, layout: Layout, cell: Cell) -> Text {
  if cell == layout.keeper { return "@" }
  crate = layout.crates.first_where(other => other.at == cell) else {
    return if floor.is_wall(cell) { "#" } else { "." }
  }

  match crate.spin {
    none => "o"
    some(:clockwise) => "r"
    some(:counterclockwise) => "l"
  }
}
