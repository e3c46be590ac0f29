// Sample rooms, and helpers that read and write a room as text. Nothing here opens a page.
import ./drawings { Drawing }
import ./grid { Cell, Floor }
import ./layouts { Layout }
import ./rooms { Room }
import ./sketches { Sketch }

// Reads a sketch whose rows are separated by spaces.
pub fn sketch(rows: Str) -> Sketch { sketches.parse(rows.replace(" ", "\n")) }

// Reads a drawing whose rows are separated by spaces.
pub fn drawing(rows: Str) -> Drawing {
  drawings.parse(rows.replace(" ", "\n")) catch _ { panic("that isn't a drawing") }
}

pub fn rows_of(drawn: Drawing) -> Text { drawn.text().replace("\n", " ") }

// Draws a layout as `sketch` reads it, without the pads.
pub fn draw(floor: Floor, layout: Layout) -> Text {
  draw_squares(floor, cell => mark(floor, layout, cell))
}

// Draws a room's start with its pads. A keeper who stands on a pad is a "+".
pub fn draw_room(room: Room) -> Text {
  draw_squares(room.floor, cell => {
    plain = mark(room.floor, room.start, cell)
    if not room.pads.has(cell) { return plain }
    match plain {
      "." => "_"
      "@" => "+"
      else => plain.upper_ascii()
    }
  })
}

fn draw_squares(floor: Floor, mark_of: fn(Cell) -> Text) -> Text {
  floor.cells().chunks(floor.width).map(row => row.map(mark_of).join("")).join(" ")
}

fn mark(floor: Floor, layout: Layout, cell: Cell) -> Text {
  if cell == layout.keeper { return "@" }
  crate = layout.crates.first_where(other => other.at == cell) else {
    return if floor.is_wall(cell) { "#" } else { "." }
  }

  match crate.spin {
    none => "o"
    some(:clockwise) => "r"
    some(:counterclockwise) => "l"
  }
}

// It can be cleared, but only by a way that's too long to search for.
pub const vast_room: Text = "############ #@.........# #.oooooooo.# #..........# #..........# "
  + "#.________.# #..........# #.rO_......# #..........# ############"

// One push to the right turns its ring, and clears it.
pub const ring_room = "##### #+r.# #RR.# #####"

// RDD and DRD both clear it, and only the second has a bent chain.
pub const tied_room = "###### #.@..# #._r.# #._r.# #....# ######"

// UDD and DUU both clear it, each with a bent chain, and Check finds the first.
pub const two_way_room = "##### #.rR# #.@_# #_r.# #...# #####"

// DD clears it with no bent chain. LDRD has one, but is longer.
pub const unbent_room = "###### #..@.# #._r.# #._r.# #....# ######"
