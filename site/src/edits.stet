// The ways to make a drawing, and to change one.
import ./drawings { Drawing, Height, Width, is_inside }
import ./grid { Cell }
import ./rooms { Room }
import ./squares { Piece, Square }

// `square` is what a brush leaves on bare floor.
pub table Brush    | label: Str                                 | caption: Str | square: Square {
  wall             | "Wall"                                     | "Wall"       | Square.wall
  floor            | "Floor"                                    | "Floor"      | Square.floor
  pad              | "Pad"                                      | "Pad"        | Square.pad
  keeper           | "Keeper"                                   | "Keeper"     | Square.keeper
  plain            | "Plain crate"                              | "Crate"      | Square.plain
  clockwise        | "Clockwise wheel, which turns right"       | "Right"      | Square.clockwise
  counterclockwise | "Counterclockwise wheel, which turns left" | "Left"       | Square.counterclockwise
}

// The digit that chooses it.
pub fn Brush.digit(self) -> Int { Int(self) + 1 }

// A pad and a piece share a square, and anything else replaces what was there.
fn Brush.over(self, was: Square) -> Square {
  match self {
    :wall | :floor => @square
    :pad => Square.holding(was.piece, true)
    else => Square.holding(@square.piece, was.has_pad)
  }
}

// Asks only for the squares inside the outer wall.
fn draw(width: Width, height: Height, square_at: fn(Cell) -> Square) -> Drawing {
  squares = List.filled_by(width * height, i => {
    cell = Cell { x: i % width, y: i / width }
    if is_inside(width, height, cell) { square_at(cell) } else { Square.wall }
  })

  Drawing.checked(width, height, squares) catch _ { panic("an edit made a second keeper") }
}

pub fn blank() -> Drawing { draw(8, 7, _ => :floor) }

pub fn copy_of(room: Room) -> Drawing {
  draw(room.floor.width, room.floor.height, cell => {
    if room.floor.is_wall(cell) { return :wall }
    crate = room.start.crates.first_where(it => it.at == cell).map(it => Piece.crate(it.spin))
    Square.holding(
      if cell == room.start.keeper { Piece.keeper } else { crate },
      room.pads.has(cell),
    )
  })
}

// The outer wall can't be painted. A keeper who's placed is taken from where they stood.
pub fn painted(drawing: Drawing, target: Cell, brush: Brush) -> Drawing {
  if not is_inside(drawing.width, drawing.height, target) { return drawing }
  draw(drawing.width, drawing.height, cell => {
    was = drawing.at(cell)
    if cell == target { return brush.over(was) }
    if brush == :keeper and was.has_keeper() { Square.holding(none, was.has_pad) } else { was }
  })
}

// Adds floor, or takes squares away, at the right and the bottom.
pub fn resized(drawing: Drawing, width: Width, height: Height) -> Drawing {
  draw(width, height, cell => {
    if is_inside(drawing.width, drawing.height, cell) { drawing.at(cell) } else { :floor }
  })
}
