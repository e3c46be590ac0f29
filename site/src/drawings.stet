// A room as a player draws it, which may not be playable yet, and its text.
import ./grid { Cell, Floor }
import ./sketches { Sketch, lay_floor, lay_out }
import ./squares { Square }

pub const min_width = 4
pub const max_width = 12
pub const min_height = 3
pub const max_height = 10

// These count the outer wall.
pub type Width = Int where min_width <= it <= max_width
pub type Height = Int where min_height <= it <= max_height

// The squares are in reading order.
pub type Drawing {
  pub readonly width: Width,
  pub readonly height: Height,
  pub readonly squares: List<Square>,
}
  claim @squares.size == @width * @height
  claim is_walled(@width, @height, @squares) and @squares.count(it => it.has_keeper()) <= 1

// Why some text isn't a drawing. Rows are numbered from 1.
pub type Flaw =
  | empty
  | unknown_mark(mark: Char, row: Int)
  | uneven(row: Int)
  | too_wide_or_narrow(width: Int)
  | too_high_or_low(height: Int)
  | gap_in_wall
  | several_keepers

pub fn is_inside(width: Width, height: Height, cell: Cell) -> Bool {
  0 < cell.x < width - 1 and 0 < cell.y < height - 1
}

fn is_walled(width: Width, height: Height, squares: [Square]) -> Bool {
  claim result == every i, square in squares {
    square == :wall or is_inside(width, height, Cell { x: i % width, y: i / width })
  }

  for i, square in squares {
    if square != :wall and not is_inside(width, height, Cell { x: i % width, y: i / width }) {
      return false
    }
  }

  true
}

// This is the only way to make a Drawing.
pub fn Drawing.checked(width: Width, height: Height, squares: [Square]) -> Drawing {
  require squares.size == width * height
  claim succeeds
    == (is_walled(width, height, squares) and squares.count(it => it.has_keeper()) <= 1)
  claim if succeeds {
    result.width == width and result.height == height and result.squares == squares
  }

  if not is_walled(width, height, squares) { fail Flaw.gap_in_wall }
  if squares.count(it => it.has_keeper()) > 1 { fail Flaw.several_keepers }
  Drawing { width, height, squares }
}

pub fn Drawing.at(self, cell: Cell) -> Square {
  require 0 <= cell.x < @width and 0 <= cell.y < @height

  @squares[cell.y * @width + cell.x]
}

pub fn Drawing.floor(self) -> Floor { lay_floor(@width, @height, @squares) }

// Returns none if there's no keeper.
pub fn Drawing.sketch(self) -> Sketch? { lay_out(@width, @height, @squares) }

pub fn Drawing.text(self) -> Text {
  @squares.chunks(@width).map(row => row.map(it => "{Char(it.mark)}").join("")).join("\n")
}

// Reads what `text` writes, and ignores any space around the whole or its lines.
pub fn parse(text: Str) -> Drawing {
  rows = text.trim().lines().map(line => line.trim())
  first = rows.first() else fail Flaw.empty
  var squares = List<Square>()
  for i, row in rows {
    for mark in row.chars {
      square = Square.all.first_where(it => Char(it.mark) == mark)
      squares.push(square else fail Flaw.unknown_mark(mark, i + 1))
    }

    if row.size != first.size { fail Flaw.uneven(i + 1) }
  }

  width = Width.of(first.size) else fail Flaw.too_wide_or_narrow(first.size)
  height = Height.of(rows.size) else fail Flaw.too_high_or_low(rows.size)
  Drawing.checked(width, height, squares)
}
