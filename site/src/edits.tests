import ./catalog
import ./rooms_as_text { draw_room, drawing, rows_of }
import ./zones { RoomId, Zone }

// Paints each of the eleven kinds of square in turn, and gives their marks afterward.
fn over_each_square(brush: Brush) -> Text {
  "#._@+oOrRlL".chars
    .map(mark => {
      "{rows_of(painted(drawing("#### #{mark}.# ####"), Cell { x: 1, y: 1 }, brush))[6..7]}"
    })
    .join("")
}

test over_each_square {
  :wall             => "###########"
  :floor            => "..........."
  :pad              => "___++OORRLL"
  :plain            => "ooOoOoOoOoO"
  :clockwise        => "rrRrRrRrRrR"
  :counterclockwise => "llLlLlLlLlL"
  :keeper           => "@@+@+@+@+@+"
}

test "placing the keeper moves the one that's there, and leaves their pad" {
  moved = painted(drawing("##### #+o.# #####"), Cell { x: 3, y: 1 }, :keeper)
  expect rows_of(moved) == "##### #_o@# #####"
}

test "the outer wall can't be painted, and trying doesn't take the keeper away" {
  before = drawing("##### #@o_# #####")
  (x, y) = each((0, 1), (4, 1), (2, 0), (2, 2), (-1, 1), (7, 9))
  expect painted(before, Cell { x, y }, each(Brush.all)) == before
}

test "resizing moves the right and bottom walls" {
  before = drawing("##### #@#o# #_r_# #####")
  expect rows_of(resized(before, 6, 5)) == "###### #@#o.# #_r_.# #....# ######"
  expect rows_of(resized(before, 4, 3)) == "#### #@## ####"
}

type Edit = paint(x: Width, y: Height, brush: Brush) | resize(Width, Height)

test "any run of edits leaves a drawing whose text reads back" (edits: List<Edit>) {
  var drawn = blank()
  for edit_made in edits {
    drawn = match edit_made {
      :paint(x, y, brush) => painted(drawn, Cell { x: x - 3, y: y - 2 }, brush)
      :resize(width, height) => resized(drawn, width, height)
    }
  }

  expect drawings.parse(drawn.text()) == drawn
}

test "a copy of a room has its start" {
  set_time_limit(120s)
  room = catalog.room_for(RoomId { zone: each(Zone.all), number: each(1..=3) })
  expect rows_of(copy_of(room)) == draw_room(room)
}
