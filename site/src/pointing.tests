import test_tabs { BrowserTab, css, open_tab, wait }
import ./catalog
import ./grid { Cell }
import ./page_helpers {
  click_square, is_drawn, on_square, open_on_touch_screen, picture, point_in, text_of,
}
import ./zones

with test_tabs

test "a room can be cleared by clicks alone" {
  tab = open_tab("/")
  click_square(tab, 2, 4)
  click_square(tab, 3, 6)
  wait(1s)
  click_square(tab, 4, 6)
  expect text_of(tab, "#verdict") == "5 moves. It can't be done in fewer."
}

test "a walk counts each of its steps, and one undo takes it back" {
  tab = open_tab("/")
  click_square(tab, 9, 5)
  wait(2s)
  expect is_drawn(tab, ".keeper", 9, 5) and text_of(tab, "#moves") == "9"
  tab.press("z")
  expect is_drawn(tab, ".keeper", 1, 4) and tab.is_disabled("Undo")
}

test "a key takes over from a walk" {
  (key, moves) = each(("z", "0"), ("r", "0"), ("up", "2"), ("n", "0"))
  tab = open_tab("/")
  click_square(tab, 9, 5)
  tab.press(key)
  wait(2s)
  expect text_of(tab, "#moves") == moves
}

test "a swipe takes one step, unless it's canceled or a second finger joins in" {
  tab = open_on_touch_screen()
  board = css(".board")
  tab.finger_down(board, 300.0, 300.0)
  tab.finger_move(board, 320.0, 200.0)
  tab.finger_up()
  expect is_drawn(tab, ".keeper", 1, 3)

  tab.finger_down(board, 300.0, 300.0)
  tab.finger_move(board, 400.0, 300.0)
  tab.cancel_touch()
  tab.finger_down(board, 300.0, 300.0)
  tab.finger_down(board, 200.0, 300.0, finger: 2)
  tab.finger_move(board, 400.0, 300.0)
  tab.finger_up()
  tab.finger_up(finger: 2)
  wait(1s)
  expect text_of(tab, "#moves") == "1"

  tab.finger_down(board, 300.0, 300.0)
  tab.finger_move(board, 400.0, 280.0)
  tab.finger_up()
  expect is_drawn(tab, ".keeper", 2, 3)
}

test "a swipe steps the way that it goes" {
  tab = open_on_touch_screen()
  for (dx, dy, x, y) in [
    (0.0, 90.0, 1, 5), (90.0, 0.0, 2, 5), (-90.0, 0.0, 1, 5), (0.0, -90.0, 1, 4),
  ] {
    tab.finger_down(css(".board"), 300.0, 300.0)
    tab.finger_move(css(".board"), 300.0 + dx, 300.0 + dy)
    tab.finger_up()
    expect is_drawn(tab, ".keeper", x, y)
  }
}

test "the striped face of a wall doesn't light up the square below it" {
  tab = open_tab("/")
  tab.point_at(css(".board"), 450.0, 90.0)
  expect tab.count(css(".tile:hover")) == 0
  tab.point_at(css(".board"), 450.0, 110.0)
  expect tab.count(css(".tile:hover")) == 1
}

test "the square that's lit is the one that a click would go to" {
  set_time_limit(120s)
  tab = open_tab("/")
  floor = catalog.room_for(zones.first_room).floor

  // These are just inside each corner of each square of a column that has no crates or pads.
  for row in 0..floor.height {
    for (across, down) in [(3, 3), (97, 3), (3, 97), (97, 97)] {
      (x, y) = point_in(9, row, across: across, down: down)
      if not (60.0 < y < 740.0) { continue }
      tab.point_at(css(".board"), x, y)
      lit = if floor.is_open(Cell { x: 9, y: row }) { 1 } else { 0 }
      expect tab.count(css(".tile:hover")) == lit
      expect tab.count(css(".tile:hover{on_square(9, row)}")) == lit
    }
  }
}

// Puts a finger down near the left of a square, slides it right and lifts it.
fn slide_in_square(tab: BrowserTab, x: Int, y: Int, pixels: F64) {
  units_per_pixel = 100.0 / tab.bounding_box(css(".tile{on_square(x, y)} .concrete")).width
  (across, down) = point_in(x, y, across: 20)
  tab.finger_down(picture(), across, down)
  tab.finger_move(picture(), across + pixels * units_per_pixel, down)
  tab.finger_up()
  wait(1s)
}

test "a slide of 20 pixels is a tap, and one of 30 is a swipe" {
  tab = open_on_touch_screen()
  slide_in_square(tab, 1, 2, 20.0)
  expect text_of(tab, "#moves") == "2" and is_drawn(tab, ".keeper", 1, 2)
  tab.tap("Restart")
  slide_in_square(tab, 1, 2, 30.0)
  expect text_of(tab, "#moves") == "1" and is_drawn(tab, ".keeper", 2, 4)
}

test "only the left button pushes a crate" {
  tab = open_tab("/")
  crate = css(".crate{on_square(2, 4)}")
  tab.right_click(crate)
  expect text_of(tab, "#moves") == "0"
  tab.click(crate)
  expect text_of(tab, "#moves") == "1"
}
