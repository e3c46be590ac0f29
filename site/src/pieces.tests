import test_tabs { BoundingBox, BrowserTab, becomes_true, css }
import ./page_helpers { on_square, open_room, play }

with test_tabs

fn middle(box: BoundingBox) -> (F64, F64) { (box.x + box.width / 2.0, box.y + box.height / 2.0) }

// The way that each arrow on the wheel in `place` runs round its hub, from its shaft to its head.
// It's measured on the screen, so it takes in the style sheet. There y grows downward.
fn arrows_in(tab: BrowserTab, place: Str) -> List<Text> {
  (hub_x, hub_y) = middle(tab.bounding_box(css("{place} .well")))
  shafts = tab.bounding_boxes(css("{place} .arc"))
  heads = tab.bounding_boxes(css("{place} .barb"))
  List.filled_by(heads.size, i => {
    ((from_x, from_y), (to_x, to_y)) = (middle(shafts[i]), middle(heads[i]))
    turn = (from_x - hub_x) * (to_y - hub_y) - (from_y - hub_y) * (to_x - hub_x)
    if turn > 0.0 { "right" } else if turn < 0.0 { "left" } else { "neither" }
  })
}

// A crate slides and its wheel flips over, so this waits for them to settle.
fn is_marked(tab: BrowserTab, place: Str, way: Str) -> Bool {
  becomes_true(5s, () => arrows_in(tab, place) == [way, way, way, way])
}

fn crate_at(x: Int, y: Int) -> Text { ".crate{on_square(x, y)}" }

test "a wheel turns a push the way that its arrows run" {
  tab = open_room("training-2")
  expect is_marked(tab, crate_at(2, 3), "right") and is_marked(tab, crate_at(5, 3), "left")

  // Both are shoved upward, so the right of the push is the right of the screen.
  play(tab, "LU")
  expect is_marked(tab, crate_at(3, 3), "right")
  play(tab, "DRRRU")
  expect is_marked(tab, crate_at(4, 3), "left")
}

test "a rub turns a wheel's arrows round, and undo turns them back" {
  tab = open_room("training-3")
  play(tab, "UUR")
  expect is_marked(tab, crate_at(2, 1), "right")
  play(tab, "U")
  expect is_marked(tab, crate_at(3, 1), "left")
  tab.press("z")
  expect is_marked(tab, crate_at(2, 1), "right")
}

test "the arrows in the legend run the way that its words say" {
  tab = open_room("training-1")
  for way in ["right", "left"] {
    expect tab.texts(css(".kind:has(.{way})")) == ["Turns the push {way}"]
    expect is_marked(tab, ".kind:has(.{way})", way)
  }
}
