import test_tabs { BrowserTab, css, open_tab }
import ./page_helpers {
  draft_in, open_draft, open_link, open_on_touch_screen, open_room, play, point_at_square, text_of,
  visit,
}
import ./rooms_as_text { ring_room, tied_room }

with test_tabs

// Presses the mouse near the corner of the first square, and drags it to each of the others.
fn drag(tab: BrowserTab, squares: [(Int, Int)]) {
  for i, (x, y) in squares {
    point_at_square(tab, x, y)
    if i == 0 { tab.pointer_down() }
  }

  tab.pointer_up()
}

test "the workshop opens from the list of rooms, with a blank draft at first" {
  tab = open_tab("/")
  tab.click("Choose a room")
  tab.click("Workshop")
  expect draft_in(tab) == "######## " + "#......# ".repeat(5) + "########"
  expect text_of(tab, ".commentary") == "0 crates, 0 pads and no keeper."
  expect tab.is_disabled("Undo") and tab.is_disabled("Skip to the next room")
}

test "each brush paints with the mouse, and the draft survives a reload" {
  set_time_limit(120s)
  tab = open_draft("###### #o...# #....# ######")
  for (brush, x, y) in [
    (Brush.floor, 1, 1), (:wall, 2, 1), (:pad, 3, 1), (:keeper, 4, 1), (:plain, 1, 2),
    (:clockwise, 2, 2), (:counterclockwise, 3, 2), (:pad, 3, 2), (:wall, 0, 1), (:floor, 0, 2),
  ] {
    tab.click(brush.label)
    drag(tab, [(x, y)])
  }

  tab.reload()
  expect draft_in(tab) == "###### #.#_@# #orL.# ######"
  expect text_of(tab, ".commentary") == "3 crates, 2 pads and a keeper."
}

test "only the left button paints" {
  tab = open_draft("##### #...# #####")
  tab.right_click(css(".easel"))
  expect draft_in(tab) == "##### #...# #####"
  tab.click(css(".easel"))
  expect draft_in(tab) == "##### #.#.# #####"
}

test "a quick drag misses no square, and is one change" {
  set_time_limit(120s)
  tab = open_draft("###### #....# #....# ######")
  drag(tab, [(1, 1), (4, 1), (4, 2)])
  tab.point_at(css(".easel"), 150.0, 250.0)
  expect draft_in(tab) == "###### ###### #...## ######"

  // This changes nothing, so there's nothing of it to undo.
  drag(tab, [(1, 1), (2, 1)])
  tab.click("Undo")
  expect draft_in(tab) == "###### #....# #....# ######" and tab.is_disabled("Undo")
  tab.click("Redo")
  expect draft_in(tab) == "###### ###### #...## ######"
}

test "dragging the keeper over crates leaves them be" {
  tab = open_draft("###### #+or.# ######")
  tab.click("Keeper")
  drag(tab, [(1, 1), (2, 1), (3, 1), (4, 1)])
  expect draft_in(tab) == "###### #_or@# ######"
}

test "a finger paints, and what it painted can be undone though the touch was canceled" {
  set_time_limit(120s)
  open_draft("###### #....# #....# ######").close()
  tab = open_on_touch_screen("/?workshop=draw")
  tab.tap("Pad")
  tab.finger_down(css(".easel"), 150.0, 150.0)
  tab.finger_move(css(".easel"), 350.0, 150.0)
  tab.finger_up()
  tab.finger_down(css(".easel"), 450.0, 250.0)
  tab.cancel_touch()
  expect draft_in(tab) == "###### #___.# #..._# ######"
  tab.tap("Undo")
  expect draft_in(tab) == "###### #___.# #....# ######"
}

test "resizing stops at the limits, and undo brings back what it cut off" {
  set_time_limit(120s)
  tab = open_draft(ring_room)
  for button in ["Narrower", "Shorter"] { tab.click(button) }
  expect draft_in(tab) == "#### #+r# ####"
    and tab.is_disabled("Narrower")
    and tab.is_disabled("Shorter")
  for _ in 0..2 { tab.click("Undo") }
  expect draft_in(tab) == ring_room
  for _ in 0..7 { tab.click("Wider") }
  for _ in 0..6 { tab.click("Taller") }
  expect text_of(tab, ".stepper output") == "12 | 10"
  expect tab.is_disabled("Wider") and tab.is_disabled("Taller")
}

test "starting a new draft can be undone and redone" {
  tab = open_draft(ring_room)
  tab.click("New")
  tab.click("Undo")
  expect draft_in(tab) == ring_room
  tab.click("Redo")
  expect text_of(tab, ".commentary") == "0 crates, 0 pads and no keeper."
}

test "a room's start is copied to the workshop as one change, and the room keeps its moves" {
  set_time_limit(120s)
  open_draft(tied_room).close()
  tab = open_room("vault-3")
  play(tab, "DD")
  tab.click("Copy to the workshop")
  expect draft_in(tab)
    == "######### #.._r.OR# #...o@#O# #.#.#.#_# #...#..O# #.......# #......## #########"
  tab.click("Undo")
  expect draft_in(tab) == tied_room
  visit(tab, "/?room=vault-3")
  expect text_of(tab, "#moves") == "2"
}

test "a built room is copied to the workshop as it was drawn" {
  tab = open_link(ring_room, "Ring")
  tab.click("Copy to the workshop")
  expect draft_in(tab) == ring_room
}

test "two tabs share the draft, and neither loses what it drew" {
  first = open_draft(ring_room)
  second = open_tab("/?workshop=draw")
  first.click("Narrower")
  second.click("Shorter")
  expect draft_in(first) == "#### #+r# ####"
  first.click("Undo")
  expect draft_in(second) == "#### #+r# #RR# ####"
}

test "a saved draft that can't be read gives way to a blank one" {
  tab = open_draft(ring_room)
  tab.store(:local, "gyroscope-draft", each(`"#@#"`, "7"))
  tab.reload()
  expect text_of(tab, ".stepper output") == "8 | 7"
}

test "a room can be drawn by keyboard alone" {
  set_time_limit(120s)
  tab = open_draft("##### #...# #...# #####")
  tab.focus("New")

  // The cursor stops at the wall, so the first two and the last arrow don't move it.
  for key in "left up 3 space 4 space right 6 enter down space 3 space left space 6 space down".words() {
    tab.press(key)
  }

  expect draft_in(tab) == ring_room
  expect text_of(tab, "#cursor-place") == "Column 1, row 2: clockwise on pad"
  tab.press("z")
  expect draft_in(tab) == "##### #+r.# #_R.# #####"
  tab.press("y")
  expect draft_in(tab) == ring_room
}

test "the cursor stays inside a draft that shrinks" {
  tab = open_draft("##### #...# #...# #####")
  play(tab, "RRD")
  for button in ["Narrower", "Shorter"] { tab.click(button) }
  for key in ["3", "space"] { tab.press(key) }
  expect draft_in(tab) == "#### #._# ####"
}

test "keys in the workshop don't reach the room that was left" {
  set_time_limit(120s)
  tab = open_tab("/")
  play(tab, "U")
  tab.click("Copy to the workshop")
  for key in ["up", "r", "z", "z", "v", "h", "n", "p"] { tab.press(key) }
  tab.back()
  expect text_of(tab, "#moves") == "1" and tab.is_visible("Solution")
}
