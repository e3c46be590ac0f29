import test_tabs { BrowserTab, css, open_tab, wait }
import ./catalog
import ./grid { Cell }
import ./page_helpers { click_square, on_square, open_room, play, shows, text_of, wait_for_room }
import ./zones { RoomId, Zone }

with test_tabs

test "Enter leads from a cleared room to the next, which starts afresh" {
  tab = open_tab("/")
  play(tab, "RDRDR")
  tab.press("enter")
  wait_for_room(tab)
  expect tab.address() == "/?room=training-2" and text_of(tab, "h2") == "Left and right"
  expect text_of(tab, ".scoreboard dd") == "0 | 11 | 7 | 1/3" and tab.is_disabled("Undo")
  tab.back()
  wait_for_room(tab)
  expect text_of(tab, "h2") == "One good shove"
}

test "a generated room is cleared on the page by its recorded solution" {
  set_time_limit(120s)
  id = RoomId { zone: each(Zone.all), number: 3 }
  solution = catalog.room_for(id).solution
  tab = open_room(id.slug())
  for direction in solution { tab.press(direction.name) }
  expect text_of(tab, "#verdict") == "{solution.size} moves. It can't be done in fewer."
  expect tab.count(css(".pad:not(.filled)")) == 0
}

// Whether there's one of these for each square, and no other.
fn covers(tab: BrowserTab, piece: Str, squares: [Cell]) -> Bool {
  places = squares.map(it => on_square(it.x, it.y))
  tab.count(css(piece)) == squares.size
    and tab.count(css("{piece}:is({places.join(", ")})")) == squares.size
}

// catalog.tests pins the rooms in native code, and the page makes them in JavaScript.
test "an address opens the room that's pinned for it" {
  set_time_limit(120s)
  id = RoomId { zone: each(Zone.all), number: 1 }
  room = catalog.room_for(id)
  tab = open_room(id.slug())
  expect shows(tab, room.start)
  expect covers(tab, ".tile", room.floor.open_cells()) and covers(tab, ".pad", room.pads)
  expect text_of(tab, "#perfect") == "{room.solution.size}"
}

test "an address that names no room says so, and no room is played behind it" {
  tab = open_tab("/?room={each("attic-1", "training-7", "dock-0", "")}")
  expect text_of(tab, "h2") == "There's no such room" and tab.count(css(".board")) == 0
  for key in ["right", "n", "p"] { tab.press(key) }
  tab.click("Go to your last room")
  expect text_of(tab, "#moves") == "0"
  expect text_of(tab, "h2") == "One good shove" and tab.is_disabled("Go back a room")
}

test "skipping rooms faster than they're made ends in the last one" {
  tab = open_room("training-5")
  for key in ["n", "n", "n", "p"] { tab.press(key) }
  wait_for_room(tab)
  expect tab.title() == "Loading Dock 1 · The Gyroscope Warehouse"
  expect tab.count(css(".crate")) == 3
}

test "keys that are pressed while a room is being made don't play the last one" {
  tab = open_tab("/")
  tab.press("n")
  expect tab.has_text(css(".stage"), "Stacking crates…")
  play(tab, "R")
  tab.press("p")
  wait_for_room(tab)
  expect text_of(tab, "#moves") == "0"
}

test "a walk doesn't go on unseen while the next room is being made" {
  tab = open_tab("/")
  click_square(tab, 9, 5)
  for key in ["n", "p"] { tab.press(key) }
  wait(2s)
  expect text_of(tab, "#moves") == "1"
}

test "whatever is under way in a room ends as the player leaves it" {
  set_time_limit(120s)
  tab = open_tab("/")
  (under_way, moves) = each(("hint", "0"), ("playback", "0"), ("walk", "1"))
  match under_way {
    "hint" => tab.press("h")
    "playback" => tab.press("v")
    else => click_square(tab, 9, 5)
  }

  for key in ["n", "p"] { tab.press(key) }
  at_once = tab.screen()
  wait(10s)
  expect tab.screen() == at_once and text_of(tab, "#moves") == moves
}

test "there's no room before the first of a zone" {
  tab = open_room("dock-1")
  expect tab.is_disabled("Go back a room")
  tab.press("p")
  expect tab.address() == "/?room=dock-1" and tab.count(css(".board")) == 1
}

test "the last room of a zone leads on to the next zone, and the Vault's to the Loading Dock" {
  set_time_limit(120s)
  (last, next) = each(("dock-99999", "Stockroom 1"), ("vault-99999", "Loading Dock 1"))
  tab = open_room(last)
  tab.press("n")
  wait_for_room(tab)
  expect tab.title() == "{next} · The Gyroscope Warehouse"
}
