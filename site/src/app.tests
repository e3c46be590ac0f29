import test_tabs { BrowserTab, css, open_tab, role, wait }
import ./page_helpers {
  check_draft, is_drawn, open_on_touch_screen, open_room, paste_draft, play, text_of,
}
import ./rooms_as_text

with test_tabs

test "the first room is drawn as its lesson has it" {
  tab = open_tab("/")
  expect tab.count(css(".tile")) == 50 and tab.count(css(".crate")) == 13
  expect tab.count(css(".pad")) == 13 and tab.count(css(".pad.filled")) == 11
  expect is_drawn(tab, ".keeper", 1, 4)
  expect is_drawn(tab, ".crate:has(.timber)", 2, 4)
  expect is_drawn(tab, ".crate:has(.counterclockwise)", 3, 4)
  expect is_drawn(tab, ".crate:has(.clockwise)", 3, 2)
}

test "one key sends the whole snake along, and counts as one move" {
  tab = open_tab("/")
  tab.press("d")
  expect is_drawn(tab, ".keeper", 2, 4) and is_drawn(tab, ".crate", 7, 2)
  expect is_drawn(tab, ".crate:has(.counterclockwise)", 3, 3)
  expect tab.count(css(".pad.filled")) == 12 and text_of(tab, "#moves") == "1"
}

test "walking into a wall isn't a move" {
  tab = open_tab("/")
  play(tab, "LU")
  expect is_drawn(tab, ".keeper", 1, 3) and text_of(tab, "#moves") == "1"
}

test "the forecast follows the snake to its pad, and goes when the keeper steps away" {
  tab = open_tab("/")
  expect tab.attribute(css(".forecast .tip"), "transform") == "translate(750 280) rotate(0)"
  play(tab, "U")
  expect tab.count(css(".forecast")) == 0
  play(tab, "DR")
  expect text_of(tab, ".commentary") == "11 crates moved round 5 bends."
  expect tab.count(css(".flash")) == 1
}

test "the whole board and the Undo button fit in the window" {
  set_time_limit(120s)
  (width, height) = each((360, 740), (820, 1100), (1280, 640))
  tab = open_room(each("training-1", "dock-1"))
  tab.resize(width, height)
  expect not tab.overflows_horizontally(css("html"))
  for box in [tab.bounding_box(css(".board")), tab.bounding_box("Undo")] {
    expect box.y + box.height <= F64(height)
  }

  expect tab.bounding_box(css(".board")).width >= 330.0
}

test "a phone shows the whole board and the help button" {
  set_time_limit(120s)
  tab = open_on_touch_screen()
  tab.resize(360, 740)
  for box in [tab.bounding_box(css(".board")), tab.bounding_box("How to play")] {
    expect box.x + box.width <= 360.0
  }
}

// The top bar grows with the number of stars, so this player has 1,200 of them.
fn store_many_scores(tab: BrowserTab) {
  bests = List.filled_by(400, i => `"dock-` + "{i + 1}" + `": {"moves": 9, "stars": 3}`)
  tab.store(:local, "gyroscope-scores", `{"bests": {` + bests.join(", ") + "}}")
  expect text_of(tab, "#total-stars") == "1200"
}

test "no screen is wider than its window, with a mouse or a finger" {
  set_time_limit(120s)
  tab = if each(true, false) { open_on_touch_screen() } else { open_tab("/") }
  store_many_scores(tab)
  match each("playing", "cleared", "picker", "help") {
    "cleared" => play(tab, "RDRDR")
    "picker" => {
      tab.click("Choose a room")
      tab.click(role(:tab, "Loading Dock"))
    }
    "help" => tab.click("How to play")
    else => {}
  }

  expect widths_too_narrow(tab) == []
}

// A layout is tightest just above the width at which it gives way to a narrower one.
fn widths_too_narrow(tab: BrowserTab) -> List<Int> {
  var too_narrow = List<Int>()
  for width in [320, 360, 375, 390, 412, 421, 481, 521, 541, 601, 641, 721, 901] {
    tab.resize(width, 700)
    if tab.overflows_horizontally(css("html, dialog")) { too_narrow.push(width) }
  }

  too_narrow
}

test "no screen of the workshop or a built room is wider than its window" {
  set_time_limit(120s)
  tab = if each(true, false) { open_on_touch_screen() } else { open_tab("/") }
  tab.visit("/?workshop=draw")
  paste_draft(tab, "############ #+r........# #RR........# ############")
  _ = check_draft(tab)
  tab.type("Name", "W".repeat(40))
  for button in [
    "Save",
    "Text",
    "Close",
    "Try",
    "Back to drawing",
    "Play it",
    "Choose a room",
    "Remove {"W".repeat(40)}",
  ] {
    tab.click(button)
    wait(1s)
    expect widths_too_narrow(tab) == []
  }
}

test "a phone shows the whole draft with its brushes and Undo, which stay put as it's resized" {
  set_time_limit(120s)
  tab = open_on_touch_screen("/?workshop=draw", size: (360, 740))
  undo = tab.bounding_box("Undo")
  button = each("Taller", "Shorter", "Wider", "Narrower")
  for _ in 0..3 { tab.tap(button) }
  expect tab.bounding_box("Undo") == undo and undo.y + undo.height <= 740.0
  expect not tab.bounding_box(css(".easel")).overlaps(tab.bounding_box(css(".commentary")))
}

test "each crate within reach has a forecast, and the one that's faced stands out" {
  tab = open_room("training-4")
  play(tab, "UUR")
  expect tab.count(css(".forecast")) == 2
  expect tab.attribute(css(".faint .tip"), "transform") == "translate(180 450) rotate(270)"
}

test "a knot is forecast as blocked, and trying it moves nothing" {
  tab = open_room("training-5")
  expect tab.attribute(css(".blocked .tip"), "transform") == "translate(350 300) rotate(0)"
  play(tab, "R")
  expect text_of(tab, ".commentary") == "That chain runs into itself, so none of it moves."
  expect text_of(tab, "#moves") == "0" and is_drawn(tab, ".keeper", 1, 2)
}

test "a rub is forecast, and then the wheel is drawn reversed" {
  tab = open_room("training-3")
  play(tab, "UUR")
  expect tab.attribute(css(".rub"), "transform") == "translate(250 100) rotate(0)"
  expect is_drawn(tab, ".crate:has(.clockwise)", 2, 1)
  play(tab, "U")
  expect is_drawn(tab, ".crate:has(.counterclockwise)", 3, 1) and tab.count(css(".sparks")) == 1
}

test "random clicks and reloads don't break the page" {
  set_time_limit(120s)
  open_tab("/").run_random_steps(40)
}

test "random clicks and reloads don't break the workshop" {
  set_time_limit(120s)
  page_helpers.open_draft(rooms_as_text.ring_room).run_random_steps(80)
}
