import test_tabs { BrowserTab, becomes_true, css, open_tab, wait }
import ./geometry { footprints }
import ./grid { parse_moves }
import ./page_helpers { is_drawn, keeper_in, open_room, play, reload, text_of, wait_for_room }

with test_tabs

fn ask_for_hint(tab: BrowserTab) -> Text {
  tab.click("Hint")
  expect becomes_true(30s, () => text_of(tab, ".commentary") != "Thinking…")
  text_of(tab, ".commentary")
}

test "a hint shows the walk to the next push, and shortens as it's followed" {
  tab = open_room("training-4")
  expect ask_for_hint(tab) == "Follow the green arrows, and push right."
  expect tab.count(css(".signpost")) == 4
  expect tab.attribute(css(".signpost.push"), "transform") == "translate(300 250) rotate(90)"
  play(tab, "UU")
  expect tab.count(css(".signpost")) == 2 and text_of(tab, "#moves") == "2"
  play(tab, "U")
  expect tab.count(css(".signpost")) == 0
}

test "a hint says when a crate is stuck for good" {
  tab = open_room("training-3")
  play(tab, "RRUU")
  expect ask_for_hint(tab) == "The room can't be cleared from here. Undo a few moves, or restart."
  tab.press("z")
  expect text_of(tab, ".commentary") == ""
  expect ask_for_hint(tab).starts_with("Follow the green arrows")
}

test "a hint that comes late isn't shown for another position or room" {
  tab = open_tab("/")
  tab.press("h")
  tab.press(each("up", "n"))
  wait(2s)
  wait_for_room(tab)
  expect tab.count(css(".signpost")) == 0 and text_of(tab, ".commentary") == ""
}

test "the solution plays through, earns nothing, and leaves the player's moves as they were" {
  tab = open_tab("/")
  play(tab, "U")
  tab.click("Solution")
  expect text_of(tab, "#moves") == "0"
  expect becomes_true(10s, () => text_of(tab, "#filled") == "13/13")
  expect text_of(tab, "#moves") == "5" and tab.count(css(".result")) == 0
  wait(3s)
  expect text_of(tab, "#moves") == "1" and is_drawn(tab, ".keeper", 1, 3)
  expect text_of(tab, "#total-stars") == "0" and tab.is_visible("Solution")
}

test "a key during the solution only stops it" {
  tab = open_tab("/")
  play(tab, "U")
  tab.press("v")
  wait(1s)
  expect tab.is_visible("Stop")
  tab.press(each("up", "z", "y", "v"))
  expect tab.is_visible("Solution")
  wait(1s)
  expect text_of(tab, ".scoreboard dd") == "1 | 9 | 5 | 11/13"
}

test "Restart during the solution keeps the player's moves, as the page says" {
  tab = open_tab("/")
  play(tab, "UD")
  tab.click("Solution")
  expect tab.has_text(css(".commentary"), "Your own moves are kept.")
  tab.click("Restart")
  expect tab.is_visible("Solution") and text_of(tab, "#moves") == "2"
}

test "the solution doesn't follow the player into the next room" {
  tab = open_tab("/")
  tab.press("v")
  tab.press("n")
  wait(2s)
  expect text_of(tab, ".scoreboard dd") == "0 | 11 | 7 | 1/3" and tab.is_visible("Solution")
}

test "a hint's arrows are put away while the solution plays" {
  tab = open_tab("/")
  expect ask_for_hint(tab) == "Follow the green arrows, and push right."
  tab.click("Solution")
  expect tab.count(css(".signpost")) == 0
  tab.click("Stop")
  expect tab.count(css(".signpost")) == 1
}

test "hints lead along the player's own way, and one for the way before it is withdrawn" {
  set_time_limit(120s)
  tab = open_room("dock-11")
  expect ask_for_hint(tab) == "Follow the green arrows, and push up."
  play(tab, "DUURRDDL")
  tab.press("r")
  expect tab.count(css(".signpost")) == 0 and text_of(tab, ".commentary") == ""
  expect ask_for_hint(tab) == "Follow the green arrows, and push down."
  reload(tab)
  expect ask_for_hint(tab) == "Follow the green arrows, and push down."
  for key in ["n", "p"] {
    tab.press(key)
    wait_for_room(tab)
  }

  expect ask_for_hint(tab) == "Follow the green arrows, and push down."
}

test "a hint is withdrawn when another tab keeps a way, even while it's being worked out" {
  set_time_limit(120s)
  tab = open_room("dock-11")
  if each(true, false) { _ = ask_for_hint(tab) } else { tab.press("h") }
  tab.store(:local, "gyroscope-way-dock-11", "DUURRDDL")
  expect becomes_true(30s, () => text_of(tab, ".commentary") == "")
  expect ask_for_hint(tab) == "Follow the green arrows, and push down."
}

test "a hint that walks back onto the recorded solution leads along it, however one gets there" {
  set_time_limit(120s)
  tab = open_room("dock-11")
  (kept, push, arrow) = each(("DUURRDDL", "down", "rotate(180)"), ("", "up", "rotate(0)"))
  play(tab, kept)
  for key in ["r", "left"] { tab.press(key) }
  line = "Follow the green arrows, and push {push}."
  expect ask_for_hint(tab) == line and tab.count(css(".signpost")) == 2
  expect tab.count(css(".signpost:not(.push)[transform$='rotate(90)']")) == 1
  tab.press(each("right", "r", "z"))
  expect text_of(tab, ".commentary") == line and tab.count(css(".signpost")) == 1
  expect tab.count(css(".signpost.push[transform$='{arrow}']")) == 1
}

test "a hint says when it finds no short way, and finds one after an undo" {
  set_time_limit(120s)
  tab = open_room("vault-1")
  play(tab, "LRLDD")
  expect ask_for_hint(tab) == "There's no short way out from here. Undo a few moves, or restart."
  expect tab.count(css(".signpost")) == 0
  tab.press("z")
  expect ask_for_hint(tab) == "Follow the green arrows, and push down."
  arrows = footprints(keeper_in(tab), parse_moves("URRRDDLLD"))
  expect tab.count(css(".signpost")) == 9
  for arrow in arrows { expect tab.count(css(".signpost[transform='{arrow}']")) == 1 }
}
