import test_tabs { css, open_tab, role }
import ./page_helpers { open_room, play, text_of, wait_for_room }

with test_tabs

test "the picker shows each room's stars, and opens the one that's chosen" {
  tab = open_tab("/")
  play(tab, "UDRDRDR")
  tab.click("Choose a room")
  expect tab.count(css(".door")) == 6 and tab.count(css(".door .earned")) == 2
  expect tab.is_visible("Training 1, 2 stars") and text_of(tab, "#zone-stars") == "2 stars"
  tab.click(role(:tab, "Loading Dock"))
  expect tab.is_disabled("Earlier") and text_of(tab, "#zone-stars") == "0 stars"
  tab.click("Later")
  tab.click("Loading Dock 48, 0 stars")
  wait_for_room(tab)
  expect tab.count(role(:dialog)) == 0 and tab.address() == "/?room=dock-48"
}

test "the picker opens at the current room, and stops at the last" {
  tab = open_room("dock-99999")
  tab.press("l")
  expect text_of(tab, ".door[aria-current] strong") == "99999" and tab.is_disabled("Later")
  expect tab.count(css(".door")) == 15
}

test "keys don't move the keeper behind a dialog, and do again once it's closed" {
  tab = open_tab("/")
  tab.press("l")
  tab.press("d")
  tab.press("escape")
  expect text_of(tab, "#moves") == "0"
  tab.press("d")
  expect text_of(tab, "#moves") == "1"
}

test "Surprise me opens a room of the zone that's shown, and Training has no such button" {
  set_time_limit(120s)
  tab = open_tab("/")
  tab.click("Choose a room")
  expect not tab.is_visible("Surprise me")
  tab.click(role(:tab, "Stockroom"))
  tab.click("Surprise me")
  wait_for_room(tab)
  expect tab.count(role(:dialog)) == 0 and tab.address().starts_with("/?room=stockroom-")
  expect tab.title().starts_with("Stockroom ")
}
