// Playing a draft from the workshop.
import test_tabs { css, open_tab, wait }
import ./page_helpers {
  click_square, draft_in, is_drawn, my_rooms_in, open_draft, paste_draft, play, text_of,
}
import ./rooms_as_text { ring_room, unbent_room }

with test_tabs

test "a draft that wouldn't pass can be cleared, with no score, and is then as it was drawn" {
  set_time_limit(120s)
  tab = open_draft(unbent_room)
  tab.click("Try")
  expect tab.count(css(".forecast")) == 1 and text_of(tab, ".scoreboard dd") == "0 | 0/2"
  play(tab, "DD")
  expect text_of(tab, "#verdict") == "It took 2 moves." and tab.count(css(".stars")) == 0
  tab.click("Back to drawing")
  expect draft_in(tab) == unbent_room and tab.is_disabled("Undo") and my_rooms_in(tab) == []
  for key in ["gyroscope-scores", "gyroscope-moves"] { expect tab.stored(:local, key) is none }
}

test "a trial has undo, redo, restart and clicks, but no hint or solution" {
  set_time_limit(120s)
  tab = open_draft(unbent_room)
  tab.press("t")
  expect not tab.is_visible("Hint") and not tab.is_visible("Solution")
  click_square(tab, 4, 1)
  for key in ["h", "v"] { tab.press(key) }
  wait(2s)
  expect tab.count(css(".signpost")) == 0 and text_of(tab, ".commentary") == ""
  var counts = List<Text>()
  for key in ["down", "z", "y", "r"] {
    tab.press(key)
    counts.push(text_of(tab, "#moves"))
  }

  expect counts == ["2", "1", "2", "0"]
}

test "a draft with nothing to do, or too few pads, can still be played" {
  set_time_limit(120s)
  (rows, forecasts) =
    each(("###### #@...# ######", 0), ("###### #@.O.# ######", 1), ("###### #@.o.# ######", 1))
  tab = open_draft(rows)
  tab.click("Try")
  play(tab, "R")
  expect tab.count(css(".forecast")) == forecasts
  play(tab, "R")
  expect is_drawn(tab, ".keeper", 3, 1) and tab.count(css(".result")) == 0
}

test "each trial starts afresh, from the latest draft" {
  set_time_limit(120s)
  tab = open_draft(unbent_room)
  for key in ["t", "down", "t"] { tab.press(key) }
  paste_draft(tab, ring_room)
  tab.click("Try")
  expect text_of(tab, ".scoreboard dd") == "0 | 2/3" and tab.is_disabled("Undo")
  tab.back()
  expect draft_in(tab) == ring_room
}

test "a draft with no keeper can't be tried, even by its address" {
  tab = open_draft("##### #.r_# #####")
  tab.press("t")
  expect tab.is_disabled("Try")
  tab.visit("/?workshop=try")
  expect tab.address() == "/?workshop=draw" and draft_in(tab) == "##### #.r_# #####"
}

test "trying a copy of a room leaves that room's moves and score alone" {
  set_time_limit(120s)
  tab = open_tab("/")
  play(tab, "U")
  tab.click("Copy to the workshop")
  tab.click("Try")
  play(tab, "RDRDR")
  expect text_of(tab, "#verdict") == "It took 5 moves." and text_of(tab, "#total-stars") == "0"
  tab.click("Back to drawing")
  tab.back()
  page_helpers.wait_for_room(tab)
  expect text_of(tab, ".scoreboard dd") == "1 | 9 | 5 | 11/13"
}
