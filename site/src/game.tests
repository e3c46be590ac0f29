import test_tabs { css, open_tab }
import ./page_helpers { is_drawn, open_room, play, text_of }

with test_tabs

test "undo puts back a whole chain, and redo makes it again" {
  tab = open_tab("/")
  expect tab.is_disabled("Undo") and tab.is_disabled("Redo") and tab.is_disabled("Restart")
  play(tab, "R")
  expect text_of(tab, ".scoreboard dd") == "1 | 9 | 5 | 12/13"
  expect tab.has_text(css(".commentary"), "moved")
  tab.click("Undo")
  expect text_of(tab, ".scoreboard dd") == "0 | 9 | 5 | 11/13"
  expect is_drawn(tab, ".keeper", 1, 4) and is_drawn(tab, ".crate:has(.counterclockwise)", 3, 4)
  expect not tab.has_text(css(".commentary"), "moved")
  tab.press("y")
  expect text_of(tab, "#moves") == "1" and is_drawn(tab, ".crate", 7, 2)
}

test "a blocked move leaves nothing to undo, and a new move leaves nothing to redo" {
  tab = open_tab("/")
  play(tab, "L")
  expect tab.is_disabled("Undo")
  play(tab, "U")
  tab.press("z")
  play(tab, "L")
  expect tab.is_enabled("Redo")
  play(tab, "D")
  expect tab.is_disabled("Redo")
}

test "a restart can be undone, even if its key was pressed twice" {
  tab = open_tab("/")
  play(tab, "RDR")
  tab.press("r")
  tab.press("r")
  expect text_of(tab, "#moves") == "0"
  tab.press("z")
  expect text_of(tab, "#moves") == "3"
}

test "the shortest way earns three stars, and then the keeper stands still" {
  tab = open_tab("/")
  play(tab, "RDRD")
  expect tab.count(css(".result")) == 0
  play(tab, "RLL")
  expect text_of(tab, "#verdict") == "5 moves. It can't be done in fewer."
  expect text_of(tab, "#feats") == "2 pushes, 5 bends, and a longest chain of 11."
  expect tab.count(css(".result .earned")) == 3 and text_of(tab, "#moves") == "5"
}

test "a count below the target earns two stars, and one that only equals it earns one" {
  tab = open_tab("/")
  play(tab, "UDRDRDR")
  expect text_of(tab, "#verdict") == "7 moves beats 9. Can you find the way in 5?"
  expect tab.name_of(css(".result .stars")) == "2 of 3 stars" and tab.count(css(".count.over")) == 0
  tab.click("Restart")
  play(tab, "UDUDRDRDR")
  expect text_of(tab, "#verdict") == "9 moves. Do it in fewer than 9 for a second star."
  expect tab.count(css(".result .earned")) == 1 and tab.count(css(".count.over")) == 1
}

test "the line under the board says how to move, but only at the start of the first room" {
  tab = open_tab("/")
  advice = "Use the arrow keys, or click where you want to go."
  expect text_of(tab, ".commentary") == advice
  for key in ["w", "s", "d", "s", "a"] { tab.press(key) }
  for _ in 0..4 { tab.press("z") }
  expect text_of(tab, ".commentary") == ""
  tab.press("z")
  expect text_of(tab, ".commentary") == advice
  expect text_of(open_room("training-2"), ".commentary") == ""
}
