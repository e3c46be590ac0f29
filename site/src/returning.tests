// However a player comes to a room, it has the moves that any tab last saved.
import test_tabs { BrowserTab, css, open_tab, role }
import ./playing { open_room, play, text_of, wait_for_room }

with test_tabs

fn play_in_another_tab(slug: Str, letters: Str) {
  other = open_room(slug)
  play(other, letters)
  other.close()
}

fn choose_first_lesson(tab: BrowserTab) {
  tab.click("Choose a room")
  tab.click(role(:tab, "Training"))
  tab.click(css(".door:first-child"))
  wait_for_room(tab)
}

test "a room that's chosen from the workshop has the moves of another tab" {
  set_time_limit(120s)
  tab = open_tab("/?workshop=draw")
  play_in_another_tab("training-1", "RDRD")
  choose_first_lesson(tab)
  expect text_of(tab, "#moves") == "4"
  play(tab, "R")
  expect tab.count(css(".result .earned")) == 3
}

test "going Back from the workshop shows the moves that another tab has added" {
  set_time_limit(120s)
  tab = open_room("dock-11")
  play(tab, "L")
  tab.click("Copy to the workshop")
  play_in_another_tab("dock-11", "RDUURR")
  tab.back()
  expect text_of(tab, "#moves") == "7"
  play(tab, "DDL")
  expect text_of(tab, "#moves") == "10" and tab.count(css(".result .earned")) == 2
}

test "going Back from the workshop leaves nothing to redo" {
  set_time_limit(120s)
  tab = open_room("dock-11")
  play(tab, "DU")
  tab.press("z")
  tab.click("Copy to the workshop")
  tab.back()
  expect text_of(tab, "#moves") == "1"
  tab.press("y")
  expect text_of(tab, "#moves") == "1"
  tab.press("z")
  expect text_of(tab, "#moves") == "0"
}
