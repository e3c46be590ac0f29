// However a player comes to a room, it has the moves that any tab last saved.
import test_tabs { BrowserTab, css, open_tab, role }
import ./attempts { replay }
import ./catalog
import ./grid { parse_moves }
import ./page_helpers { open_room, play, shows, text_of, wait_for_room }
import ./zones

with test_tabs

fn play_in_another_tab(slug: Str, letters: Str) {
  other = open_room(slug)
  play(other, letters)
  other.close()
}

fn choose_first_lesson(tab: BrowserTab) {
  tab.click("Choose a room")
  tab.click(role(:tab, "Training"))
  tab.click(css(".door:first-child"))
  wait_for_room(tab)
}

test "a room that's chosen from the workshop has the moves of another tab" {
  set_time_limit(120s)
  tab = open_tab("/?workshop=draw")
  play_in_another_tab("training-1", "RDRD")
  choose_first_lesson(tab)
  expect text_of(tab, "#moves") == "4"
  play(tab, "R")
  expect tab.count(css(".result .earned")) == 3
}

test "going Back from the workshop shows the moves that another tab has added" {
  set_time_limit(120s)
  tab = open_room("dock-11")
  play(tab, "L")
  tab.click("Copy to the workshop")
  play_in_another_tab("dock-11", "RDUURR")
  tab.back()
  expect text_of(tab, "#moves") == "7"
  play(tab, "DDL")
  expect text_of(tab, "#moves") == "10" and tab.count(css(".result .earned")) == 2
}

test "going Back from the workshop leaves nothing to redo" {
  set_time_limit(120s)
  tab = open_room("dock-11")
  play(tab, "DU")
  tab.press("z")
  tab.click("Copy to the workshop")
  tab.back()
  expect text_of(tab, "#moves") == "1"
  tab.press("y")
  expect text_of(tab, "#moves") == "1"
  tab.press("z")
  expect text_of(tab, "#moves") == "0"
}

type Route =
  | back_from_workshop
  | chosen_in_workshop
  | back_from_trial
  | forward_from_workshop
  | previous_room
  | previous_room_at_once
  | chosen_at_dead_end
  | back_from_another_page
  | reload

// Leaves the first lesson, and comes back to it after `meanwhile`.
fn go_round(tab: BrowserTab, route: Route, meanwhile: fn()) {
  match route {
    :back_from_workshop | :chosen_in_workshop => tab.click("Copy to the workshop")
    :back_from_trial => for button in ["Copy to the workshop", "Try"] { tab.click(button) }
    :forward_from_workshop => tab.back()
    :previous_room => {
      tab.press("n")
      wait_for_room(tab)
    }
    :chosen_at_dead_end | :back_from_another_page => tab.visit("/?room=attic-1")
    :previous_room_at_once | :reload => {}
  }

  meanwhile()
  match route {
    :back_from_workshop | :back_from_another_page => tab.back()
    :chosen_in_workshop | :chosen_at_dead_end => choose_first_lesson(tab)
    :back_from_trial => for _ in 0..2 { tab.back() }
    :forward_from_workshop => tab.forward()
    :previous_room => tab.press("p")
    :previous_room_at_once => for key in ["n", "p"] { tab.press(key) }
    :reload => tab.reload()
  }

  wait_for_room(tab)
}

// Opens the first lesson from the workshop, with R played and one move to redo.
fn open_with_redo() -> BrowserTab {
  tab = open_tab("/?workshop=draw")
  choose_first_lesson(tab)
  play(tab, "RD")
  tab.press("z")
  expect tab.is_enabled("Redo")
  tab
}

fn expect_resumed(tab: BrowserTab, letters: Str) {
  room = catalog.room_for(zones.first_room)
  expect text_of(tab, "#moves") == "{letters.size}" and tab.is_disabled("Redo")
  expect shows(tab, replay(room.floor, room.start, parse_moves(letters)).layout)
  expect tab.is_enabled("Undo") == (letters != "")
}

test "by every route, a room has the moves that were last saved, and nothing to redo" {
  set_time_limit(120s)
  route = each(Route.all)

  // The other tab only looks on, or plays on, or clears the room.
  (added, saved) = each(("", "R"), ("DRD", "RDRD"), ("DRDR", ""))
  tab = open_with_redo()
  go_round(tab, route, () => play_in_another_tab("training-1", added))
  expect_resumed(tab, saved)
}

const unheard_moves = `{"moves": {"training-1": ["up", "down"]}}`

// A tab that's frozen misses what the others save.
test "a room has the saved moves even if this tab never heard of them" {
  set_time_limit(120s)
  tab = open_with_redo()
  go_round(
    tab,
    each(Route.back_from_workshop, Route.previous_room),
    () => tab.store(:local, "gyroscope-moves", unheard_moves, is_heard: false),
  )

  expect_resumed(tab, "UD")
}

test "moves that the browser wouldn't save are still there on coming back" {
  set_time_limit(120s)
  tab = open_with_redo()
  tab.set_storage_full(true)
  play(tab, "DRD")
  go_round(tab, each(Route.back_from_workshop, Route.previous_room), () => {})
  expect_resumed(tab, "RDRD")
}

test "choosing the room that's open takes up another tab's moves, and otherwise changes nothing" {
  set_time_limit(120s)
  tab = open_with_redo()
  choose_first_lesson(tab)
  expect tab.is_enabled("Redo")
  play_in_another_tab("training-1", "DRD")
  choose_first_lesson(tab)
  expect_resumed(tab, "RDRD")
  play(tab, "R")
  choose_first_lesson(tab)
  expect tab.count(css(".result")) == 1
}
