import test_tabs { open_tab }
import ./page_helpers { is_drawn, open_room, play, reload, text_of, wait_for_room }

with test_tabs

test "the best clearance is kept through a worse one and a reload" {
  tab = open_tab("/")
  expect text_of(tab, "#best") == "" and text_of(tab, "#total-stars") == "0"
  play(tab, "UDUDRDRDR")
  expect text_of(tab, "#best") == "Best: 9 moves" and text_of(tab, "#total-stars") == "1"
  tab.press("r")
  play(tab, "RDRDR")
  tab.press("r")
  play(tab, "UDRDRDR")
  tab.reload()
  expect text_of(tab, "#best") == "Best: 5 moves" and text_of(tab, "#total-stars") == "3"
}

test "two tabs add to the same scores" {
  (first, second) = (open_room("training-1"), open_room("training-4"))
  play(first, "UDRDRDR")
  play(second, "UURR")
  expect text_of(first, "#total-stars") == "5" and text_of(second, "#total-stars") == "5"
  expect text_of(first, "h2") == "One good shove"
}

test "a new visit goes on from the last room, and its address says which" {
  open_room("training-3").close()
  tab = open_tab("/")
  wait_for_room(tab)
  expect text_of(tab, "h2") == "The rub" and tab.address() == "/?room=training-3"
}

test "a room's moves outlast a stray key for the next room, and a reload" {
  tab = open_tab("/")
  play(tab, "RDR")
  if each(true, false) {
    tab.press("n")
    wait_for_room(tab)
    tab.press("p")
  } else {
    tab.reload()
  }

  wait_for_room(tab)
  expect text_of(tab, ".scoreboard dd") == "3 | 9 | 5 | 12/13" and is_drawn(tab, ".keeper", 3, 5)
  play(tab, "DR")
  expect text_of(tab, "#verdict") == "5 moves. It can't be done in fewer."
}

test "two tabs keep the moves of their own rooms, and one that only looks on erases nothing" {
  (first, second) = (open_room("training-1"), open_room("training-4"))
  onlooker = open_room("training-1")
  play(first, "RD")
  play(second, "UUR")
  play(first, "R")
  play(second, "L")
  for key in ["left", "z", "y", "r", "n"] { onlooker.press(key) }
  for tab in [first, second] { reload(tab) }

  expect text_of(first, "#moves") == "3" and text_of(second, "#moves") == "4"
}

test "saved moves that can't be read or played are left out" {
  (saved, moves) = each((`["sideways"]`, "0"), (`["left", "up", "left"]`, "1"))
  tab = open_tab("/")
  tab.store(:local, "gyroscope-moves", `{"moves": {"training-1": ` + saved + "}}")
  tab.reload()
  expect text_of(tab, "#moves") == moves
}

test "a very long attempt is resumed in full, and its last 200 moves can be undone" {
  set_time_limit(120s)
  tab = open_tab("/")
  pacing = List.filled(10000, `"up", "down"`).join(", ")
  tab.store(:local, "gyroscope-moves", `{"moves": {"training-1": [` + pacing + "]}}")
  tab.reload()
  expect text_of(tab, "#moves") == "20000"
  for _ in 0..201 { tab.press("z") }
  expect text_of(tab, "#moves") == "19800"
}

test "scores that can't be read don't stop the game" {
  tab = open_tab("/")
  tab.store(:local, "gyroscope-scores", `{"bests": {"dock-1": {"moves": 3, "stars": 9}}}`)
  tab.reload()
  play(tab, "RDRDR")
  expect text_of(tab, "#total-stars") == "3"
}
