// Built rooms, as someone who's sent one finds them.
import test_tabs { becomes_true, css }
import ./helpers { ring_room, tied_room }
import ./playing { is_drawn, open_link, play, text_of, wait_for_room }

with test_tabs

test "a built room earns stars and a best score, which don't count toward the total" {
  tab = open_link(ring_room, "Ring")
  expect text_of(tab, "h2") == "Ring" and tab.title() == "Ring · The Gyroscope Warehouse"
  expect text_of(tab, ".scoreboard dd") == "0 | 4 | 1 | 2/3"
  play(tab, "R")
  expect text_of(tab, ".commentary").starts_with("A ring of 3 crates turned as one.")
  expect text_of(tab, "#verdict") == "1 move. It can't be done in fewer."
  tab.reload()
  wait_for_room(tab)
  expect text_of(tab, "#best") == "Best: 1 move" and text_of(tab, "#total-stars") == "0"
}

test "the playback and a hint show the way that has a bent chain" {
  (rows, second_x) = each((tied_room, 3), ("###### #..@.# #.l_.# #.l_.# #....# ######", 2))
  tab = open_link(rows, "Tie")
  expect text_of(tab, "#target") == "6"
  tab.click("Solution")
  for (moves, x, y) in [(1, 5 - second_x, 2), (2, second_x, 2), (3, second_x, 3)] {
    expect becomes_true(5s, () => text_of(tab, "#moves") == "{moves}")
    expect is_drawn(tab, ".keeper", x, y)
  }

  tab.click("Hint")
  expect becomes_true(30s, () => tab.count(css(".signpost")) == 2)
}

test "a shortest way with no bent chain earns three stars too" {
  tab = open_link(tied_room, "Tie")
  play(tab, "RDD")
  expect tab.count(css(".result .earned")) == 3
}

test "a room with a blank name is untitled" {
  expect text_of(open_link(ring_room, each("", "%20")), "h2") == "Untitled room"
}
