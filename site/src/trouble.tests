import test_tabs { becomes_true, css, open_tab }
import ./page_helpers { link_for, my_rooms_in, play, text_of, wait_for_room }
import ./rooms_as_text { ring_room, unbent_room, vast_room }

with test_tabs

test "a link that's cut short anywhere in its room says so, and opens nothing" {
  set_time_limit(120s)
  link = link_for(ring_room, "Ring")
  tab = open_tab(link)
  wait_for_room(tab)
  for size in "/?name=".size..link.size {
    tab.visit(link[..size])
    expect text_of(tab, "h2") == "This link is damaged" and tab.count(css(".board")) == 0
  }
}

test "an altered link is checked as a draft is" {
  set_time_limit(120s)
  (rows, reason) = each(
    ("##### #.r_# #####", "There's no keeper."),
    ("##### #+rr# #####", "The numbers of crates and pads differ: 2 crates and 1 pad."),
    ("##### #@R.# #####", "There are no crates, or all are already on pads."),
    ("##### #@..# #._.# #..o# #####", "It can't be cleared."),
    (unbent_room, "No shortest way uses a bent chain. It can be cleared in 2 moves without one."),
    (vast_room, "There's too much to search"),
  )

  tab = open_tab(link_for(rows, "Altered"))
  expect becomes_true(30s, () => text_of(tab, "h2") == "This link's room was refused")
  expect tab.has_text(css("[role=alert]"), reason) and tab.count(css(".board")) == 0
  expect my_rooms_in(tab) == []
  play(tab, "R")
  tab.click("Go to your last room")
  expect text_of(tab, "h2") == "One good shove" and text_of(tab, "#moves") == "0"
}
