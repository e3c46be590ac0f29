import test_tabs { BrowserTab, css, open_tab, role }
import ./page_helpers {
  link_for, my_rooms_in, open_link, play, reload, save_as, text_of, visit, wait_for_room,
}
import ./rooms_as_text { ring_room, tied_room }

with test_tabs

const mirrored_room = "###### #..@.# #.l_.# #.l_.# #....# ######"

// Opens three links in turn, and leaves the last one open.
fn open_three() -> BrowserTab {
  tab = open_link(ring_room, "Ring")
  for (rows, name) in [(tied_room, "Tie"), (mirrored_room, "Mirror")] {
    visit(tab, link_for(rows, name))
  }

  tab
}

fn room_after_key(tab: BrowserTab, key: Str) -> Text {
  tab.press(key)
  wait_for_room(tab)
  text_of(tab, "main h2")
}

test "next and previous follow the list, oldest first, and stop at its ends" {
  tab = open_three()
  expect my_rooms_in(tab) == ["Ring", "Tie", "Mirror"] and tab.is_disabled("Skip to the next room")
  expect ["n", "p", "p", "p", "n"].map(key => room_after_key(tab, key))
    == ["Mirror", "Tie", "Ring", "Ring", "Tie"]
  expect tab.address() == link_for(tied_room, "Tie")
}

test "a cleared room leads on to the next in the list, or to the list" {
  set_time_limit(120s)
  tab = open_three()
  play(tab, "DLD")
  expect tab.is_visible("See all the rooms")
  expect room_after_key(tab, "p") == "Tie"
  play(tab, "DRD")
  expect tab.is_visible("On to Mirror")
}

test "a link with another name renames the room, which keeps its place and its score" {
  set_time_limit(120s)
  first = open_link(ring_room, "Ring")
  play(first, "R")
  open_link(tied_room, "Tie").close()
  second = open_link(ring_room, "Loop")
  expect my_rooms_in(second) == ["Loop", "Tie"] and text_of(second, "#best") == "Best: 1 move"

  // The tab that had the old name doesn't bring it back.
  expect text_of(first, "h2") == "Loop"
  reload(first)
  expect my_rooms_in(first) == ["Loop", "Tie"]
}

test "a link with no name doesn't rename its room, and a numbered room takes no name" {
  set_time_limit(120s)
  room = "room=built-5x4-wwwwwwKrfwwRRfwwwwww"
  tab = open_tab("/?{room}")
  wait_for_room(tab)
  expect text_of(tab, "h2") == "Untitled room"
  visit(tab, "/?name=Ring&{room}")
  visit(tab, "/?{room}")
  expect text_of(tab, "h2") == "Ring" and tab.address() == "/?name=Ring&{room}"
  visit(tab, "/?name=Ring&room=dock-2")
  expect tab.title() == "Loading Dock 2 · The Gyroscope Warehouse" and my_rooms_in(tab) == ["Ring"]
}

test "going back to an address with an older name doesn't rename the room" {
  tab = open_link(ring_room, "Ring")
  tab.click("Choose a room")
  tab.click(role(:tab, "Training"))
  tab.click("Training 2, 0 stars")
  open_link(ring_room, "Loop").close()
  tab.back()
  wait_for_room(tab)
  expect text_of(tab, "h2") == "Loop" and tab.address() == link_for(ring_room, "Loop")
}

fn go_back(tab: BrowserTab, entries: Int) {
  for _ in 0..entries { tab.back() }
  wait_for_room(tab)
}

test "going back to a link that has to be loaded again doesn't rename the room" {
  set_time_limit(120s)
  link = "/?name=Old&room=built-5x6-wwwwwwfrRwwfkpwwprfwwfffwwwwww"
  tab = open_tab(link)
  wait_for_room(tab)
  if each("by link", "by saving") == "by link" {
    visit(tab, link.replace("Old", "New"))
    for lesson in 1..=6 { visit(tab, "/?room=training-{lesson}") }
    go_back(tab, 7)
  } else {
    tab.click("Copy to the workshop")
    _ = save_as(tab, "New")
    visit(tab, "/?room=dock-1")
    go_back(tab, 2)
  }

  expect text_of(tab, "h2") == "New" and my_rooms_in(tab) == ["New"]
  reload(tab)
  expect text_of(tab, "h2") == "New" and my_rooms_in(tab) == ["New"]
  visit(tab, link)
  expect text_of(tab, "h2") == "Old" and my_rooms_in(tab) == ["Old"]
}

// A tab that's frozen misses what the others save.
test "neither Back nor a reload undoes a renaming that this tab never heard of" {
  set_time_limit(120s)
  tab = open_link(ring_room, "Ring")
  is_away = each(true, false)
  if is_away { tab.click("Copy to the workshop") }
  saved = tab.stored(:local, "gyroscope-my-rooms") else panic("the room isn't listed")
  tab.store(:local, "gyroscope-my-rooms", saved.replace("Ring", "Loop"), is_heard: false)
  if is_away { tab.back() } else { tab.reload() }
  wait_for_room(tab)
  expect text_of(tab, "h2") == "Loop" and tab.address() == link_for(ring_room, "Loop")
}

test "a drawing that differs by one square is another room" {
  open_link(ring_room, "Ring").close()
  expect my_rooms_in(open_link("##### #+r## #RR.# #####", "Ring")) == ["Ring", "Ring"]
}

test "a room is only removed after confirming" {
  tab = open_three()
  tab.click("Choose a room")
  tab.click("Remove Ring")
  tab.click("Cancel")
  expect text_of(tab, ".my-rooms strong") == "Ring | Tie | Mirror"
  tab.click("Remove Tie")
  tab.click("Remove")
  expect text_of(tab, ".my-rooms strong") == "Ring | Mirror"
  tab.click("Play Ring")
  wait_for_room(tab)
  expect room_after_key(tab, "n") == "Mirror"
}

test "removing the open room leaves it, so that a reload doesn't bring it back" {
  tab = open_three()
  for (name, next) in [("Mirror", "Tie"), ("Ring", "Tie"), ("Tie", "One good shove")] {
    tab.click("Choose a room")
    tab.click("Remove {name}")
    tab.click("Remove")
    reload(tab)
    expect text_of(tab, "h2") == next and not my_rooms_in(tab).has(name)
  }
}

test "a removed room's link brings it back with its score" {
  set_time_limit(120s)
  tab = open_link(ring_room, "Ring")
  play(tab, "R")
  tab.click("Choose a room")
  expect text_of(tab, ".my-rooms small") == "Best: 1 move"
    and tab.count(css(".my-rooms .earned")) == 3
  tab.click("Remove Ring")
  tab.click("Remove")
  expect text_of(open_link(ring_room, "Ring"), "#best") == "Best: 1 move"
}

test "a new visit goes on in the built room that the last one ended in" {
  open_link(ring_room, "Ring").close()
  tab = open_tab("/")
  wait_for_room(tab)
  expect text_of(tab, "h2") == "Ring" and tab.address() == link_for(ring_room, "Ring")
}

test "two tabs that open links at once both add to the list" {
  (first, second) = (open_tab(link_for(ring_room, "Ring")), open_tab(link_for(tied_room, "Tie")))
  for tab in [first, second] { wait_for_room(tab) }
  expect my_rooms_in(first).sorted() == ["Ring", "Tie"]
}

test "a link opens under its name though nothing can be saved" {
  tab = open_tab("/")
  tab.set_storage_full(true)
  visit(tab, link_for(ring_room, "Ring"))
  expect text_of(tab, "h2") == "Ring"
}
