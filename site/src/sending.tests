// Built rooms, from the workshop to someone who's sent one.
import test_tabs { becomes_true, css, open_tab }
import ./page_helpers {
  check_draft, draft_in, is_drawn, my_rooms_in, open_draft, open_link, open_room, paste_draft, play,
  reload, save_as, text_of, wait_for_room, without_site,
}
import ./rooms_as_text { ring_room, tied_room, unbent_room }

with test_tabs

test "a saved room's link opens it under its exact name, in a browser that's new to the game" {
  set_time_limit(120s)
  name = each(`Ring & <b>"é"</b> #1?`, "100% a+b=c/&room=dock-1", "🎡".repeat(40))
  author = open_tab("/?workshop=draw")
  paste_draft(author, ring_room)
  tab = open_tab(save_as(author, name), browser: "friend")
  wait_for_room(tab)
  expect text_of(tab, "h2") == name and text_of(tab, "#target") == "4"
  play(tab, "R")
  expect tab.count(css(".result .earned")) == 3 and text_of(tab, "#total-stars") == "0"
  expect my_rooms_in(tab) == [name]
  tab.click("Copy link")
  expect without_site(tab.copied() else "/") == without_site(author.value("Link"))
  tab.click("Copy to the workshop")
  tab.click("Text")
  expect tab.value(css("textarea")) == "#####\n#+r.#\n#RR.#\n#####"
}

test "a draft can only be saved once it passes, and under a name of up to 40 characters" {
  tab = open_draft(unbent_room)
  _ = check_draft(tab)
  expect not tab.is_visible("Save")
  paste_draft(tab, ring_room)
  expect not tab.is_visible("Save")
  _ = check_draft(tab)
  tab.type("Name", "z".repeat(41))
  tab.press_in("Name", "enter")
  expect tab.is_visible("A name can have up to 40 characters.") and my_rooms_in(tab) == []
  tab.type("Name", "z".repeat(40))
  tab.press_in("Name", "enter")
  expect my_rooms_in(tab) == ["z".repeat(40)] and draft_in(tab) == ring_room
}

test "a saved copy of a room in the Vault has its counts, and none of its moves" {
  set_time_limit(120s)
  tab = open_room("vault-3")
  play(tab, "DD")
  tab.click("Copy to the workshop")
  _ = save_as(tab, "Copy")
  tab.click("Play it")
  wait_for_room(tab)
  expect text_of(tab, ".scoreboard dd") == "0 | 29 | 21 | 4/6"
}

test "saved rooms keep their order, moves and scores, and saving one again renames it" {
  set_time_limit(120s)
  tab = open_draft(ring_room)
  _ = save_as(tab, "Ring")
  tab.click("Play it")
  wait_for_room(tab)
  play(tab, "R")
  tab.click("Copy to the workshop")
  paste_draft(tab, tied_room)
  _ = save_as(tab, "Tie")
  tab.click("Play it")
  wait_for_room(tab)
  play(tab, "D")
  reload(tab)
  expect text_of(tab, "#moves") == "1"
  for key in ["z", "n"] { tab.press(key) }
  expect text_of(tab, "#moves") == "0" and text_of(tab, "h2") == "Tie"
  tab.press("p")
  wait_for_room(tab)
  expect text_of(tab, "h2") == "Ring"
  tab.click("Copy to the workshop")
  _ = save_as(tab, "Loop")
  tab.click("Choose a room")
  expect text_of(tab, ".my-rooms strong") == "Loop | Tie"
  expect text_of(tab, ".my-rooms small") == "Best: 1 move | Not cleared yet"
}

test "a built room earns stars and a best score, which don't count toward the total" {
  tab = open_link(ring_room, "Ring")
  expect text_of(tab, "h2") == "Ring" and tab.title() == "Ring · The Gyroscope Warehouse"
  expect text_of(tab, ".scoreboard dd") == "0 | 4 | 1 | 2/3"
  play(tab, "R")
  expect text_of(tab, ".commentary").starts_with("A ring of 3 crates turned as one.")
  expect text_of(tab, "#verdict") == "1 move. It can't be done in fewer."
  reload(tab)
  expect text_of(tab, "#best") == "Best: 1 move" and text_of(tab, "#total-stars") == "0"
}

test "the playback and a hint show the way that has a bent chain" {
  (rows, second_x) = each((tied_room, 3), ("###### #..@.# #.l_.# #.l_.# #....# ######", 2))
  tab = open_link(rows, "Tie")
  expect text_of(tab, "#target") == "6"
  tab.click("Solution")
  for (moves, x, y) in [(1, 5 - second_x, 2), (2, second_x, 2), (3, second_x, 3)] {
    expect becomes_true(5s, () => text_of(tab, "#moves") == "{moves}")
    expect is_drawn(tab, ".keeper", x, y)
  }

  tab.click("Hint")
  expect becomes_true(30s, () => tab.count(css(".signpost")) == 2)
}

test "a shortest way with no bent chain earns three stars too" {
  tab = open_link(tied_room, "Tie")
  play(tab, "RDD")
  expect tab.count(css(".result .earned")) == 3
}

test "a room with a blank name is untitled" {
  expect text_of(open_link(ring_room, each("", "%20")), "h2") == "Untitled room"
}

test "a cleared room starts afresh when it's played again from the workshop" {
  set_time_limit(120s)
  tab = open_link(ring_room, "Ring")
  play(tab, "R")
  tab.click("Copy to the workshop")
  _ = check_draft(tab)
  tab.click("Play it")
  expect text_of(tab, ".scoreboard dd") == "0 | 4 | 1 | 2/3"
    and text_of(tab, "#best") == "Best: 1 move"
}
