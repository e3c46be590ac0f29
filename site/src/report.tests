import test_tabs { BrowserTab, css, open_tab, wait }
import ./page_helpers {
  check_draft, open_draft, open_on_touch_screen, open_room, paste_draft, text_of,
}
import ./rooms_as_text { ring_room, tied_room, unbent_room, vast_room }

with test_tabs

test "Check passes a draft with its shortest count, or gives the first reason that applies" {
  set_time_limit(120s)
  (rows, finding) = each(
    (ring_room, "Its shortest way takes 1 move."),
    (tied_room, "Its shortest way takes 3 moves."),
    ("##### #.r_# #####", "There's no keeper."),
    ("##### #+rr# #####", "The numbers of crates and pads differ: 2 crates and 1 pad."),
    ("##### #@R.# #####", "There are no crates, or all are already on pads."),
    ("##### #@..# #._.# #..o# #####", "It can't be cleared."),
    (unbent_room, "No shortest way uses a bent chain. It can be cleared in 2 moves without one."),
  )

  expect check_draft(open_draft(rows)) == finding
}

test "Check says when there's too much to search" {
  set_time_limit(120s)
  expect check_draft(open_draft(vast_room)).starts_with("There's too much to search")
}

test "a copy of a room in the Vault passes" {
  set_time_limit(120s)
  tab = open_room("vault-3")
  tab.click("Copy to the workshop")
  expect check_draft(tab) == "Its shortest way takes 21 moves."
}

fn make_edit(tab: BrowserTab, kind: Str) {
  match kind {
    "keys" => for key in ["right", "space"] { tab.press(key) }
    "mouse" => {
      tab.point_at(css(".easel"), 350.0, 150.0)
      tab.pointer_down()
    }
    "paste" => paste_draft(tab, tied_room)
    "other tab" => open_tab("/?workshop=draw").click("Wider")
    else => tab.click(kind)
  }
}

test "any edit withdraws the answer, whether given or on its way" {
  set_time_limit(120s)
  tab = open_draft(ring_room)
  for button in ["Wider", "Taller", "Undo"] { tab.click(button) }
  if each(true, false) {
    expect check_draft(tab) == "Its shortest way takes 1 move."
  } else {
    tab.press("c")
    expect text_of(tab, ".report") == "Checking…"
  }

  make_edit(tab, each("keys", "mouse", "paste", "Wider", "Undo", "Redo", "New", "other tab"))
  expect tab.count(css(".report")) == 0
  wait(10s)
  expect tab.count(css(".report")) == 0
}

test "a wall that's painted during a long check stops it, and the next check is of the new draft" {
  set_time_limit(120s)
  tab = open_draft(vast_room)
  tab.press("c")
  expect text_of(tab, ".report") == "Checking…"
  tab.press("1")
  tab.press("space")
  wait(60s)
  expect tab.count(css(".report")) == 0 and check_draft(tab) == "There's no keeper."
}

test "the answer outlasts what isn't an edit" {
  tab = open_draft(ring_room)
  tab.press("c")
  for key in ["2", "right", "right", "space", "z", "t", "t"] { tab.press(key) }
  wait(10s)
  expect text_of(tab, "#finding") == "Its shortest way takes 1 move."
}

// The card is the last thing on a phone's page, which would scroll back as it went.
test "withdrawing the answer doesn't move the draft from under a finger" {
  set_time_limit(120s)
  open_draft("##### #+r.# #RR.# #...# #...# #...# #...# #####").close()
  tab = open_on_touch_screen("/?workshop=draw", size: (375, 720))
  _ = check_draft(tab)
  wait(1s)

  // A finger's step would scroll the whole draft into view by itself, so that's done first.
  tab.point_at(css(".easel"), 250.0, 650.0)
  before = tab.bounding_box(css(".easel"))
  tab.finger_down(css(".easel"), 250.0, 650.0)
  expect tab.count(css(".report")) == 0 and tab.bounding_box(css(".easel")) == before
}
