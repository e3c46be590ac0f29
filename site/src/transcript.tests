import test_tabs { css, role }
import ./page_helpers { draft_in, open_draft, paste_draft, text_of }
import ./rooms_as_text { ring_room, tied_room }

with test_tabs

test "the draft is copied with one line for each row" {
  tab = open_draft(ring_room)
  tab.click("Text")
  tab.click("Copy")
  expect tab.copied() == "#####\n#+r.#\n#RR.#\n#####" and tab.is_visible("Copied")
}

test "a paste replaces the whole draft, as one change" {
  tab = open_draft(tied_room)
  tab.click("Text")
  tab.paste(css("textarea"), "######\n#orl_#\n#ORL+#\n######\n")
  tab.click("Use this text")
  expect draft_in(tab) == "###### #orl_# #ORL+# ######" and tab.count(role(:dialog)) == 0
  tab.click("Undo")
  expect draft_in(tab) == tied_room
}

test "bad text is refused with the reason, and changes nothing" {
  (rows, reason) = each(
    ("##### #@x_# #####", "Row 2 has “x”, which isn't in the key."),
    ("##### #@.@# #####", "There's more than one keeper."),
    ("##### #@.# #####", "Row 2 isn't the same length as the first."),
    ("##### #@... #####", "There's a gap in the outer wall."),
    (
      "############# #@..........# #############",
      "A draft is 4 to 12 squares wide, and this is 13.",
    ),
    ("#### ####", "A draft is 3 to 10 squares high, and this is 2."),
    ("", "There's no text."),
  )

  tab = open_draft(ring_room)
  paste_draft(tab, rows)
  expect text_of(tab, "dialog [role=alert]") == reason
  tab.click("Close")
  expect draft_in(tab) == ring_room and tab.is_disabled("Undo")
}

test "rows that are pasted all on one line are refused" {
  tab = open_draft(tied_room)
  tab.click("Text")
  tab.paste(css("textarea"), "##### #+r.# #RR.# #####")
  tab.click("Use this text")
  expect text_of(tab, "dialog [role=alert]")
    == "Row 1 has a space in it. Put each row on a line of its own."
  tab.click("Close")
  expect draft_in(tab) == tied_room
}
