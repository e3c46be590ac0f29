#!/usr/bin/env python3
"""Comes back to a room in the ways that a page test can't: to a page that the browser has kept
whole, and by several entries of the history at once.
"""
from chromium import Tab, open_browser


def play_in_another_tab(browser, letters):
    other = Tab(browser)
    other.visit("?room=training-1")
    other.play(letters)
    other.close()


def by_a_kept_page(tab, meanwhile):
    tab.evaluate("window.isKept = true")
    tab.visit("?room=training-2")
    meanwhile()
    tab.go(-1)
    assert tab.evaluate("window.isKept"), "Chromium loaded the page afresh, so this shows nothing."


def from_a_later_entry_for_the_same_room(tab, meanwhile):
    for button in ["Copy to the workshop", "Choose a room", "Training 1, 0 stars"]:
        tab.click(button)
    tab.wait_for_screen()
    tab.play("D")
    tab.click("Undo")
    meanwhile()
    tab.go(-2)


# The other tab only looks on, or plays on, or clears the room.
for added, moves in [("", "1"), ("DRD", "4"), ("DRDR", "0")]:
    for route in [by_a_kept_page, from_a_later_entry_for_the_same_room]:
        with open_browser() as browser:
            tab = Tab(browser)
            tab.visit("?room=training-1")
            tab.play("RD")
            tab.click("Undo")
            route(tab, lambda: play_in_another_tab(browser, added))
            shown = (tab.texts("#moves"), "Redo" in tab.texts(".tools :disabled"))
            assert shown == ([moves], True), (route.__name__, added, shown)
