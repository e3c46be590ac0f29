#!/usr/bin/env python3
"""A built room has the name that it was last saved under or opened by, whatever else is done.

It draws mixes of those with jumps through the history, in a browser that keeps the pages that it
leaves and in one that has to load them again, as any does after a wait.
"""
import json
import random

from chromium import Tab, open_browser

ROOM = "built-5x6-wwwwwwfrRwwfkpwwprfwwfffwwwwww"


def open_link(tab, name):
    tab.visit(f"?name={name}&room={ROOM}")


def open_link_in_another_tab(tab, name):
    other = Tab(tab.browser)
    open_link(other, name)
    other.close()
    tab.wait_until(f"localStorage['gyroscope-my-rooms'].includes('{name}')")


def save_in_workshop(tab, name):
    for button in ["Choose a room", "Workshop", "Check"]:
        tab.click(button)
    tab.type("Name", name)
    tab.click("Save")


def open_lesson(tab, rng):
    tab.visit(f"?room=training-{rng.randint(1, 6)}")


def reload(tab, _):
    tab.reload()


def jump(tab, rng):
    tab.go(rng.choice(tab.steps_in_history()))


def check(tab, name, story):
    tab.wait_for_screen()
    saved = json.loads(tab.evaluate("localStorage['gyroscope-my-rooms']"))
    assert saved["entries"] == [{"slug": ROOM, "name": name}], (story, saved)
    if ROOM in tab.evaluate("location.search"):
        assert tab.texts("main h2") == [name], (story, tab.texts("main h2"))


for seed in range(4):
    rng = random.Random(seed)
    with open_browser(*["--disable-features=BackForwardCache"] * (seed % 2)) as browser:
        tab, name, story = Tab(browser), "First", [f"seed {seed}"]
        open_link(tab, name)
        tab.click("Copy to the workshop")
        for turn in range(30):
            if rng.random() < 0.35:
                name = f"Name{turn}"
                act = rng.choice([open_link, open_link, open_link_in_another_tab, save_in_workshop])
                act(tab, name)
            else:
                act = rng.choice([jump, jump, jump, open_lesson, reload])
                act(tab, rng)
            story.append(act.__name__)
            check(tab, name, story)
