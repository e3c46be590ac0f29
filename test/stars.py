#!/usr/bin/env python3
"""Wherever stars are shown, just the earned ones look solid, in every theme.

It reads them from pictures of the built site, since a page test can't turn on high contrast.
"""
import json

from chromium import Tab, open_browser

# A star is solid if its middle has a contrast of 3 to 1 with the background in its box's corner.
COUNT_SOLID = """async (picture, selector) => {
  const bytes = Uint8Array.from(atob(picture), it => it.charCodeAt());
  const bitmap = await createImageBitmap(new Blob([bytes]));
  const pen = new OffscreenCanvas(bitmap.width, bitmap.height).getContext("2d");
  pen.drawImage(bitmap, 0, 0);
  const brightness = (x, y) => {
    const pixel = pen.getImageData(x * devicePixelRatio, y * devicePixelRatio, 1, 1).data;
    const [red, green, blue] = [...pixel].map(it => (it / 255) ** 2.2);
    return 0.2126 * red + 0.7152 * green + 0.0722 * blue + 0.05;
  };
  const isSolid = star => {
    const { x, y, width, height } = star.getBoundingClientRect();
    const ratio = brightness(x + width / 2, y + height / 2) / brightness(x + 1, y + 1);
    return Math.max(ratio, 1 / ratio) >= 3;
  };
  return [...document.querySelectorAll(selector)]
    .map(row => [...row.querySelectorAll("svg")].filter(isSolid).length);
}"""


def solid_stars(tab, selector):
    """How many stars look solid in each row that matches."""
    tab.wait_until(f"document.querySelector('{selector}')")
    tab.evaluate("""document.getAnimations()
      .filter(it => it.effect.getComputedTiming().endTime < Infinity).forEach(it => it.finish())""")
    picture = tab.call("Page.captureScreenshot")["data"]
    return tab.evaluate(f"({COUNT_SOLID})({json.dumps(picture)}, '{selector}')")


def open_tab(browser, forced_colors, scheme):
    tab = Tab(browser)
    tab.resize(1280, 900, pixel_ratio=2)
    media = {"forced-colors": forced_colors, "prefers-color-scheme": scheme}
    features = [{"name": name, "value": value} for name, value in media.items()]
    tab.call("Emulation.setEmulatedMedia", features=features)
    return tab


def look_everywhere(tab):
    """Yields the solid stars of each place that has any, with what has been earned there."""
    tab.visit("?room=training-1")
    for letters, stars in [("UDUDRDRDR", 1), ("DURDRDR", 2)]:
        tab.click("Restart")
        tab.play(letters)
        yield solid_stars(tab, "main .stars"), [stars, stars]

    # The open room's button has colors of its own.
    for button in ["Choose a room", "Close", "On to Training 2", "Choose a room"]:
        tab.click(button)
        if button == "Choose a room":
            yield solid_stars(tab, "dialog .stars"), [2, 0, 0, 0, 0, 0]

    tab.visit("?name=Ring&room=built-5x4-wwwwwwKrfwwRRfwwwwww")
    tab.play("R")
    yield solid_stars(tab, "main .stars"), [3, 3]
    tab.visit("?name=New&room=built-5x6-wwwwwwfrRwwfkpwwprfwwfffwwwwww")
    for letters, stars in [("", 0), ("LRUDD", 2)]:
        tab.play(letters)
        tab.click("Choose a room")
        yield solid_stars(tab, "dialog .stars"), [3, stars]
        tab.click("Close")


for theme in [("active", "light"), ("active", "dark"), ("none", "dark")]:
    with open_browser() as browser:
        for shown, earned in look_everywhere(open_tab(browser, *theme)):
            assert shown == earned, (theme, shown, earned)
