#!/usr/bin/env python3
"""Looks at the stars in high-contrast mode, which a page test can't turn on."""
import json

from chromium import Tab, open_browser

# A star is solid if its middle stands out from the corner of its box, where there's only background.
COUNT_SOLID = """async (picture, selector) => {
  const bitmap = await createImageBitmap(new Blob([Uint8Array.from(atob(picture), it => it.charCodeAt())]));
  const pen = new OffscreenCanvas(bitmap.width, bitmap.height).getContext("2d");
  pen.drawImage(bitmap, 0, 0);
  const brightness = (x, y) => {
    const [red, green, blue] = [...pen.getImageData(x * devicePixelRatio, y * devicePixelRatio, 1, 1).data]
      .map(it => (it / 255) ** 2.2);
    return 0.2126 * red + 0.7152 * green + 0.0722 * blue + 0.05;
  };
  const isSolid = star => {
    const { x, y, width, height } = star.getBoundingClientRect();
    const ratio = brightness(x + width / 2, y + height / 2) / brightness(x + 1, y + 1);
    return Math.max(ratio, 1 / ratio) >= 3;
  };
  return [...document.querySelectorAll(selector)]
    .map(row => [...row.querySelectorAll("svg")].filter(isSolid).length);
}"""


def solid_stars(tab, selector):
    """How many stars look solid in each row that matches."""
    tab.wait_until(f"document.querySelector('{selector}')")
    tab.evaluate("""document.getAnimations()
      .filter(it => it.effect.getComputedTiming().endTime < Infinity).forEach(it => it.finish())""")
    picture = tab.call("Page.captureScreenshot")["data"]
    return tab.evaluate(f"({COUNT_SOLID})({json.dumps(picture)}, '{selector}')")


def open_tab(browser, scheme):
    tab = Tab(browser)
    tab.call(
        "Emulation.setDeviceMetricsOverride", width=1280, height=900, deviceScaleFactor=2, mobile=False
    )
    media = {"forced-colors": "active", "prefers-color-scheme": scheme}
    features = [{"name": name, "value": value} for name, value in media.items()]
    tab.call("Emulation.setEmulatedMedia", features=features)
    return tab


for scheme in ["light", "dark"]:
    with open_browser() as browser:
        tab = open_tab(browser, scheme)
        tab.visit("?room=training-1")
        tab.play("DURDRDR")
        shown = solid_stars(tab, ".result .stars, .best .stars")
        assert shown == [2, 2], (scheme, shown)
        for button in ["On to Training 2", "Choose a room"]:
            tab.click(button)
        shown = solid_stars(tab, ".door .stars")
        assert shown == [2, 0, 0, 0, 0, 0], (scheme, shown)
