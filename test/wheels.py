#!/usr/bin/env python3
"""Checks the parts of a wheel's mark that a page test can't measure, on the built site.

The help says that orange turns a push right, and blue turns it left. So on an orange wheel the
arrowheads have to point clockwise and the rotor has to spin that way, and on a blue one the other.
"""
from chromium import Tab, open_browser

MEASURE_WHEELS = """
const onScreen = (shape, { x, y }) => new DOMPoint(x, y).matrixTransform(shape.getScreenCTM());
const way = turn => turn > 0 ? "clockwise" : turn < 0 ? "counterclockwise" : "neither";

// Positive if it's clockwise from a to b round the hub, since y grows downward.
const turn = (hub, a, b) => (a.x - hub.x) * (b.y - hub.y) - (a.y - hub.y) * (b.x - hub.x);

function color(paint) {
  const [red, green, blue] = paint.match(/[0-9.]+/g).map(Number);
  return red > green && green > blue ? "orange" : blue > green && green > red ? "blue" : paint;
}

// An arrowhead is heavy at its base, so it points from its center of mass to the middle of its box.
function pointing(hub, barb) {
  const box = barb.getBBox(), mass = { x: 0, y: 0 }, samples = 60;
  for (let i = 0; i < samples; i++) {
    const point = barb.getPointAtLength(barb.getTotalLength() * i / samples);
    mass.x += point.x / samples;
    mass.y += point.y / samples;
  }
  const middle = { x: box.x + box.width / 2, y: box.y + box.height / 2 };
  return way(turn(hub, onScreen(barb, mass), onScreen(barb, middle)));
}

function spinning(hub, rotor) {
  const [spin] = rotor.getAnimations();
  if (!spin) return "still";
  spin.pause();
  const [before, after] = [0, 1 / 8].map(part => {
    spin.currentTime = spin.effect.getTiming().duration * part;
    return onScreen(rotor, { x: 0, y: -10 });
  });
  return way(turn(hub, before, after));
}

function describe(wheel) {
  const hub = onScreen(wheel, { x: 0, y: 0 });
  return {
    spin: ["clockwise", "counterclockwise"].find(name => wheel.classList.contains(name)),
    color: color(getComputedStyle(wheel.querySelector(".casing")).fill),
    arrows: [...wheel.querySelectorAll(".barb")].map(barb => pointing(hub, barb)),
    rotor: spinning(hub, wheel.querySelector(".rotor")),
  };
}

[...document.querySelectorAll(".wheeled")].map(describe);
"""

with open_browser() as browser:
    tab = Tab(browser)
    tab.resize(1280, 800)
    tab.visit("")
    wheels = tab.evaluate(MEASURE_WHEELS)

assert {wheel["spin"] for wheel in wheels} == {"clockwise", "counterclockwise"}, wheels
for wheel in wheels:
    spin = wheel["spin"]
    color = "orange" if spin == "clockwise" else "blue"
    assert wheel == {"spin": spin, "color": color, "arrows": [spin] * 4, "rotor": spin}, wheel
