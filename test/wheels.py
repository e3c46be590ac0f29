#!/usr/bin/env python3
"""Checks the parts of a wheel's mark that a page test can't measure, on the built site.

The help says that orange turns a push right, and blue turns it left. So on an orange wheel the
arrowheads have to point clockwise and the rotor has to spin that way, and on a blue one the other.
"""
import functools
import http.server
import json
import os
import re
import shutil
import subprocess
import sys
import tempfile
import threading

PROBE = b"""<!doctype html>
<iframe src="/" width="1280" height="800"></iframe>
<pre></pre>
<script>
const onScreen = (shape, { x, y }) => new DOMPoint(x, y).matrixTransform(shape.getScreenCTM());
const way = turn => turn > 0 ? "clockwise" : turn < 0 ? "counterclockwise" : "neither";

// Positive if it's clockwise from a to b round the hub, since y grows downward.
const turn = (hub, a, b) => (a.x - hub.x) * (b.y - hub.y) - (a.y - hub.y) * (b.x - hub.x);

function color(paint) {
  const [red, green, blue] = paint.match(/[0-9.]+/g).map(Number);
  return red > green && green > blue ? "orange" : blue > green && green > red ? "blue" : paint;
}

// An arrowhead is heavy at its base, so it points from its center of mass to the middle of its box.
function pointing(hub, barb) {
  const box = barb.getBBox(), mass = { x: 0, y: 0 }, samples = 60;
  for (let i = 0; i < samples; i++) {
    const point = barb.getPointAtLength(barb.getTotalLength() * i / samples);
    mass.x += point.x / samples;
    mass.y += point.y / samples;
  }
  const middle = { x: box.x + box.width / 2, y: box.y + box.height / 2 };
  return way(turn(hub, onScreen(barb, mass), onScreen(barb, middle)));
}

function spinning(hub, rotor) {
  const [spin] = rotor.getAnimations();
  if (!spin) return "still";
  spin.pause();
  const [before, after] = [0, 1 / 8].map(part => {
    spin.currentTime = spin.effect.getTiming().duration * part;
    return onScreen(rotor, { x: 0, y: -10 });
  });
  return way(turn(hub, before, after));
}

function describe(wheel) {
  const hub = onScreen(wheel, { x: 0, y: 0 });
  return {
    spin: ["clockwise", "counterclockwise"].find(name => wheel.classList.contains(name)),
    color: color(getComputedStyle(wheel.querySelector(".casing")).fill),
    arrows: [...wheel.querySelectorAll(".barb")].map(barb => pointing(hub, barb)),
    rotor: spinning(hub, wheel.querySelector(".rotor")),
  };
}

const timer = setInterval(() => {
  if (!frames[0].document.querySelector(".board")) return;
  clearInterval(timer);
  const wheels = [...frames[0].document.querySelectorAll(".wheeled")];
  document.querySelector("pre").textContent = JSON.stringify(wheels.map(describe));
}, 100);
</script>
"""


class Site(http.server.SimpleHTTPRequestHandler):
    def do_GET(self):
        if self.path != "/probe":
            return super().do_GET()
        self.send_response(200)
        self.send_header("Content-Type", "text/html")
        self.end_headers()
        self.wfile.write(PROBE)

    def log_message(self, *_):
        pass


def measure_wheels():
    chromium = os.environ.get("CHROME_PATH") or os.environ.get("CHROME") or shutil.which("chromium")
    if not chromium:
        sys.exit("Chromium isn't on PATH, and CHROME_PATH isn't set.")

    handler = functools.partial(Site, directory=os.environ["SITE"])
    server = http.server.ThreadingHTTPServer(("127.0.0.1", 0), handler)
    threading.Thread(target=server.serve_forever, daemon=True).start()

    # Chromium keeps its sandbox unless Stet has been told to start it without one.
    flags = ["--no-sandbox"] if os.environ.get("STET_NO_BROWSER_SANDBOX") else []
    with tempfile.TemporaryDirectory(ignore_cleanup_errors=True) as profile:
        flags += ["--headless", f"--user-data-dir={profile}", "--virtual-time-budget=20000"]
        address = f"http://127.0.0.1:{server.server_port}/probe"
        run = subprocess.run(
            [chromium, *flags, "--dump-dom", address], capture_output=True, text=True, timeout=50
        )

    found = re.search(r"<pre>(.+?)</pre>", run.stdout)
    if not found:
        sys.exit(f"The page drew no board.\n{run.stderr}")
    return json.loads(found[1])


wheels = measure_wheels()
assert {wheel["spin"] for wheel in wheels} == {"clockwise", "counterclockwise"}, wheels
for wheel in wheels:
    spin = wheel["spin"]
    color = "orange" if spin == "clockwise" else "blue"
    assert wheel == {"spin": spin, "color": color, "arrows": [spin] * 4, "rotor": spin}, wheel
