"""Drives the built site in Chromium, for what a page test can't ask of a browser."""
import contextlib
import functools
import http.server
import json
import os
import select
import shutil
import subprocess
import sys
import tempfile
import threading
import time

PATIENCE = 60  # seconds


class Site(http.server.SimpleHTTPRequestHandler):
    def log_message(self, *_):
        pass


class Browser:
    """Speaks the DevTools protocol, over the pipes that Chromium has as its files 3 and 4."""

    def __init__(self, origin, commands, replies):
        self.origin, self.commands, self.replies = origin, commands, replies
        self.unread, self.last_id = b"", 0

    def call(self, method, session=None, **params):
        self.last_id += 1
        command = {"id": self.last_id, "method": method, "params": params}
        if session:
            command["sessionId"] = session
        self.commands.write(json.dumps(command).encode() + b"\0")
        self.commands.flush()
        while (reply := self.next_message()).get("id") != self.last_id:
            pass
        if "error" in reply:
            raise ConnectionError(f"{method}: {reply['error']}")
        return reply["result"]

    def next_message(self):
        while b"\0" not in self.unread:
            is_ready = select.select([self.replies], [], [], PATIENCE)[0]
            more = is_ready and os.read(self.replies, 1 << 16)
            if not more:
                sys.exit("Chromium stopped answering.")
            self.unread += more
        message, self.unread = self.unread.split(b"\0", 1)
        return json.loads(message)


class Tab:
    def __init__(self, browser):
        self.browser = browser
        self.target = browser.call("Target.createTarget", url="about:blank")["targetId"]
        attached = browser.call("Target.attachToTarget", targetId=self.target, flatten=True)
        self.call = functools.partial(browser.call, session=attached["sessionId"])

    def evaluate(self, script):
        answer = self.call(
            "Runtime.evaluate", expression=script, returnByValue=True, awaitPromise=True
        )
        assert "exceptionDetails" not in answer, answer
        return answer["result"].get("value")

    def wait_until(self, script):
        deadline = time.monotonic() + PATIENCE
        while time.monotonic() < deadline:
            # A page that's being replaced can't answer.
            with contextlib.suppress(ConnectionError):
                if self.evaluate(f"Boolean({script})"):
                    return
            time.sleep(0.02)
        sys.exit(f"This never came true: {script}")

    def resize(self, width, height, pixel_ratio=1):
        window = {"width": width, "height": height, "deviceScaleFactor": pixel_ratio}
        self.call("Emulation.setDeviceMetricsOverride", mobile=False, **window)

    def visit(self, query):
        self.call("Page.navigate", url=f"{self.browser.origin}/{query}")
        self.wait_for_screen()

    def reload(self):
        self.evaluate("window.isStale = true")
        self.call("Page.reload")
        self.wait_until("!window.isStale")
        self.wait_for_screen()

    def steps_in_history(self):
        """Every number of steps by which `go` would reach another of the site's entries."""
        here, count = self.evaluate("[navigation.currentEntry.index, navigation.entries().length]")
        return [index - here for index in range(count) if index != here]

    def go(self, steps):
        """Goes this many entries forward in the history at once, or back if that's negative."""
        key = self.evaluate(f"navigation.entries()[navigation.currentEntry.index + {steps}].key")
        self.evaluate(f"setTimeout(() => history.go({steps}))")
        self.wait_until(f"navigation.currentEntry.key == '{key}'")
        self.wait_for_screen()

    def wait_for_screen(self):
        self.wait_until("document.querySelector('.board, .easel')")
        self.evaluate("new Promise(done => requestAnimationFrame(() => setTimeout(done, 50)))")

    def close(self):
        self.browser.call("Target.closeTarget", targetId=self.target)

    def texts(self, selector):
        return self.evaluate(
            f"[...document.querySelectorAll({json.dumps(selector)})].map(it => it.textContent)"
        )

    def click(self, label):
        button = f"""[...document.querySelectorAll("button")].find(
          it => (it.ariaLabel ?? it.textContent.trim()) == {json.dumps(label)})"""
        self.wait_until(button)
        self.evaluate(f"{button}.click()")

    def type(self, label, text):
        field = f"""document.querySelector('input[aria-label="{label}"]')"""
        self.wait_until(field)
        self.evaluate(f"{field}.focus(); {field}.select()")
        self.call("Input.insertText", text=text)

    def play(self, letters):
        for letter in letters:
            key = {"U": "ArrowUp", "D": "ArrowDown", "L": "ArrowLeft", "R": "ArrowRight"}[letter]
            for kind in ["keyDown", "keyUp"]:
                self.call("Input.dispatchKeyEvent", type=kind, key=key, code=key)


@contextlib.contextmanager
def open_browser(*flags):
    """Serves the site, and starts a browser that has never seen it."""
    chromium = os.environ.get("CHROME_PATH") or os.environ.get("CHROME") or shutil.which("chromium")
    if not chromium:
        sys.exit("Chromium isn't on PATH, and CHROME_PATH isn't set.")

    # Chromium keeps its sandbox unless Stet has been told to start it without one.
    if os.environ.get("STET_NO_BROWSER_SANDBOX"):
        flags += ("--no-sandbox",)

    handler = functools.partial(Site, directory=os.environ["SITE"])
    server = http.server.ThreadingHTTPServer(("127.0.0.1", 0), handler)
    threading.Thread(target=server.serve_forever, daemon=True).start()
    (its_commands, commands), (replies, its_replies) = os.pipe(), os.pipe()
    with tempfile.TemporaryDirectory(ignore_cleanup_errors=True) as profile:
        process = subprocess.Popen(
            ["bash", "-c", f'exec "$@" 3<&{its_commands} 4>&{its_replies}', "-", chromium, *flags]
            + ["--headless", "--remote-debugging-pipe", f"--user-data-dir={profile}"],
            pass_fds=[its_commands, its_replies],
            stderr=subprocess.DEVNULL,
        )
        os.close(its_commands)
        os.close(its_replies)
        try:
            # Chromium ends when this pipe is closed.
            with open(commands, "wb") as pipe:
                yield Browser(f"http://127.0.0.1:{server.server_port}", pipe, replies)
        finally:
            process.wait(PATIENCE)
            os.close(replies)
            server.shutdown()
