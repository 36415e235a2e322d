"""Plays the built page in Chromium, for what a page test can't do to a browser.

It speaks the DevTools protocol over a pipe, and needs only Python's own library.
"""
import base64
import contextlib
import functools
import http.server
import json
import os
import select
import shutil
import struct
import subprocess
import tempfile
import threading
import time
import zlib

PATIENCE = 60  # seconds


class QuietHandler(http.server.SimpleHTTPRequestHandler):
    def log_message(self, *_):
        pass


@contextlib.contextmanager
def open_game(*flags):
    """Serves $SITE, and gives a Tab that shows it in a browser with nothing saved."""
    handler = functools.partial(QuietHandler, directory=os.environ["SITE"])
    server = http.server.ThreadingHTTPServer(("127.0.0.1", 0), handler)
    threading.Thread(target=server.serve_forever, daemon=True).start()
    program = os.environ.get("CHROME_PATH") or shutil.which("chromium")
    assert program, "Chromium isn't on PATH, and CHROME_PATH isn't set"
    if os.environ.get("STET_NO_BROWSER_SANDBOX"):
        flags += ("--no-sandbox",)

    with tempfile.TemporaryDirectory(ignore_cleanup_errors=True) as profile:
        # Chromium reads commands from descriptor 3, and answers on 4.
        browser = subprocess.Popen(
            ["sh", "-c", 'exec "$@" 3<&0 4>&1 </dev/null >/dev/null 2>&1', "sh", program, "--headless",
             "--remote-debugging-pipe", f"--user-data-dir={profile}", "--window-size=1280,1100", *flags],
            stdin=subprocess.PIPE, stdout=subprocess.PIPE, bufsize=0)
        try:
            yield Tab(browser, f"http://127.0.0.1:{server.server_port}/")
        finally:
            browser.terminate()
            browser.wait()
            server.shutdown()


def wait_until(condition, complaint):
    deadline = time.monotonic() + PATIENCE
    while not condition():
        assert time.monotonic() < deadline, complaint
        time.sleep(0.1)


class Tab:
    def __init__(self, browser, address):
        self.browser, self.unread, self.last_id, self.session = browser, b"", 0, None
        self.target = self.send("Target.createTarget", url=address)["targetId"]
        self.session = self.send("Target.attachToTarget", targetId=self.target, flatten=True)["sessionId"]
        wait_until(lambda: self.run("!!document.querySelector('canvas')"), "the page didn't open")

    def send(self, method, **params):
        self.last_id += 1
        command = {"id": self.last_id, "method": method, "params": params}
        if not method.startswith(("Browser.", "Target.")):
            command["sessionId"] = self.session
        self.browser.stdin.write(json.dumps(command).encode() + b"\0")
        while True:
            while b"\0" not in self.unread:
                assert select.select([self.browser.stdout], [], [], PATIENCE)[0], f"{method} got no answer"
                more = self.browser.stdout.read(1 << 20)
                assert more, "Chromium has gone"
                self.unread += more
            text, self.unread = self.unread.split(b"\0", 1)
            reply = json.loads(text)
            if reply.get("id") == self.last_id:
                assert "error" not in reply, reply
                return reply["result"]

    def run(self, script):
        reply = self.send("Runtime.evaluate", expression=script, returnByValue=True, awaitPromise=True)
        assert "exceptionDetails" not in reply, reply
        return reply["result"].get("value")

    def texts(self, selector):
        return self.run(f"[...document.querySelectorAll({json.dumps(selector)})].map(it => it.textContent)")

    def click(self, label):
        """Presses the control whose name starts with `label`."""
        self.run(f"""[...document.querySelectorAll('button, input')].find(it =>
            (it.ariaLabel ?? (it.labels[0] ?? it).textContent).startsWith({json.dumps(label)})).click()""")

    def choose(self, plan):
        """Puts a plan in the planner. It's written as in "Duchess A 65"."""
        ball, gate, barrels = plan.split()
        self.click(ball)
        self.click(f"Gate {gate}")
        self.run(f"""{{
            const water = document.querySelector('.water input')
            water.value = {barrels}
            for (const name of ['input', 'change']) water.dispatchEvent(new Event(name, {{ bubbles: true }}))
        }}""")

    def open_gate(self, plan):
        self.choose(plan)
        self.click("Open the gate")

    def boxes(self, selector):
        return self.run(f"""[...document.querySelectorAll({json.dumps(selector)})]
            .map(it => it.getBoundingClientRect().toJSON())""")

    def screenshot(self):
        return Screenshot(base64.b64decode(self.send("Page.captureScreenshot", optimizeForSpeed=True)["data"]))


class Screenshot:
    """Reads just the kind of PNG that Chromium writes when it's told to hurry."""

    def __init__(self, png):
        width, height, depth, kind = struct.unpack(">IIBB", png[16:26])
        assert depth == 8 and kind in (2, 6), "the picture isn't RGB or RGBA"
        packed, at = b"", 8
        while at < len(png):
            size, name = struct.unpack(">I4s", png[at:at + 8])
            if name == b"IDAT":
                packed += png[at + 8:at + 8 + size]
            at += size + 12

        self.step = step = 3 if kind == 2 else 4
        raw, stride = zlib.decompress(packed), width * step + 1
        self.rows, row = [], bytes(stride - 1)
        for start in range(0, height * stride, stride):
            assert raw[start] == 2, "a row isn't given as its difference from the one above"
            row = bytes((above + change) & 255 for above, change in zip(row, raw[start + 1:start + stride]))
            self.rows.append(row)

    def crop(self, box, every=1):
        """The pixels in a box, as rows of (red, green, blue)."""
        columns = range(round(box["left"]) * self.step, round(box["right"]) * self.step, every * self.step)
        return [[tuple(row[at:at + 3]) for at in columns]
                for row in self.rows[round(box["top"]):round(box["bottom"]):every]]
