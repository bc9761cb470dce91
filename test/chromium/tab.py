"""Opens the built page in Chromium, and sends it keys and touches as a person's would arrive."""
import base64
import contextlib
import http.server
import json
import os
import shutil
import signal
import subprocess
import tempfile
import threading
import time
import zlib


class Site(http.server.SimpleHTTPRequestHandler):
    def __init__(self, *args):
        super().__init__(*args, directory=os.environ["SITE"])

    def log_message(self, *args):
        pass


@contextlib.contextmanager
def open_tab(address, preamble=""):
    """The preamble is a script that runs before the page's own."""
    server = http.server.ThreadingHTTPServer(("127.0.0.1", 0), Site)
    threading.Thread(target=server.serve_forever, daemon=True).start()
    chromium = os.environ.get("CHROME_PATH") or shutil.which("chromium")
    with tempfile.TemporaryDirectory(ignore_cleanup_errors=True) as profile:
        # Chromium reads its commands from descriptor 3, and replies on 4.
        browser = subprocess.Popen(
            ["sh", "-c", 'exec "$@" 3<&0 4>&1 >/dev/null', "sh", chromium, "--headless", "--no-sandbox",
             "--disable-background-networking", "--remote-debugging-pipe", "--window-size=1280,1100",
             f"--user-data-dir={profile}"],
            stdin=subprocess.PIPE, stdout=subprocess.PIPE, stderr=subprocess.DEVNULL, start_new_session=True)
        try:
            tab = Tab(browser)
            tab.command("Page.enable")
            tab.command("Page.addScriptToEvaluateOnNewDocument", source=preamble)
            tab.command("Page.navigate", url=f"http://127.0.0.1:{server.server_port}{address}")
            assert tab.becomes_true("document.querySelector('#ladder')"), "the page didn't open"
            yield tab
        finally:
            os.killpg(browser.pid, signal.SIGKILL)
            browser.wait()
            server.shutdown()


class Tab:
    def __init__(self, browser):
        self.browser, self.session, self.last_id = browser, {}, 0
        self.has_navigated = False
        target = self.command("Target.createTarget", url="about:blank")
        self.session = self.command("Target.attachToTarget", flatten=True, **target)

    def command(self, method, **params):
        self.last_id += 1
        message = {"id": self.last_id, "method": method, "params": params, **self.session}
        self.browser.stdin.write(json.dumps(message).encode() + b"\0")
        self.browser.stdin.flush()
        while (reply := self.next_message()).get("id") != self.last_id:
            pass
        assert "result" in reply, reply
        return reply["result"]

    def next_message(self):
        message = bytearray()
        while not message.endswith(b"\0"):
            waiting = self.browser.stdout.peek()
            assert waiting, "Chromium has stopped"
            piece, end, _ = waiting.partition(b"\0")
            message += self.browser.stdout.read(len(piece + end))
        parsed = json.loads(message[:-1])
        self.has_navigated |= parsed.get("method") == "Page.frameNavigated"
        return parsed

    def evaluate(self, expression):
        reply = self.command("Runtime.evaluate", expression=expression, returnByValue=True, awaitPromise=True)
        assert "exceptionDetails" not in reply, reply
        return reply["result"].get("value")

    def becomes_true(self, condition, seconds=30):
        deadline = time.monotonic() + seconds
        while not self.evaluate(f"Boolean({condition})"):
            if time.monotonic() > deadline:
                return False
            time.sleep(0.05)
        return True

    def navigate(self, method, **params):
        self.has_navigated = False
        self.command(method, **params)
        # A question that's put to the old page as it goes is never answered.
        while not self.has_navigated:
            self.next_message()

    def reload(self):
        self.evaluate("window.isStale = true")
        self.navigate("Page.reload")
        assert self.becomes_true("!window.isStale && document.querySelector('#ladder')"), "the page didn't reload"

    def box_of(self, selector):
        query = f"document.querySelector({json.dumps(selector)})"
        assert self.becomes_true(query), f"the page has no {selector}"
        return self.evaluate(f"{query}.getBoundingClientRect().toJSON()")

    def spot_in(self, selector, across=0.5, down=0.5):
        """The spot is given in shares of the element's width and height."""
        box = self.box_of(selector)
        return {"x": box["x"] + across * box["width"], "y": box["y"] + down * box["height"]}

    def texts(self, selector):
        return self.evaluate(f"[...document.querySelectorAll({json.dumps(selector)})].map(it => it.textContent)")

    def color_at(self, x, y):
        pixel = {"x": round(x), "y": round(y), "width": 1, "height": 1, "scale": 1}
        png = base64.b64decode(self.command("Page.captureScreenshot", clip=pixel)["data"])
        # The picture's only row has a byte for its filter, and then red, green and blue.
        return rows_of(png)[1:4]

    def tap(self, selector, across=0.5, down=0.5, radius=1):
        finger = {**self.spot_in(selector, across, down), "radiusX": radius, "radiusY": radius}
        self.command("Input.dispatchTouchEvent", type="touchStart", touchPoints=[finger])
        time.sleep(0.1)
        self.command("Input.dispatchTouchEvent", type="touchEnd", touchPoints=[])

    def click(self, selector, across=0.5, down=0.5, button="left"):
        point = self.spot_in(selector, across, down)
        for kind in ("mousePressed", "mouseReleased"):
            self.command("Input.dispatchMouseEvent", type=kind, button=button, clickCount=1, **point)

    def enter(self, selector):
        self.evaluate(f"document.querySelector({json.dumps(selector)}).focus()")
        key = {"key": "Enter", "code": "Enter", "windowsVirtualKeyCode": 13}
        self.command("Input.dispatchKeyEvent", type="keyDown", text="\r", **key)
        self.command("Input.dispatchKeyEvent", type="keyUp", **key)

    def escape(self):
        for kind in ("keyDown", "keyUp"):
            self.command("Input.dispatchKeyEvent", type=kind, key="Escape", code="Escape", windowsVirtualKeyCode=27)


def rows_of(png):
    packed, at = b"", 8
    while at < len(png):
        size = int.from_bytes(png[at:at + 4], "big")
        if png[at + 4:at + 8] == b"IDAT":
            packed += png[at + 8:at + 8 + size]
        at += size + 12
    return zlib.decompress(packed)
