#!/usr/bin/env python3
"""Records the built page's real synthesizer in Chromium, and measures what comes out."""
import array
import cmath
import http.server
import os
import pathlib
import queue
import shutil
import signal
import subprocess
import tempfile
import threading

RATE = 22050
SITE = pathlib.Path(os.environ["SITE"])
RECORDER = pathlib.Path(__file__).parent / "sound" / "recorder.js"
recordings = queue.Queue()


class Handler(http.server.SimpleHTTPRequestHandler):
    """Serves the site with the recorder added, and takes the recording."""

    def __init__(self, *args):
        super().__init__(*args, directory=SITE)

    def do_GET(self):
        if self.path == "/recorder.js":
            self.reply("text/javascript", RECORDER.read_bytes())
        elif self.path.startswith("/?"):
            page = (SITE / "index.html").read_bytes()
            self.reply("text/html", page + b'<script src="/recorder.js"></script>')
        else:
            super().do_GET()

    def do_POST(self):
        body = self.rfile.read(int(self.headers["Content-Length"]))
        self.reply("text/plain", b"")
        recordings.put(array.array("f", body))

    def reply(self, kind, body):
        self.send_response(200)
        self.send_header("Content-Type", kind)
        self.end_headers()
        self.wfile.write(body)

    def log_message(self, *args):
        pass


def record():
    server = http.server.ThreadingHTTPServer(("127.0.0.1", 0), Handler)
    threading.Thread(target=server.serve_forever, daemon=True).start()
    chromium = os.environ.get("CHROME_PATH") or shutil.which("chromium")
    with tempfile.TemporaryDirectory(ignore_cleanup_errors=True) as profile:
        browser = subprocess.Popen(
            [chromium, "--headless", "--no-sandbox", "--disable-background-networking",
             "--remote-debugging-port=0", f"--user-data-dir={profile}",
             f"http://127.0.0.1:{server.server_port}/?evening=3"],
            stdout=subprocess.DEVNULL, stderr=subprocess.DEVNULL, start_new_session=True)
        try:
            return recordings.get(timeout=120)
        finally:
            os.killpg(browser.pid, signal.SIGKILL)
            browser.wait()


def between(samples, start, end):
    return samples[int(start * RATE):int(end * RATE)]


def strength(samples, hertz):
    turn = -2j * cmath.pi * hertz / RATE
    return abs(sum(sample * cmath.exp(turn * i) for i, sample in enumerate(samples))) / len(samples)


def pitch(samples):
    """The echo can make an overtone louder than its note, so this weighs the first three together."""
    def power(hertz):
        return sum(strength(samples, hertz * partial) ** 2 for partial in (1, 2, 3))

    return max(range(150, 560), key=power)


def share_on_harmonics(samples):
    """How much of the sound's power is at whole multiples of 44 Hz."""
    on_harmonics = sum(2 * strength(samples, 44 * multiple) ** 2 for multiple in range(1, 61))
    return on_harmonics / (sum(sample * sample for sample in samples) / len(samples))


def peak(samples):
    return max(map(abs, samples))


sound = record()
call = [pitch(between(sound, 0.36 * beat + 0.12, 0.36 * beat + 0.34)) for beat in range(3)]
purity = share_on_harmonics(between(sound, 17, 18))
print(f"The call is {call} Hz, the chord is {purity:.2%} harmonic, and the peak is {peak(sound):.2f}.")

assert all(abs(heard - wanted) <= 1 for heard, wanted in zip(call, [176, 484, 220])), "it's out of tune"
assert purity > 0.99, "the closing chord has a pitch that isn't a harmonic"
assert 0.2 < peak(sound) < 1.0, "it's too quiet, or it clips"
assert peak(between(sound, 24, 26)) < 0.001, "a note never ends"
