#!/usr/bin/env python3
"""Checks which sounds the built page really starts in Chromium, and when.

A page test can't look into Web Audio, so this serves the site with speaker.js added to it. That
works the page's buttons, listens to each sound that's started, and sends back what it heard.
"""
import http.server
import json
import os
import pathlib
import queue
import shutil
import signal
import subprocess
import sys
import tempfile
import threading
import urllib.parse

SITE = pathlib.Path(os.environ["SITE"])
LISTENER = pathlib.Path(__file__).with_name("speaker.js")
reports = queue.Queue()

# The opening piece, worked out by hand from its score. Each note has its tick in the loop, its
# throw's height, and its key's number from the left.
TICKS = [2, 6, 8, 9, 12, 14, 16, 18, 20, 22, 24]
HEIGHTS = [5, 3, 5, 7, 3, 3, 6, 3, 5, 4, 3]
KEYS = [9, 4, 12, 10, 7, 5, 1, 4, 6, 8, 7]
TICK_SECONDS = 0.15

# One loop is played in each of these moods. Sunny comes twice, since the speaker keeps its sounds.
LOOPS = [
    ("Sunny", "piano", "E5 G4 A5 F5 C5 A4 D4 G4 B4 D5 C5"),
    ("Wistful", "piano", "Eb5 G4 Ab5 F5 C5 Ab4 D4 G4 Bb4 D5 C5"),
    ("Dreamy", "celesta", "E5 G4 A5 F#5 C5 A4 D4 G4 B4 D5 C5"),
    ("Fiery", "marimba", "E5 G4 Ab5 F5 C5 Ab4 Db4 G4 Bb4 Db5 C5"),
    ("Sunny", "piano", "E5 G4 A5 F5 C5 A4 D4 G4 B4 D5 C5"),
]


class Handler(http.server.SimpleHTTPRequestHandler):
    def __init__(self, *args):
        super().__init__(*args, directory=SITE)

    def do_GET(self):
        if self.path == "/":
            page = (SITE / "index.html").read_bytes()
            script = b'<script src="/speaker.js"></script>'
            self.reply("text/html", page.replace(b"<head>", b"<head>" + script))
        elif self.path == "/speaker.js":
            moods = json.dumps([mood for mood, _, _ in LOOPS])
            code = f"const moods = {moods};\n{LISTENER.read_text()}"
            self.reply("text/javascript", code.encode())
        elif self.path.startswith("/report?"):
            self.reply("text/plain", b"")
            reports.put(json.loads(urllib.parse.unquote(self.path.removeprefix("/report?"))))
        else:
            super().do_GET()

    def reply(self, kind, body):
        self.send_response(200)
        self.send_header("Content-Type", f"{kind}; charset=utf-8")
        self.end_headers()
        self.wfile.write(body)

    def log_message(self, *args):
        pass


def listen():
    chromium = os.environ.get("CHROME_PATH") or shutil.which("chromium")
    if not chromium:
        sys.exit("Put chromium on PATH, or name it in CHROME_PATH.")
    server = http.server.ThreadingHTTPServer(("127.0.0.1", 0), Handler)
    threading.Thread(target=server.serve_forever, daemon=True).start()
    with tempfile.TemporaryDirectory(ignore_cleanup_errors=True) as profile:
        flags = ["--no-sandbox"] if os.environ.get("STET_NO_BROWSER_SANDBOX") == "1" else []
        flags += ["--headless", "--mute-audio", "--autoplay-policy=no-user-gesture-required"]
        flags += ["--disable-background-networking", f"--user-data-dir={profile}"]
        browser = subprocess.Popen(
            [chromium, *flags, f"http://127.0.0.1:{server.server_port}/"],
            stdout=subprocess.DEVNULL,
            stderr=subprocess.DEVNULL,
            start_new_session=True,
        )
        try:
            return reports.get(timeout=120)
        except queue.Empty:
            sys.exit("The page never reported. Did its sound start, and are its buttons there?")
        finally:
            os.killpg(browser.pid, signal.SIGKILL)
            browser.wait()


def expect(what, found, wanted):
    if found != wanted:
        sys.exit(f"{what}\n   found: {found}\n  wanted: {wanted}")


def check(report):
    expect("the listener's error", report.get("error"), None)
    expect("the number of loops", len(report["loops"]), len(LOOPS))
    first_start = report["loops"][0][0]["start"]
    for number, ((mood, voice, tune), sounds) in enumerate(zip(LOOPS, report["loops"])):

        def each(field):
            return [sound[field] for sound in sounds]

        expect(f"{mood}: the notes", " ".join(each("note")), tune)
        expect(f"{mood}: the voice", set(each("voice")), {voice})
        expect(f"{mood}: whether they reach the ears", set(each("isHeard")), {True})
        expect(f"{mood}: whether they reach a video", set(each("isRecorded")), {True})
        expect(
            f"{mood}: the loudness",
            [round(gain, 3) for gain in each("gain")],
            [round(0.28 + 0.03 * height, 3) for height in HEIGHTS],
        )
        expect(
            f"{mood}: the side that they come from",
            [round(pan, 3) for pan in each("pan")],
            [round(0.6 * (key - 7) / 7, 3) for key in KEYS],
        )
        expect(
            f"{mood}: the rhythm, in ticks",
            [round((start - first_start) / TICK_SECONDS, 3) for start in each("start")],
            [24 * number + tick - TICKS[0] for tick in TICKS],
        )
        expect(f"{mood}: early or late notes", [d for d in each("delay") if not 0 <= d <= 0.07], [])

    expect("the sounds while it's muted", report["muted"], [])
    expect("the sounds while the browser has suspended them", report["suspended"], [])


check(listen())
