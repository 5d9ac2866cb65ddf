"""Opens the built page in Chromium, with a script added to it that sends back what it finds."""
import http.server
import json
import os
import pathlib
import queue
import shutil
import signal
import subprocess
import sys
import tempfile
import threading
import urllib.parse

SITE = pathlib.Path(os.environ["SITE"])


class Handler(http.server.SimpleHTTPRequestHandler):
    def __init__(self, *args):
        super().__init__(*args, directory=SITE)

    def do_GET(self):
        path, _, query = self.path.partition("?")
        if path == "/":
            page = (SITE / "index.html").read_bytes()
            script = b'<script src="/test_script.js"></script>'
            self.reply("text/html", page.replace(b"<head>", b"<head>" + script))
        elif path == "/test_script.js":
            self.reply("text/javascript", self.server.script.encode())
        elif path == "/report":
            self.reply("text/plain", b"")
            self.server.reports.put(json.loads(urllib.parse.unquote(query)))
        else:
            super().do_GET()

    def reply(self, kind, body):
        self.send_response(200)
        self.send_header("Content-Type", f"{kind}; charset=utf-8")
        self.end_headers()
        self.wfile.write(body)

    def log_message(self, *args):
        pass


def run_in_page(scripts, address="/", seconds=300, **constants):
    """Gives what `main()` in the files `scripts` returns. They can read the constants."""
    chromium = os.environ.get("CHROME_PATH") or shutil.which("chromium")
    if not chromium:
        sys.exit("Put chromium on PATH, or name it in CHROME_PATH.")
    server = http.server.ThreadingHTTPServer(("127.0.0.1", 0), Handler)
    server.reports = queue.Queue()
    server.script = "\n".join(
        [f"const {name} = {json.dumps(value)};" for name, value in constants.items()]
        + [pathlib.Path(__file__).with_name(it).read_text() for it in ["built_page.js", *scripts]]
        + ["sendBack(main());"]
    )
    threading.Thread(target=server.serve_forever, daemon=True).start()
    with tempfile.TemporaryDirectory(ignore_cleanup_errors=True) as profile:
        flags = ["--no-sandbox"] if os.environ.get("STET_NO_BROWSER_SANDBOX") == "1" else []
        flags += ["--headless", "--mute-audio", "--autoplay-policy=no-user-gesture-required"]
        flags += ["--disable-background-networking", f"--user-data-dir={profile}"]
        browser = subprocess.Popen(
            [chromium, *flags, f"http://127.0.0.1:{server.server_port}{address}"],
            stdout=subprocess.DEVNULL,
            stderr=subprocess.DEVNULL,
            start_new_session=True,
        )
        try:
            report = server.reports.get(timeout=seconds)
        except queue.Empty:
            sys.exit("The page never reported. Did its sound start, and are its buttons there?")
        finally:
            os.killpg(browser.pid, signal.SIGKILL)
            browser.wait()

    expect("the script's error", report.get("error"), None)
    return report


def expect(what, found, wanted):
    if found != wanted:
        sys.exit(f"{what}\n   found: {found}\n  wanted: {wanted}")
