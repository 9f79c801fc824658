"""Opens the built page in Chromium with a driver's script ahead of its own, and waits for its report."""
import http.server
import json
import os
import pathlib
import queue
import shutil
import signal
import subprocess
import sys
import tempfile
import threading

SITE = pathlib.Path(os.environ["SITE"])

reports = queue.Queue()


class Handler(http.server.SimpleHTTPRequestHandler):
    def __init__(self, *args):
        super().__init__(*args, directory=SITE)

    def do_GET(self):
        if self.path == "/":
            page = (SITE / "index.html").read_bytes()
            ahead = b'<script src="/driver.js"></script><script'
            self.reply("text/html", page.replace(b"<script", ahead, 1))
        elif self.path == "/driver.js":
            self.reply("text/javascript", self.server.driver)
        else:
            super().do_GET()

    def do_POST(self):
        report = json.loads(self.rfile.read(int(self.headers["Content-Length"])))
        self.reply("text/plain", b"")
        reports.put(report)

    def reply(self, content_type, body):
        self.send_response(200)
        self.send_header("Content-Type", f"{content_type}; charset=utf-8")
        self.end_headers()
        self.wfile.write(body)

    def log_message(self, *args):
        pass


def command(profile):
    chromium = os.environ.get("CHROME_PATH") or os.environ.get("CHROME") or shutil.which("chromium")
    if not chromium:
        sys.exit("Chromium wasn't found. Put it on PATH, or name it in CHROME_PATH.")
    words = [chromium, "--headless", f"--user-data-dir={profile}", "--disable-background-networking"]
    if os.geteuid() == 0:
        words.append("--no-sandbox")  # Chromium won't start as root without this.
    return words


def report_of(driver, **constants):
    """The driver's script can read each of the constants by its name."""
    server = http.server.ThreadingHTTPServer(("127.0.0.1", 0), Handler)
    declared = "".join(f"const {name} = {json.dumps(value)};" for name, value in constants.items())
    server.driver = declared.encode() + pathlib.Path(__file__).with_name(driver).read_bytes()
    threading.Thread(target=server.serve_forever, daemon=True).start()
    with tempfile.TemporaryDirectory(ignore_cleanup_errors=True) as profile:
        words = command(profile) + [f"http://127.0.0.1:{server.server_port}/"]
        browser = subprocess.Popen(words, stderr=subprocess.DEVNULL, start_new_session=True)
        try:
            report = reports.get(timeout=240)
        except queue.Empty:
            sys.exit("The page never reported what it played.")
        finally:
            os.killpg(browser.pid, signal.SIGKILL)
            browser.wait()
    if "error" in report:
        sys.exit(report["error"])
    return report
