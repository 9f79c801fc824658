"""Serves the built page, and drives it through Chromium's DevTools. Every script runs it this way."""
import base64
import functools
import http.server
import json
import os
import pathlib
import select
import shutil
import signal
import subprocess
import sys
import tempfile
import threading
import time

import midi

SITE = pathlib.Path(os.environ["SITE"])


def command(profile):
    chromium = os.environ.get("CHROME_PATH") or os.environ.get("CHROME") or shutil.which("chromium")
    if not chromium:
        sys.exit("Chromium wasn't found. Put it on PATH, or name it in CHROME_PATH.")
    words = [chromium, "--headless", f"--user-data-dir={profile}", "--disable-background-networking"]
    if os.geteuid() == 0:
        words.append("--no-sandbox")  # Chromium won't start as root without this.
    return words


class Files(http.server.SimpleHTTPRequestHandler):
    def log_message(self, *args):
        pass


class Browser:
    """One profile and one tab. It can be started again after it has been closed or killed."""

    def __init__(self, *scripts):
        """page.js runs ahead of the page's own script, and so do any others of this folder that are named."""
        folder = pathlib.Path(__file__).parent
        self.script = "\n".join((folder / name).read_text("utf-8") for name in ["page.js", *scripts])
        self.profile = tempfile.TemporaryDirectory(ignore_cleanup_errors=True)
        files = functools.partial(Files, directory=SITE)
        server = http.server.ThreadingHTTPServer(("127.0.0.1", 0), files)
        threading.Thread(target=server.serve_forever, daemon=True).start()
        self.address = f"http://127.0.0.1:{server.server_port}/"

    def __enter__(self):
        self.start()
        return self

    def __exit__(self, *error):
        self.kill()
        self.profile.cleanup()

    def start(self):
        # Chromium reads commands from its third file, and answers on its fourth.
        shell = ["sh", "-c", 'exec "$@" 3<&0 4>&1 </dev/null >/dev/null 2>&1', "sh"]
        words = command(self.profile.name) + ["--remote-debugging-pipe", "about:blank"]
        self.process = subprocess.Popen(
            shell + words, stdin=subprocess.PIPE, stdout=subprocess.PIPE, bufsize=0, start_new_session=True
        )
        self.unread, self.sent, self.session = b"", 0, None
        tab = self.send("Target.createTarget", url="about:blank")["targetId"]
        self.session = self.send("Target.attachToTarget", targetId=tab, flatten=True)["sessionId"]
        self.send("Page.enable")
        self.send("Emulation.setDeviceMetricsOverride", width=1280, height=800, deviceScaleFactor=1, mobile=False)
        self.send("Page.addScriptToEvaluateOnNewDocument", source=self.script)
        self.open()

    def open(self):
        self.send("Page.navigate", url=self.address)
        self.wait_until("document.getElementById('instrument')")

    def close(self):
        self.send("Browser.close")
        self.process.wait(60)

    def kill(self):
        if self.process.poll() is None:
            os.killpg(self.process.pid, signal.SIGKILL)
            self.process.wait()

    def send(self, method, **params):
        self.sent += 1
        message = {"id": self.sent, "method": method, "params": params}
        if self.session and not method.startswith(("Browser.", "Target.")):
            message["sessionId"] = self.session
        self.process.stdin.write(json.dumps(message).encode() + b"\0")
        while True:
            while b"\0" not in self.unread:
                has_answer = select.select([self.process.stdout], [], [], 240)[0]
                more = has_answer and self.process.stdout.read(1 << 20)
                if not more:
                    raise RuntimeError(f"Chromium didn't answer {method}.")
                self.unread += more
            line, self.unread = self.unread.split(b"\0", 1)
            reply = json.loads(line)
            if reply.get("id") == self.sent:
                if "error" in reply:
                    raise RuntimeError(f"{method}: {reply['error']}")
                return reply["result"]

    def run(self, script):
        found = self.send("Runtime.evaluate", expression=script, awaitPromise=True, returnByValue=True)
        if "exceptionDetails" in found:
            raise RuntimeError(f"{script}: {found['result'].get('description')}")
        return found["result"].get("value")

    def call(self, function, *arguments):
        return self.run(f"{function}(...{json.dumps(arguments)})")

    def wait_until(self, condition):
        deadline = time.monotonic() + 60
        while not self.run(f"Boolean({condition})"):
            if time.monotonic() > deadline:
                raise RuntimeError(f"The page never came to {condition}.")
            time.sleep(0.05)

    def middle_of(self, label):
        box = self.run(f"button({json.dumps(label)}).getBoundingClientRect().toJSON()")
        return {"x": box["x"] + box["width"] / 2, "y": box["y"] + box["height"] / 2}

    def click(self, label, button="left", pointer="mouse"):
        point = self.middle_of(label)
        for kind in ["mousePressed", "mouseReleased"]:
            self.send("Input.dispatchMouseEvent", type=kind, button=button, pointerType=pointer, clickCount=1, **point)

    def key(self, kind, key):
        """The key is a digit, or " " for Space, which needs its text and number to press a button."""
        code = "Space" if key == " " else f"Digit{key}"
        text = str(key)
        self.send("Input.dispatchKeyEvent", type=kind, code=code, key=text, text=text, windowsVirtualKeyCode=ord(text))

    def press(self, key):
        self.key("keyDown", key)
        self.key("keyUp", key)

    def current_chord(self):
        return self.run("document.querySelector('.chord[aria-current=true]').textContent")

    def saved_file(self):
        """Presses Save MIDI, and gives the file."""
        self.run("window.download = null")
        self.click("Save MIDI")
        self.wait_until("download")
        return base64.b64decode(self.run("download.bytes().then(bytes => bytes.toBase64())"))

    def saved_tune(self):
        return midi.tune_in(self.saved_file())
