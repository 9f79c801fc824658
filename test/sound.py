#!/usr/bin/env python3
"""Plays the built page in Chromium, and measures the sound that comes out of Web Audio.

The page tests put a fake in the speaker's place, so this is the only check of the real one.
listen.js plays and measures, and this file serves it with the page and judges what it heard.
"""
import http.server
import json
import math
import os
import pathlib
import queue
import shutil
import signal
import subprocess
import sys
import tempfile
import threading

SITE = pathlib.Path(os.environ["SITE"])
LISTENER = pathlib.Path(__file__).with_name("listen.js")
PITCHES = ["C", "C♯", "D", "D♯", "E", "F", "F♯", "G", "G♯", "A", "A♯", "B"]

reports = queue.Queue()


class Handler(http.server.SimpleHTTPRequestHandler):
    def __init__(self, *args):
        super().__init__(*args, directory=SITE)

    def do_GET(self):
        if self.path == "/":
            page = (SITE / "index.html").read_bytes()
            ahead = b'<script src="/listen.js"></script><script'
            self.reply("text/html", page.replace(b"<script", ahead, 1))
        elif self.path == "/listen.js":
            self.reply("text/javascript", LISTENER.read_bytes())
        else:
            super().do_GET()

    def do_POST(self):
        report = json.loads(self.rfile.read(int(self.headers["Content-Length"])))
        self.reply("text/plain", b"")
        reports.put(report)

    def reply(self, content_type, body):
        self.send_response(200)
        self.send_header("Content-Type", f"{content_type}; charset=utf-8")
        self.end_headers()
        self.wfile.write(body)

    def log_message(self, *args):
        pass


def listen():
    chromium = os.environ.get("CHROME_PATH") or os.environ.get("CHROME") or shutil.which("chromium")
    if not chromium:
        sys.exit("Chromium wasn't found. Put it on PATH, or name it in CHROME_PATH.")
    server = http.server.ThreadingHTTPServer(("127.0.0.1", 0), Handler)
    threading.Thread(target=server.serve_forever, daemon=True).start()
    with tempfile.TemporaryDirectory(ignore_cleanup_errors=True) as profile:
        command = [chromium, "--headless", f"--user-data-dir={profile}"]
        command.append("--disable-background-networking")
        if os.geteuid() == 0:
            command.append("--no-sandbox")  # Chromium won't start as root without this.
        command.append(f"http://127.0.0.1:{server.server_port}/")
        browser = subprocess.Popen(command, stderr=subprocess.DEVNULL, start_new_session=True)
        try:
            return reports.get(timeout=240)
        except queue.Empty:
            sys.exit("The page never reported what it played.")
        finally:
            os.killpg(browser.pid, signal.SIGKILL)
            browser.wait()


def midi_number(name):
    return PITCHES.index(name[:-1]) + 12 * (int(name[-1]) + 1)


def tuned_hertz(name):
    return 440 * 2 ** ((midi_number(name) - 69) / 12)


def problems(report):
    if report["level_before_playing"] != 0:
        yield "There was a sound before the first press."

    for press in report["presses"]:
        name = press["lit"]
        tuned = tuned_hertz(name)
        cents = 1200 * math.log2(press["hertz"] / tuned)
        if press["level"] < 0.05:
            yield f"{name} could hardly be heard."
        if abs(cents) > 10:
            yield f"{name} sounded at {press['hertz']:.1f} Hz, and should be {tuned:.1f}."
        # The limiter looks 6 ms ahead.
        if press["delay_ms"] > 10:
            yield f"{name} started {press['delay_ms']:.0f} ms after its press."

    numbers = {midi_number(press["lit"]) for press in report["presses"]}
    if len(numbers) < 50 or len({number % 12 for number in numbers}) < 12:
        yield "listen.js no longer reaches fifty notes, and all twelve pitches."

    if report["released_level"] >= report["held_level"] / 10:
        yield "A note that was let go rang on like one that was held."

    slide = report["slide"]
    if abs(slide["hertz"] / tuned_hertz(slide["lit"]) - 1) > 0.01:
        yield f"A first slide ended on {slide['lit']}, but {slide['hertz']:.0f} Hz sounded with it."

    for early in report["early"]:
        if early["error"] > 0.01:
            yield "Keys {digits}, played while sound was {during}, were {error:.0%} off.".format(**early)


report = listen()
if "error" in report:
    sys.exit(report["error"])
sys.exit("\n".join(problems(report)) or 0)
