#!/usr/bin/env python3
"""Plays for ten minutes on a line of 30,000 notes, kills Chromium, and counts the notes that were lost.

It takes a quarter of an hour, so the gate leaves it out:

    stet build && SITE=site/tmp/site slow/killed.py

With `undo` as its argument, it presses Start over and Undo before the ten minutes.
"""
import pathlib
import sys
import time

sys.dont_write_bytecode = True
sys.path.insert(0, str(pathlib.Path(__file__).resolve().parents[1] / "test"))
import chromium


def run(browser):
    for _ in range(100):
        browser.call("play", 300)
    browser.close()
    browser.start()
    if "undo" in sys.argv:
        browser.click("Start over")
        browser.wait_until("button('Undo')")
        time.sleep(1)
        browser.click("Undo")

    began = time.monotonic()
    for i in range(2400):
        time.sleep(max(began + i / 4 - time.monotonic(), 0))
        browser.press(1 + (i * i + i // 7) % 8)
    played = browser.saved_tune()
    time.sleep(3)
    browser.kill()
    browser.start()
    kept = browser.saved_tune()
    print(f"Of {len(played):,} notes, {len(kept):,} came back.")
    if len(played) != 32_400 or len(kept) < 31_920:
        return "More than two minutes were lost."
    if kept != played[: len(kept)]:
        return "They aren't the first that were played."


with chromium.Browser("long_line.js") as browser:
    sys.exit(run(browser))
