#!/usr/bin/env python3
"""Plays 10,000 notes on the built page in Chromium, and reloads it.

Times depend on the machine, so they're only printed. What's judged is how much a press writes.
"""
import sys

sys.dont_write_bytecode = True
import chromium
import midi


def measure(song, jumps):
    with chromium.Browser("long_line.js") as browser:
        report = {"short": browser.call("playLongLine", 10_000, song, jumps), "before": browser.saved_file()}
        browser.open()
        report["opened_ms"] = browser.run("openedMs")
        report["after"] = browser.saved_file()
        report["long"] = browser.call("play", 500, jumps)
        report["chords"] = browser.run("document.querySelectorAll('.chord').length")
        report["kept"] = browser.run("Object.values(localStorage).join('').length")
        return report


def problems(report):
    note_count = len(midi.tune_in(report["after"]))
    if note_count != 10_000:
        yield f"Of 10,000 notes, {note_count} came back."
    if report["after"] != report["before"]:
        yield "Save MIDI gave another file after the reload."
    if report["long"]["written"] > 1.5 * report["short"]["written"]:
        yield "A press writes more on a long line than on a short one."


def run(song, chord_count, jumps=False):
    report = measure(song, jumps)
    print({name: report[name] for name in ["short", "long", "opened_ms", "kept"]})
    found = list(problems(report))
    if report["chords"] != chord_count:
        found.append(f"Of {chord_count} chords, {report['chords']} came back.")
    sys.exit("\n".join(found) or 0)


if __name__ == "__main__":
    run("", 4)
