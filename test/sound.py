#!/usr/bin/env python3
"""Plays the built page in Chromium, and measures the sound that comes out of Web Audio.

The page tests put a fake in the speaker's place, so this is the only check of the real one.
listen.js plays and measures, and this file judges what it heard.
"""
import math
import sys

sys.dont_write_bytecode = True
import chromium

PITCHES = ["C", "C♯", "D", "D♯", "E", "F", "F♯", "G", "G♯", "A", "A♯", "B"]


def midi_number(name):
    return PITCHES.index(name[:-1]) + 12 * (int(name[-1]) + 1)


def tuned_hertz(name):
    return 440 * 2 ** ((midi_number(name) - 69) / 12)


def problems(report):
    if report["level_before_playing"] != 0:
        yield "There was a sound before the first press."

    for press in report["presses"]:
        name = press["lit"]
        tuned = tuned_hertz(name)
        cents = 1200 * math.log2(press["hertz"] / tuned)
        if press["level"] < 0.05:
            yield f"{name} could hardly be heard."
        if abs(cents) > 10:
            yield f"{name} sounded at {press['hertz']:.1f} Hz, and should be {tuned:.1f}."
        # The limiter looks 6 ms ahead.
        if press["delay_ms"] > 10:
            yield f"{name} started {press['delay_ms']:.0f} ms after its press."

    numbers = {midi_number(press["lit"]) for press in report["presses"]}
    if len(numbers) < 50 or len({number % 12 for number in numbers}) < 12:
        yield "listen.js no longer reaches fifty notes, and all twelve pitches."

    if report["released_level"] >= report["held_level"] / 10:
        yield "A note that was let go rang on like one that was held."

    slide = report["slide"]
    if abs(slide["hertz"] / tuned_hertz(slide["lit"]) - 1) > 0.01:
        yield f"A first slide ended on {slide['lit']}, but {slide['hertz']:.0f} Hz sounded with it."

    for early in report["early"]:
        if early["error"] > 0.01:
            yield "Keys {digits}, played while sound was {during}, were {error:.0%} off.".format(**early)


with chromium.Browser("listen.js") as browser:
    sys.exit("\n".join(problems(browser.call("measure"))) or 0)
