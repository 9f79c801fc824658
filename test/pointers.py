#!/usr/bin/env python3
"""Uses the pointers that a page test doesn't have: a pen, and the mouse's other buttons."""
import sys

sys.dont_write_bytecode = True
import chromium


def problems(browser):
    for button in ["right", "middle"]:
        browser.click("Key 5", button=button)
        if browser.run("started") or not browser.run("button('Save MIDI').disabled"):
            yield f"The mouse's {button} button played a key."

    browser.click("Key 5")
    if not browser.run("started"):
        yield "The mouse's left button played nothing."

    for wanted in ["true", "false"]:
        browser.click("Octave up", pointer="pen")
        if browser.run("button('Octave up').ariaPressed") != wanted:
            yield "A pen's tap on Octave up didn't count once."


with chromium.Browser() as browser:
    sys.exit("\n".join(problems(browser)) or 0)
