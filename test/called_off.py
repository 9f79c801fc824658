#!/usr/bin/env python3
"""Calls off a press on Start over in the ways that a page test can't, and then presses Space."""
import sys
import time

sys.dont_write_bytecode = True
import chromium


def let_go_above_the_page(browser, point):
    above = {**point, "y": -40}
    for kind, at in [("mousePressed", point), ("mouseMoved", above), ("mouseReleased", above)]:
        browser.send("Input.dispatchMouseEvent", type=kind, button="left", clickCount=1, **at)


# The browser's menu takes the release.
def open_the_menu(browser, point):
    browser.send("Input.dispatchMouseEvent", type="mousePressed", button="right", clickCount=1, **point)


def rest_a_finger_and_slide_off(browser, point):
    browser.send("Input.dispatchTouchEvent", type="touchStart", touchPoints=[point])
    time.sleep(2)
    browser.send("Input.dispatchTouchEvent", type="touchMove", touchPoints=[{**point, "x": point["x"] - 300}])
    browser.send("Input.dispatchTouchEvent", type="touchEnd", touchPoints=[])


def problems():
    for call_off in [let_go_above_the_page, open_the_menu, rest_a_finger_and_slide_off]:
        with chromium.Browser() as browser:
            for digit in [1, 2, 3]:
                browser.press(digit)
            call_off(browser, browser.middle_of("Start over"))
            browser.press(" ")
            if browser.current_chord() != "G" or browser.saved_tune() != [60, 62, 64]:
                yield f"After {call_off.__name__}, Space didn't just change the chord to G."


sys.exit("\n".join(problems()) or 0)
