#!/usr/bin/env python3
"""Leaves, freezes and hides the built page in Chromium, which a page test can't do as a browser does."""
import concurrent.futures
import random
import sys
import time

sys.dont_write_bytecode = True
import chromium
import midi


def play_twenty(browser):
    browser.click("Off")
    began = time.monotonic()
    for i in range(20):
        time.sleep(max(began + i / 2 - time.monotonic(), 0))
        browser.press(1 + i % 8)
    return browser.run("started.splice(0)")


def leave_and_come_back(browser, seconds=10):
    assert browser.run("loudest") > 0.01, "Nothing could be heard before the page was left."
    browser.send("Page.navigate", url=browser.address + "licenses.txt")
    time.sleep(seconds)
    browser.run("history.back()")
    time.sleep(2)
    browser.wait_until("window.wasCached")
    assert not browser.run("started"), f"{browser.run('started.length')} notes were struck."
    assert browser.run("loudest") < 0.0001, "Old notes rang on."


def leaving_stops_show_me(browser):
    browser.click("Show me")
    time.sleep(2)
    leave_and_come_back(browser)
    assert browser.run("Boolean(button('Show me'))"), "Show me isn't on offer."


def leaving_stops_play_it_back(browser):
    play_twenty(browser)
    browser.click("Play it back")
    time.sleep(2)
    leave_and_come_back(browser)
    assert browser.run("Boolean(button('Play it back'))"), "Play it back isn't on offer."
    assert len(browser.saved_tune()) == 20, "The line has changed."


def leaving_lets_go_of_a_key_and_is_a_pause(browser):
    browser.click("A pause")
    browser.press(1)
    browser.key("keyDown", 3)
    browser.wait_until("loudest > 0.01")
    leave_and_come_back(browser)
    assert not browser.run("Boolean(document.querySelector('.down, .left-hand'))"), "A key is still down."
    browser.press(4)
    assert browser.current_chord() == "G"
    browser.wait_until("loudest > 0.01")


def a_held_key_ends_halfway_through_the_break(browser):
    c2, c3, c4, e4 = 36, 48, 60, 64
    browser.key("keyDown", 1)
    time.sleep(1)
    browser.wait_until("loudest > 0.01")
    leave_and_come_back(browser, seconds=7)
    on_return = browser.saved_file()
    browser.press(3)
    played_on = browser.saved_file()
    for file, later_starts in [(on_return, []), (played_on, [(e4, 4000)])]:
        (held, *later), bass = midi.notes_in(file, midi.TUNE), midi.notes_in(file, midi.BASS)
        assert [held] + bass == [(c4, 0, 2000), (c2, 0, 2000), (c3, 0, 2000)], f"It saved {held} over {bass}."
        assert [note[:2] for note in later] == later_starts, f"The later notes were {later}."


def leaving_cuts_off_a_note_that_was_let_go(browser):
    browser.press(1)
    browser.wait_until("loudest > 0.01")
    leave_and_come_back(browser)


def expect_timing(browser, played):
    """A busy machine can make a note late, and never early. A replay makes up 30 ms at most."""
    browser.wait_until("button('Play it back')")
    heard = browser.run("started")
    assert len(heard) == 20, f"{len(heard)} of 20 notes were played."
    for i in range(1, 20):
        gap, wanted = heard[i] - heard[i - 1], played[i] - played[i - 1]
        assert gap > wanted - 200, f"A gap of {wanted:.0f} ms was played in {gap:.0f}."


def a_frozen_replay_goes_on(browser):
    played = play_twenty(browser)
    browser.click("Play it back")
    time.sleep(2)
    browser.send("Page.setWebLifecycleState", state="frozen")
    time.sleep(10)
    browser.send("Page.setWebLifecycleState", state="active")
    expect_timing(browser, played)


def a_busy_replay_never_hurries(browser):
    played = play_twenty(browser)
    browser.click("Play it back")
    whim = random.Random(1)
    for _ in range(8):
        time.sleep(whim.uniform(0.1, 1))
        browser.run(f"for (const end = Date.now() + {whim.randrange(100, 2000)}; Date.now() < end; );")
    expect_timing(browser, played)


def a_freeze_takes_nothing_from_a_rest(browser):
    browser.click("Off")
    browser.press(1)
    time.sleep(6)
    browser.press(2)
    browser.click("Play it back")
    time.sleep(1)
    browser.send("Page.setWebLifecycleState", state="frozen")
    time.sleep(10)
    browser.send("Page.setWebLifecycleState", state="active")
    browser.wait_until("started.length == 4")
    gap = browser.run("started[3] - started[2]")
    assert gap > 15_000, f"A rest of six seconds and a freeze of ten took {gap:.0f} ms."


def a_hidden_replay_plays_on(browser):
    played = play_twenty(browser)
    browser.click("Play it back")
    time.sleep(2)
    browser.send("Target.createTarget", url="about:blank")
    browser.wait_until("document.hidden")
    expect_timing(browser, played)


def problem_in(check):
    with chromium.Browser("leaving.js") as browser:
        try:
            check(browser)
        except AssertionError as error:
            return f"{check.__name__}: {error}"


CHECKS = [
    leaving_stops_show_me,
    leaving_stops_play_it_back,
    leaving_lets_go_of_a_key_and_is_a_pause,
    a_held_key_ends_halfway_through_the_break,
    leaving_cuts_off_a_note_that_was_let_go,
    a_frozen_replay_goes_on,
    a_busy_replay_never_hurries,
    a_freeze_takes_nothing_from_a_rest,
    a_hidden_replay_plays_on,
]

with concurrent.futures.ThreadPoolExecutor(4) as pool:
    sys.exit("\n".join(filter(None, pool.map(problem_in, CHECKS))) or 0)
