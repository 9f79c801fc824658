import test_tabs { BrowserTab, css, open_tab, wait }
import ./helpers {
  Listener, bead_count, chosen_progression, current_chord, lit_octave, open_touch_screen, play,
  use_chords,
}
import ./speaker { Speaker }

with test_tabs, Speaker = Listener {}

fn tap_with_second_finger(tab: BrowserTab, target: Str) {
  tab.finger_down(target, 12.0, 12.0, finger: 2)
  tab.finger_up(finger: 2)
}

test "a chord takes a tap while another finger holds a key" {
  set_time_limit(120s)
  (width, height) = each((390, 800), (320, 640), (800, 390))
  tab = open_touch_screen(width, height)
  tab.finger_down("Key 1", 10.0, 30.0)
  tap_with_second_finger(tab, "Am")
  expect current_chord(tab) == "Am" and tab.texts(css(".pad.down b")) == ["A"]
  tab.finger_up()
  tab.tap("Key 5")
  expect Speaker.played_by(:right) == "C4 A4"
}

test "a finger that slides off presses nothing, and a tap counts once with or without a key" {
  set_time_limit(120s)
  tab = open_touch_screen(390, 800)
  tab.finger_down("Key 1", 10.0, 30.0)
  wait(1s)
  tab.finger_down("G", 20.0, 20.0, finger: 2)
  tab.finger_move("G", 20.0, 150.0, finger: 2)
  tab.finger_up(finger: 2)
  expect current_chord(tab) == "C"
  tap_with_second_finger(tab, "Canon")
  expect chosen_progression(tab) == "Canon"
  tap_with_second_finger(tab, "Play it back")
  expect Speaker.played_by(:right) == "C4 C4"
  tab.finger_up()
  wait(2s)
  tab.tap("Play it back")
  wait(500ms)
  expect Speaker.played_by(:right) == "C4 C4 C4" and Speaker.held_by(:right) == "C4"
}

test "a finger may wobble over a button's edge, but not slide further" {
  (drop, expected) = each((7.0, "G"), (25.0, "C"))
  tab = open_touch_screen(390, 800)
  tab.finger_down("Key 1", 10.0, 30.0)
  near_edge = tab.bounding_box("G").height - 2.0
  tab.finger_down("G", 20.0, near_edge, finger: 2)
  tab.finger_move("G", 20.0, near_edge + drop, finger: 2)
  tab.finger_up(finger: 2)
  expect current_chord(tab) == expected
}

test "a tap on a disabled button does nothing" {
  tab = open_touch_screen(390, 800)
  for label in ["G", "Octave up"] { tab.tap(label) }

  // A test can't aim at a disabled button, so this aims at its place in the toolbar.
  toolbar = tab.bounding_box(css(".tools"))
  for label in ["Start over", "Save MIDI", "Play it back"] {
    expect tab.is_disabled(label)
    button = tab.bounding_box(label)
    tab.finger_down(css(".tools"), button.x - toolbar.x + 12.0, button.y - toolbar.y + 12.0)
    tab.finger_up()
  }

  expect current_chord(tab) == "G" and lit_octave(tab) == "Octave up"
  expect not tab.is_visible("Undo") and tab.downloads().is_empty()
}

// A way through the page that passes every button. A finger that's on a key stays there all along.
const tour = [
  "Canon", "Rainfall", "Flamenco", "Daydream", "Late night", "Anthem", "F", "Am", "G", "C",
  "Octave up", "Octave down", "4 notes", "16 notes", "A pause", "I say so", "8 notes",
  "Block chords", "Off", "Rolling", "Play it back", "Stop", "Save MIDI", "Start over", "Show me",
  "Undo", "My song", "Use these chords", "Edit", "Cancel", "Anthem", "Start over", "Dismiss",
]

// All that a press could change.
fn outcome(tab: BrowserTab) -> (Text, Int) { (tab.screen(), tab.downloads().size) }

// Does something to each button of the tour, and gives the outcome of each.
fn take_tour(tab: BrowserTab, is_key_held: Bool, press: fn(Str)) -> List<(Text, Int)> {
  tab.set_frame_rate(4)
  tab.finger_down("Key 1", 10.0, 30.0)
  wait(1s)
  if not is_key_held { tab.finger_up() }
  var outcomes = List<(Text, Int)>()
  for label in tour {
    expect tab.texts(css("button:not(.pad, .chord, [aria-label=Dismiss])"))
        .filter(text => not tour.has(text))
      == []
    if label == "Use these chords" { tab.type(css("textarea"), "C G") }
    press(label)
    outcomes.push(outcome(tab))
  }

  tab.close()
  outcomes
}

test "a tap on any button does just what a click does, whether or not a key is held" {
  set_time_limit(5m)
  is_key_held = each(false, true)
  mouse = open_touch_screen(1280, 800, browser: "mouse")
  clicked = take_tour(mouse, is_key_held, label => mouse.click(label))
  tab = open_touch_screen(1280, 800)
  for i, tapped in take_tour(tab, is_key_held, label => tap_with_second_finger(tab, label)) {
    expect (tour[i], tapped) == (tour[i], clicked[i])
  }
}

test "a finger that slides off any button presses nothing, whether or not a key is held" {
  set_time_limit(5m)
  tab = open_touch_screen(1280, 800)
  _ = take_tour(tab, each(false, true), label => {
    before = outcome(tab)
    tab.finger_down(label, 12.0, 12.0, finger: 2)
    tab.finger_move(label, -30.0, 12.0, finger: 2)
    tab.finger_up(finger: 2)
    expect (label, outcome(tab)) == (label, before)
    tab.click(label)
  })
}

test "a tap doesn't go on to press what it has brought under the finger" {
  tab = open_touch_screen(390, 800)
  use_chords(tab, "C D E F G A B Cm Dm Em Fm Gm Am Bm")
  tab.tap("E")
  expect current_chord(tab) == "E"
  tab.tap("Edit")
  expect tab.is_focused(css("textarea"))
}

// This lets go in the margin. test/called_off.py lets go above the page, where a tab here can't.
test "Space changes the chord after a click on Start over that was called off" {
  tab = open_tab("/")
  tab.resize(1920, 1080)
  play(tab, "123")
  tab.hover("Start over")
  tab.pointer_down()
  tab.point_at("Start over", 190.0, 10.0)
  tab.pointer_up()
  tab.press("space")
  expect current_chord(tab) == "G" and bead_count(tab) == 3
  for _ in 0..30 {
    if not tab.is_focused("Start over") { tab.press("tab") }
  }

  tab.press("space")
  expect bead_count(tab) == 0
}

test "no button has the focus once a pointer is down on it, wherever that's let go" {
  set_time_limit(5m)
  (is_finger, was_tabbed_to) = each((false, false), (false, true), (true, true))
  tab = open_touch_screen(1920, 800)
  _ = take_tour(tab, false, label => {
    if was_tabbed_to { tab.focus(label) }
    if is_finger {
      tab.finger_down(label, 12.0, 12.0)
    } else {
      tab.hover(label)
      tab.pointer_down()
    }

    expect (label, tab.count(css("button:focus"))) == (label, 0)
    if is_finger {
      tab.cancel_touch()
    } else {
      tab.point_at(label, 40.0 - tab.bounding_box(label).x, 12.0)
      tab.pointer_up()
    }

    expect (label, tab.count(css("button:focus"))) == (label, 0)
    tab.click(label)
  })
}

test "taps count once each when they overlap one another, or a slide along the keys" {
  tab = open_touch_screen(390, 800)
  tab.finger_down("Octave up", 12.0, 12.0, finger: 2)
  tab.finger_down("Key 1", 10.0, 30.0)
  tab.finger_down("Am", 12.0, 12.0, finger: 3)
  tab.finger_move("Key 3", 10.0, 30.0)
  tab.finger_move("Am", 16.0, 15.0, finger: 3)
  for finger in each([1, 2, 3], [3, 2, 1]) { tab.finger_up(finger: finger) }

  expect Speaker.played_by(:right) == "C4 D4 E4"
  expect current_chord(tab) == "Am" and lit_octave(tab) == "Octave up"
}

test "one finger presses an octave button while another holds a key" {
  tab = open_touch_screen(1280, 800)
  tab.finger_down("Key 1", 10.0, 30.0)
  tab.finger_down("Octave up", 20.0, 10.0, finger: 2)
  tab.finger_up(finger: 2)
  expect lit_octave(tab) == "Octave up" and Speaker.held_by(:right) == "C4"
  tab.finger_up()

  // Each way of pressing it counts once, whichever came before.
  tab.press_in("Octave up", "enter")
  expect lit_octave(tab) == ""
  tab.tap("Octave up")
  expect lit_octave(tab) == "Octave up"
  tab.click("Octave up")
  expect lit_octave(tab) == ""
}

test "a finger that scrolls the page from an octave button doesn't press it" {
  tab = open_touch_screen(320, 640)
  keys = tab.bounding_box(css(".pads"))
  tab.finger_down("Octave up", 20.0, 10.0)
  for y in [-20.0, -100.0] { tab.finger_move("Octave up", 20.0, y) }

  tab.finger_up()
  expect tab.bounding_box(css(".pads")).y < keys.y and lit_octave(tab) == ""
}
