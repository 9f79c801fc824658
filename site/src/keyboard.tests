import test_tabs { BrowserTab, css, open_tab, wait }
import ./helpers { Listener, chosen_progression, current_chord, notes_in, play, saved_midi }
import ./speaker { Speaker }

with test_tabs, Speaker = Listener {}

// A test's tab has no number pad, so these use the browser's names for the keys.
expect pad_of("Numpad2") == 1

test "every key that's marked 1 to 8 plays that pad, and no other digit plays" {
  place = each("Digit", "Numpad")
  for digit in 0..=9 { expect pad_of("{place}{digit}") == Pad.of(digit - 1) }

  expect pad_of("NumpadEnter") is none
}

test "Command lets go of a key that's held" {
  tab = open_tab("/")
  tab.key_down("1")
  wait(1s)
  tab.key_down("meta")
  wait(1s)
  expect tab.count(css(".down")) == 0
  expect notes_in(saved_midi(tab), :right) == [("C4", 0, 1000)]
}

test "Space moves on one chord, even just after a button was clicked" {
  tab = open_tab("/")
  tab.click("I say so")
  play(tab, "12345678123456781")
  expect current_chord(tab) == "C"
  tab.key_down("space")
  tab.key_repeat("space")
  tab.key_up("space")
  expect current_chord(tab) == "G"
}

test "Space changes the chord while the mouse holds a key down" {
  tab = open_tab("/")
  tab.hover("Key 3")
  tab.pointer_down()
  tab.press("space")
  expect current_chord(tab) == "G" and Speaker.played_by(:right) == "G4"
}

// The chord after the current one, as the strip shows them.
fn following_chord(tab: BrowserTab) -> Text {
  tab.texts(css(".chord[aria-current=true] + .chord, .chord:first-child")).last() else ""
}

fn expect_space_changes_chord(tab: BrowserTab) {
  (following, heard) = (following_chord(tab), copy Speaker.heard)
  tab.press("space")
  expect current_chord(tab) == following and Speaker.heard == heard
}

test "Space changes the chord and plays nothing, whichever button was just clicked or touched" {
  set_time_limit(120s)
  tab = open_tab("/")
  is_touch = each(false, true)
  for label in [
    "Key 3", "Save MIDI", "Am", "Canon", "I say so", "Block chords", "Start over", "Undo",
  ] {
    if is_touch { tab.tap(label) } else { tab.click(label) }
    expect_space_changes_chord(tab)
  }
}

test "Space changes the chord and plays nothing, on a colored key that was tabbed to" {
  tab = open_tab("/")
  for key in 1..=8 {
    tab.focus("Key {key}")
    expect_space_changes_chord(tab)
    expect tab.is_focused("Key {key}")
  }
}

test "Space moves on from the chord that a replay is showing" {
  tab = open_tab("/")
  tab.click("Show me")
  wait(4300ms)
  expect current_chord(tab) == "Am"
  tab.press("space")
  expect current_chord(tab) == "F"
}

test "Space moves on from the chord on show, at any point of a replay over other chords" {
  set_time_limit(120s)
  tab = open_tab("/")
  tab.click("Canon")
  for _ in 0..8 {
    play(tab, "3")
    tab.press("space")
    wait(1s)
  }

  play(tab, "3")
  for seconds in 0..8 {
    tab.click("Flamenco")
    tab.click("Play it back")
    wait(500ms + 1s * seconds)
    expect_space_changes_chord(tab)
    expect chosen_progression(tab) == "Canon"
  }
}

test "Space presses a button that was tabbed to, until the player goes back to playing" {
  tab = open_tab("/")
  tab.press_in("Flamenco", "space")
  expect current_chord(tab) == "Am"
  play(tab, "a")
  tab.press("space")
  expect current_chord(tab) == "G"
}
