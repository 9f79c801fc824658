import test_tabs { BrowserTab, css, open_tab, wait }
import ./helpers {
  Listener, bead_count, chosen_progression, current_chord, lit_note, on_offer, play,
}
import ./speaker { Speaker }

with test_tabs, Speaker = Listener {}

// Holds C4 for a second, rests for another, and taps D4.
fn play_two_notes(tab: BrowserTab) {
  tab.key_down("a")
  wait(1s)
  tab.key_up("a")
  wait(1s)
  play(tab, "s")
}

test "a line is played back with its own timing" {
  tab = open_tab("/")
  expect tab.is_disabled("Play it back")
  play_two_notes(tab)
  tab.click("Play it back")
  wait(950ms)
  expect Speaker.held_by(:right) == "C4" and lit_note(tab) == "C4"
  expect tab.texts(css(".pad.down b")) == ["A"] and bead_count(tab) == 1
  expect tab.texts(css(".why dd"))[3] == "A line starts inside its chord, so it's C4."
  expect tab.texts(css(".tag"))[3] == "C4 in C"
  expect on_offer(tab)[..4] == ["C4", "D4", "E4", "G4"]
  wait(1s)
  expect Speaker.played_by(:right) == "C4 D4 C4" and Speaker.held_by(:right) == ""
  wait(100ms)
  expect Speaker.played_by(:right) == "C4 D4 C4 D4"
  expect Speaker.ringing.is_empty() and tab.is_visible("Play it back")
  expect bead_count(tab) == 2
}

test "Stop, or any other control, ends a replay and leaves nothing ringing" {
  set_time_limit(120s)
  tab = open_tab("/")
  play_two_notes(tab)
  tab.click("Play it back")
  wait(500ms)
  tab.click(each("Stop", "Canon", "Am", "4 notes", "Off", "Octave up", "Start over"))
  wait(5s)
  expect Speaker.played_by(:right) == "C4 D4 C4" and Speaker.ringing.is_empty()
}

test "a key that's still down when a replay starts doesn't stick" {
  tab = open_tab("/")
  tab.key_down("a")
  wait(1s)
  tab.click("Play it back")
  tab.key_up("a")
  wait(500ms)
  expect Speaker.held_by(:right) == "C4"
  wait(1s)
  expect Speaker.ringing.is_empty() and tab.count(css(".down")) == 0
}

test "the demo plays over the chosen chords, and isn't recorded" {
  tab = open_tab("/")
  tab.click("Flamenco")
  tab.click("Show me")
  wait(7s)
  expect tab.texts(css(".roll text")).reversed() == ["Am", "G", "F", "E"]
    and not tab.is_visible("Show me")
  expect current_chord(tab) == "E"
  expect tab.name_of(css(".piano")) == "A piano, with the notes of E marked"
  wait(15s)
  expect Speaker.heard.count(it => it.0 == :right) == 65 and Speaker.ringing.is_empty()
  expect tab.is_visible("Show me") and tab.is_disabled("Play it back")
}

test "a press takes over from the demo" {
  tab = open_tab("/")
  tab.click("Show me")
  wait(200ms)
  play(tab, ";")
  wait(5s)
  expect Speaker.played_by(:right) == "C4 D4 E6" and bead_count(tab) == 1
}

test "a chord that's tapped during a replay is the one that's played next" {
  tab = open_tab("/")
  tab.click("Canon")
  play_two_notes(tab)
  tab.click("Anthem")
  tab.click("Play it back")

  // Anthem has four chords, so it has another in the third place, and none in the seventh.
  (place, symbol) = each((3, "Bm"), (7, "G"))
  tab.click(css(".chord:nth-child({place})"))
  play(tab, "a")
  expect current_chord(tab) == symbol
  expect chosen_progression(tab) == "Canon"
}
