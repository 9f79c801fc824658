import test_tabs { BrowserTab, css, open_tab, wait }
import ./helpers {
  Listener, all_chosen, bead_count, chosen_progression, current_chord, lit_note, lit_octave,
  on_offer, play,
}
import ./speaker { Speaker }

with test_tabs, Speaker = Listener {}

// Holds C4 for a second, rests for another, and taps D4.
fn play_two_notes(tab: BrowserTab) {
  tab.key_down("a")
  wait(1s)
  tab.key_up("a")
  wait(1s)
  play(tab, "s")
}

test "a line is played back with its own timing" {
  tab = open_tab("/")
  expect tab.is_disabled("Play it back")
  play_two_notes(tab)
  tab.click("Play it back")
  wait(950ms)
  expect Speaker.held_by(:right) == "C4" and lit_note(tab) == "C4"
  expect tab.texts(css(".pad.down b")) == ["A"] and bead_count(tab) == 1
  expect tab.texts(css(".why dd"))[3] == "A line starts inside its chord, so it's C4."
  expect tab.texts(css(".tag"))[3] == "C4 in C"
  expect on_offer(tab)[..4] == ["C4", "D4", "E4", "G4"]
  wait(1s)
  expect Speaker.played_by(:right) == "C4 D4 C4" and Speaker.held_by(:right) == ""
  wait(100ms)
  expect Speaker.played_by(:right) == "C4 D4 C4 D4"
  expect Speaker.ringing.is_empty() and tab.is_visible("Play it back")
  expect bead_count(tab) == 2
}

test "Stop, or any other control, ends a replay and leaves nothing ringing" {
  set_time_limit(120s)
  tab = open_tab("/")
  play_two_notes(tab)
  tab.click("Play it back")
  wait(500ms)
  tab.click(each("Stop", "Canon", "Am", "4 notes", "Off", "Octave up", "Start over"))
  wait(5s)
  expect Speaker.played_by(:right) == "C4 D4 C4" and Speaker.ringing.is_empty()
}

test "a key that's still down when a replay starts doesn't stick" {
  tab = open_tab("/")
  tab.key_down("a")
  wait(1s)
  tab.click("Play it back")
  tab.key_up("a")
  wait(500ms)
  expect Speaker.held_by(:right) == "C4"
  wait(1s)
  expect Speaker.ringing.is_empty() and tab.count(css(".down")) == 0
}

test "the demo plays over the chosen chords, and isn't recorded" {
  tab = open_tab("/")
  tab.click("Flamenco")
  tab.click("Show me")
  wait(7s)
  expect tab.texts(css(".roll text")).reversed() == ["Am", "G", "F", "E"]
    and not tab.is_visible("Show me")
  expect current_chord(tab) == "E"
  expect tab.name_of(css(".piano")) == "A piano, with the notes of E marked"
  wait(15s)
  expect Speaker.heard.count(it => it.0 == :right) == 65 and Speaker.ringing.is_empty()
  expect tab.is_visible("Show me") and tab.is_disabled("Play it back")
}

test "a press takes over from the demo" {
  tab = open_tab("/")
  tab.click("Show me")
  wait(200ms)
  play(tab, ";")
  wait(5s)
  expect Speaker.played_by(:right) == "C4 D4 E6" and bead_count(tab) == 1
}

test "starting over clears the line, and can be undone" {
  tab = open_tab("/")
  play(tab, "123456781")
  tab.click("Start over")
  expect tab.count(css(".bead, .key.lit, .key.left-hand")) == 0 and tab.is_visible("Show me")
  expect current_chord(tab) == "C"
  tab.click("Undo")
  expect bead_count(tab) == 9 and current_chord(tab) == "G"
}

test "Undo brings the line back, and keeps what's been chosen since" {
  tab = open_tab("/")
  play(tab, "123")
  tab.click("Start over")
  for label in ["Canon", "4 notes", "Off", "Undo"] { tab.click(label) }

  expect bead_count(tab) == 3
  expect all_chosen(tab) == ["Canon", "4 notes", "Off"]
}

test "a jump that's off the piano waits, Start over puts it out, and Undo leaves the light alone" {
  tab = open_tab("/")
  play(tab, "x5x6x7")
  expect Speaker.played_by(:right) == "E6 G7 A7" and lit_octave(tab) == "Octave up"
  tab.click("Start over")
  expect lit_octave(tab) == ""
  lit = each("", "Octave down", "Octave up")
  if lit != "" { tab.click(lit) }
  tab.click("Undo")
  expect bead_count(tab) == 3 and lit_octave(tab) == lit
}

test "the demo neither makes a jump nor uses it up" {
  set_time_limit(120s)
  open_tab("/", browser: "plain").click("Show me")
  wait(20s)
  usual = copy Speaker.heard
  tab = open_tab("/")
  play(tab, "x")
  tab.click("Show me")
  wait(1s)
  expect lit_octave(tab) == "Octave up"
  wait(19s)
  expect Speaker.heard == usual + usual and lit_octave(tab) == "Octave up"
  play(tab, "1")
  expect lit_note(tab) == "C5"
}

test "Undo goes once a new line has begun, so it can't erase that" {
  tab = open_tab("/")
  play(tab, "123")
  tab.click("Start over")
  expect tab.is_visible("Undo")
  play(tab, "1")
  wait(1s)
  expect not tab.is_visible("Undo")
}

test "a chord that's tapped during a replay is the one that's played next" {
  tab = open_tab("/")
  tab.click("Canon")
  play_two_notes(tab)
  tab.click("Anthem")
  tab.click("Play it back")

  // Anthem has four chords, so it has another in the third place, and none in the seventh.
  (place, symbol) = each((3, "Bm"), (7, "G"))
  tab.click(css(".chord:nth-child({place})"))
  play(tab, "a")
  expect current_chord(tab) == symbol
  expect chosen_progression(tab) == "Canon"
}

test "Undo is on offer for ten seconds" {
  tab = open_tab("/")
  play(tab, "1")
  tab.click("Start over")
  tab.hover("Key 1")
  wait(9s)
  expect tab.is_visible("Undo")
  wait(3s)
  expect not tab.is_visible("Undo")
}

test "each Start over has its own Undo, even after one has lapsed" {
  tab = open_tab("/")
  play(tab, "123")
  tab.click("Start over")
  wait(20s)
  expect not tab.is_visible("Undo")
  play(tab, "12")
  tab.click("Start over")
  tab.click("Undo")
  expect bead_count(tab) == 2
}
