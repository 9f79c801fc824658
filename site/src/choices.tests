import test_tabs { BrowserTab, css, open_tab, wait }
import ./helpers {
  Listener, chord_strip, chosen_progression, current_chord, lit_octave, on_offer, play, saved_midi,
}
import ./speaker { Speaker }

with test_tabs, Speaker = Listener {}

test "a chord counts down eight notes, and waits for the ninth however long that takes" {
  tab = open_tab("/")
  play(tab, "123")
  expect tab.count(css(".pips i")) == 8 and tab.count(css(".pips .used")) == 3
  expect tab.count(css(".coming")) == 0
  play(tab, "45678")
  wait(1m)
  expect current_chord(tab) == "C" and tab.texts(css(".coming")) == ["G"]
  play(tab, "1")
  expect current_chord(tab) == "G" and tab.count(css(".pips .used")) == 1
  expect tab.count(css(".key.in-chord[data-note=B4]")) == 1
}

test "a new progression starts at its first chord, and the line goes on from where it was" {
  tab = open_tab("/")
  play(tab, "12")
  tab.click("F")
  tab.click("Rainfall")
  expect chord_strip(tab) == "Cm A♭ E♭ Gm" and current_chord(tab) == "Cm"
  play(tab, "3")
  expect Speaker.played_by(:right) == "C4 D4 D♯4"
}

test "a repeated key repeats its note from Anthem's G to Canon's G" {
  tab = open_tab("/")
  tab.click("G")
  play(tab, "34")
  tab.click("Canon")
  tab.click(css(".chord:nth-child(5)"))
  play(tab, "4")
  expect current_chord(tab) == "G" and Speaker.played_by(:right) == "G4 A4 A4"
}

test "Space moves on one chord, even just after a button was clicked" {
  tab = open_tab("/")
  tab.click("I say so")
  play(tab, "12345678123456781")
  expect current_chord(tab) == "C"
  tab.key_down("space")
  tab.key_repeat("space")
  tab.key_up("space")
  expect current_chord(tab) == "G"
}

test "Space changes the chord while the mouse holds a key down" {
  tab = open_tab("/")
  tab.hover("Key 3")
  tab.pointer_down()
  tab.press("space")
  expect current_chord(tab) == "G" and Speaker.played_by(:right) == "G4"
}

// The chord after the current one, as the strip shows them.
fn following_chord(tab: BrowserTab) -> Text {
  tab.texts(css(".chord[aria-current=true] + .chord, .chord:first-child")).last() else ""
}

fn expect_space_changes_chord(tab: BrowserTab) {
  (following, heard) = (following_chord(tab), copy Speaker.heard)
  tab.press("space")
  expect current_chord(tab) == following and Speaker.heard == heard
}

test "Space changes the chord and plays nothing, whichever button was just clicked or touched" {
  set_time_limit(120s)
  tab = open_tab("/")
  is_touch = each(false, true)
  for label in [
    "Key 3", "Save MIDI", "Am", "Canon", "I say so", "Block chords", "Start over", "Undo",
  ] {
    if is_touch { tab.tap(label) } else { tab.click(label) }
    expect_space_changes_chord(tab)
  }
}

test "Space changes the chord and plays nothing, on a colored key that was tabbed to" {
  tab = open_tab("/")
  for key in 1..=8 {
    tab.focus("Key {key}")
    expect_space_changes_chord(tab)
    expect tab.is_focused("Key {key}")
  }
}

test "Space moves on from the chord that a replay is showing" {
  tab = open_tab("/")
  tab.click("Show me")
  wait(4300ms)
  expect current_chord(tab) == "Am"
  tab.press("space")
  expect current_chord(tab) == "F"
}

test "Space moves on from the chord on show, at any point of a replay over other chords" {
  set_time_limit(120s)
  tab = open_tab("/")
  tab.click("Canon")
  for _ in 0..8 {
    play(tab, "3")
    tab.press("space")
    wait(1s)
  }

  play(tab, "3")
  for seconds in 0..8 {
    tab.click("Flamenco")
    tab.click("Play it back")
    wait(500ms + 1s * seconds)
    expect_space_changes_chord(tab)
    expect chosen_progression(tab) == "Canon"
  }
}

test "Space presses a button that was tabbed to, until the player goes back to playing" {
  tab = open_tab("/")
  tab.press_in("Flamenco", "space")
  expect current_chord(tab) == "Am"
  play(tab, "a")
  tab.press("space")
  expect current_chord(tab) == "G"
}

test "a pause changes the chord, but a short gap or a long note doesn't" {
  tab = open_tab("/")
  tab.click("A pause")
  play(tab, "a")
  wait(400ms)
  tab.key_down("s")
  play(tab, "d")
  wait(3s)
  tab.key_up("s")
  play(tab, "f")
  expect current_chord(tab) == "C"
  wait(10s)
  play(tab, "jk")
  expect current_chord(tab) == "G"
}

test "the bass rolls under every other note, and lets go when the chord changes" {
  tab = open_tab("/")
  play(tab, "12345678")
  expect Speaker.played_by(:left) == "C2 C3 G2 E3 C3" and tab.count(css(".key.left-hand")) == 4
  play(tab, "1")
  expect Speaker.held_by(:left) == "G2 G3"
  expect tab.count(css(".key.left-hand")) == 2 and tab.count(css(".left-hand[data-note=G2]")) == 1
}

test "the bass can play block chords, or nothing" {
  tab = open_tab("/")
  tab.click("Block chords")
  play(tab, "123")
  tab.click("Off")
  expect Speaker.held_by(:left) == ""
  play(tab, "12345678")
  expect Speaker.played_by(:left) == "C2 G2 C3 E3"
}

test "an octave button lights in silence, and the next note jumps, once" {
  tab = open_tab("/")
  tab.click("Octave up")
  expect Speaker.heard.is_empty() and lit_octave(tab) == "Octave up"
  expect on_offer(tab).join(" ") == "C5 E5 G5 C6 E6 G6 C7 E7"
  play(tab, "1")
  expect lit_octave(tab) == ""
  play(tab, "1")
  play(open_tab("/", browser: "other"), "z12")
  expect Speaker.played_by(:right) == "C5 C5 C3 D3"
}

test "a note says that it jumped, and the bass and the count go on as usual" {
  tab = open_tab("/")
  play(tab, "1x3")
  expect tab.texts(css(".why dd"))[3] == "That gave E4 in C, and it jumped an octave up to E5."
  expect tab.texts(css(".tag"))[3] == "jumped to E5 in C"
  play(tab, "4")
  expect Speaker.played_by(:right) == "C4 E5 G5" and not tab.has_text(css(".why"), "jumped")
  plain = open_tab("/", browser: "plain")
  play(plain, "134")
  expect Speaker.played_by(:left) == "C2 C3 G2 C2 C3 G2"
  expect [tab, plain].all(it => it.count(css(".pips .used")) == 3)
}

test "an octave button changes no note that's been played, even one that's still held" {
  tab = open_tab("/")
  play(tab, "1x3")
  tab.key_down("5")
  (file, reasons) = (saved_midi(tab), tab.texts(css(".why dd")))
  (heard, ringing) = (copy Speaker.heard, copy Speaker.ringing)
  for key in ["x", "z", "z"] {
    play(tab, key)
    expect saved_midi(tab) == file and tab.texts(css(".why dd")) == reasons
    expect Speaker.heard == heard and Speaker.ringing == ringing
  }
}

test "a lit button goes out, the other takes its light, and typing a song presses neither" {
  tab = open_tab("/")
  play(tab, "1xx")
  expect lit_octave(tab) == ""
  play(tab, "xz")
  expect lit_octave(tab) == "Octave down"
  play(tab, "z")
  tab.click("My song")
  play(tab, "zx")
  expect tab.value(css("textarea")) == "zx"
  tab.press("escape")
  expect lit_octave(tab) == ""
  play(tab, "3")
  expect Speaker.played_by(:right) == "C4 E4"
}

test "holding an octave's key, or Enter on its button, counts once, and a shortcut doesn't count" {
  tab = open_tab("/")
  tab.focus("Octave up")
  key = each("x", "enter")
  tab.key_down(key)
  tab.key_repeat(key)
  tab.key_up(key)
  expect lit_octave(tab) == "Octave up"
  for shortcut in ["ctrl+z", "meta+z", "alt+z"] {
    tab.press(shortcut)
    expect lit_octave(tab) == "Octave up"
  }
}

test "while a jump waits, the keys offer it only where it keeps the rules" {
  tab = open_tab("/")
  play(tab, "13")
  expect on_offer(tab).join(" ") == "C4 D4 E4 G4 G4 G4 C5 C5"
  play(tab, "x")
  expect on_offer(tab).join(" ") == "C4 D4 E4 G5 G5 G5 C6 C6"
  play(tab, "32")
  expect lit_octave(tab) == "Octave up" and not tab.has_text(css(".why"), "jumped")
  play(tab, "3")
  expect Speaker.played_by(:right) == "C4 E4 E4 D4 E5" and lit_octave(tab) == ""
}
