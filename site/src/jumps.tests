// The octave buttons, and the jumps that they ask for.
import test_tabs { css, open_tab, wait }
import ./helpers {
  Listener, bead_count, current_chord, lit_note, lit_octave, on_offer, play, saved_midi, saved_tune,
  wait_and_reload,
}
import ./speaker { Speaker }

with test_tabs, Speaker = Listener {}

test "an octave button lights in silence, and the next note jumps, once" {
  tab = open_tab("/")
  tab.click("Octave up")
  expect Speaker.heard.is_empty() and lit_octave(tab) == "Octave up"
  expect on_offer(tab).join(" ") == "C5 E5 G5 C6 E6 G6 C7 E7"
  play(tab, "1")
  expect lit_octave(tab) == ""
  play(tab, "1")
  play(open_tab("/", browser: "other"), "z12")
  expect Speaker.played_by(:right) == "C5 C5 C3 D3"
}

test "a note says that it jumped, and the bass and the count go on as usual" {
  tab = open_tab("/")
  play(tab, "1x3")
  expect tab.texts(css(".why dd"))[3] == "That gave E4 in C, and it jumped an octave up to E5."
  expect tab.texts(css(".tag"))[3] == "jumped to E5 in C"
  play(tab, "4")
  expect Speaker.played_by(:right) == "C4 E5 G5" and not tab.has_text(css(".why"), "jumped")
  plain = open_tab("/", browser: "plain")
  play(plain, "134")
  expect Speaker.played_by(:left) == "C2 C3 G2 C2 C3 G2"
  expect [tab, plain].all(it => it.count(css(".pips .used")) == 3)
}

test "an octave button changes no note that's been played, even one that's still held" {
  tab = open_tab("/")
  play(tab, "1x3")
  tab.key_down("5")
  (file, reasons) = (saved_midi(tab), tab.texts(css(".why dd")))
  (heard, ringing) = (copy Speaker.heard, copy Speaker.ringing)
  for key in ["x", "z", "z"] {
    play(tab, key)
    expect saved_midi(tab) == file and tab.texts(css(".why dd")) == reasons
    expect Speaker.heard == heard and Speaker.ringing == ringing
  }
}

test "a lit button goes out, the other takes its light, and typing a song presses neither" {
  tab = open_tab("/")
  play(tab, "1xx")
  expect lit_octave(tab) == ""
  play(tab, "xz")
  expect lit_octave(tab) == "Octave down"
  play(tab, "z")
  tab.click("My song")
  play(tab, "zx")
  expect tab.value(css("textarea")) == "zx"
  tab.press("escape")
  expect lit_octave(tab) == ""
  play(tab, "3")
  expect Speaker.played_by(:right) == "C4 E4"
}

test "holding an octave's key, or Enter on its button, counts once, and a shortcut doesn't count" {
  tab = open_tab("/")
  tab.focus("Octave up")
  key = each("x", "enter")
  tab.key_down(key)
  tab.key_repeat(key)
  tab.key_up(key)
  expect lit_octave(tab) == "Octave up"
  for shortcut in ["ctrl+z", "meta+z", "alt+z"] {
    tab.press(shortcut)
    expect lit_octave(tab) == "Octave up"
  }
}

test "while a jump waits, the keys offer it only where it keeps the rules" {
  tab = open_tab("/")
  play(tab, "13")
  expect on_offer(tab).join(" ") == "C4 D4 E4 G4 G4 G4 C5 C5"
  play(tab, "x")
  expect on_offer(tab).join(" ") == "C4 D4 E4 G5 G5 G5 C6 C6"
  play(tab, "32")
  expect lit_octave(tab) == "Octave up" and not tab.has_text(css(".why"), "jumped")
  play(tab, "3")
  expect Speaker.played_by(:right) == "C4 E4 E4 D4 E5" and lit_octave(tab) == ""
}

test "a jump that's off the piano waits, Start over puts it out, and Undo leaves the light alone" {
  tab = open_tab("/")
  play(tab, "x5x6x7")
  expect Speaker.played_by(:right) == "E6 G7 A7" and lit_octave(tab) == "Octave up"
  tab.click("Start over")
  expect lit_octave(tab) == ""
  lit = each("", "Octave down", "Octave up")
  if lit != "" { tab.click(lit) }
  tab.click("Undo")
  expect bead_count(tab) == 3 and lit_octave(tab) == lit
}

test "the demo neither makes a jump nor uses it up" {
  set_time_limit(120s)
  open_tab("/", browser: "plain").click("Show me")
  wait(20s)
  usual = copy Speaker.heard
  tab = open_tab("/")
  play(tab, "x")
  tab.click("Show me")
  wait(1s)
  expect lit_octave(tab) == "Octave up"
  wait(19s)
  expect Speaker.heard == usual + usual and lit_octave(tab) == "Octave up"
  play(tab, "1")
  expect lit_note(tab) == "C5"
}

test "a note that jumped is in the file and the replay, with its reasons, after a reload too" {
  tab = open_tab("/")
  for keys in ["8", "z7", "6"] {
    play(tab, keys)
    wait(1s)
  }

  if each(false, true) { wait_and_reload(tab) }
  expect saved_tune(tab) == "E6 D5 C5"
  tab.click("Play it back")
  wait(1500ms)
  expect tab.texts(css(".why dd"))[3] == "That gave D6 over C, and it jumped an octave down to D5."
  wait(1s)
  expect Speaker.played_by(:right) == "E6 D5 C5 E6 D5 C5"
    and not tab.has_text(css(".why"), "jumped")
}

test "a light outlasts a change of chord, a reload and a replay" {
  tab = open_tab("/")
  play(tab, "1x")
  tab.press("space")
  wait_and_reload(tab)
  expect lit_octave(tab) == "Octave up"
  tab.click("Play it back")
  wait(1s)
  expect lit_octave(tab) == "Octave up"
  play(tab, "4")
  expect Speaker.played_by(:right) == "C4 C4 G5" and current_chord(tab) == "G"
  wait_and_reload(tab)
  expect lit_octave(tab) == ""
}

test "a light is kept when it's the only change, and so is putting it out" {
  tab = open_tab("/")
  for (key, lit) in [("z", "Octave down"), ("x", "Octave up"), ("x", "")] {
    play(tab, key)
    wait_and_reload(tab)
    expect lit_octave(tab) == lit
  }
}
