import test_tabs { css, open_tab, wait }
import ./helpers { Listener, chord_strip, current_chord, play }
import ./speaker { Speaker }

with test_tabs, Speaker = Listener {}

test "a chord counts down eight notes, and waits for the ninth however long that takes" {
  tab = open_tab("/")
  play(tab, "123")
  expect tab.count(css(".pips i")) == 8 and tab.count(css(".pips .used")) == 3
  expect tab.count(css(".coming")) == 0
  play(tab, "45678")
  wait(1m)
  expect current_chord(tab) == "C" and tab.texts(css(".coming")) == ["G"]
  play(tab, "1")
  expect current_chord(tab) == "G" and tab.count(css(".pips .used")) == 1
  expect tab.count(css(".key.in-chord[data-note=B4]")) == 1
}

test "a new progression starts at its first chord, and the line goes on from where it was" {
  tab = open_tab("/")
  play(tab, "12")
  tab.click("F")
  tab.click("Rainfall")
  expect chord_strip(tab) == "Cm A♭ E♭ Gm" and current_chord(tab) == "Cm"
  play(tab, "3")
  expect Speaker.played_by(:right) == "C4 D4 D♯4"
}

test "a repeated key repeats its note from Anthem's G to Canon's G" {
  tab = open_tab("/")
  tab.click("G")
  play(tab, "34")
  tab.click("Canon")
  tab.click(css(".chord:nth-child(5)"))
  play(tab, "4")
  expect current_chord(tab) == "G" and Speaker.played_by(:right) == "G4 A4 A4"
}

test "a pause changes the chord, but a short gap or a long note doesn't" {
  tab = open_tab("/")
  tab.click("A pause")
  play(tab, "a")
  wait(400ms)
  tab.key_down("s")
  play(tab, "d")
  wait(3s)
  tab.key_up("s")
  play(tab, "f")
  expect current_chord(tab) == "C"
  wait(10s)
  play(tab, "jk")
  expect current_chord(tab) == "G"
}
