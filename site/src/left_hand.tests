import test_tabs { css, open_tab }
import ./helpers { Listener, play }
import ./speaker { Speaker }

with test_tabs, Speaker = Listener {}

test "the bass rolls under every other note, and lets go when the chord changes" {
  tab = open_tab("/")
  play(tab, "12345678")
  expect Speaker.played_by(:left) == "C2 C3 G2 E3 C3" and tab.count(css(".key.left-hand")) == 4
  play(tab, "1")
  expect Speaker.held_by(:left) == "G2 G3"
  expect tab.count(css(".key.left-hand")) == 2 and tab.count(css(".left-hand[data-note=G2]")) == 1
}

test "the bass can play block chords, or nothing" {
  tab = open_tab("/")
  tab.click("Block chords")
  play(tab, "123")
  tab.click("Off")
  expect Speaker.held_by(:left) == ""
  play(tab, "12345678")
  expect Speaker.played_by(:left) == "C2 G2 C3 E3"
}
