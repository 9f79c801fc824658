import test_tabs { css, open_tab, wait }
import ./helpers { Listener, all_chosen, bead_count, current_chord, play }
import ./speaker { Speaker }

with test_tabs, Speaker = Listener {}

test "starting over clears the line, and can be undone" {
  tab = open_tab("/")
  play(tab, "123456781")
  tab.click("Start over")
  expect tab.count(css(".bead, .key.lit, .key.left-hand")) == 0 and tab.is_visible("Show me")
  expect current_chord(tab) == "C"
  tab.click("Undo")
  expect bead_count(tab) == 9 and current_chord(tab) == "G"
}

test "Undo brings the line back, and keeps what's been chosen since" {
  tab = open_tab("/")
  play(tab, "123")
  tab.click("Start over")
  for label in ["Canon", "4 notes", "Off", "Undo"] { tab.click(label) }

  expect bead_count(tab) == 3
  expect all_chosen(tab) == ["Canon", "4 notes", "Off"]
}

test "Undo goes once a new line has begun, so it can't erase that" {
  tab = open_tab("/")
  play(tab, "123")
  tab.click("Start over")
  expect tab.is_visible("Undo")
  play(tab, "1")
  wait(1s)
  expect not tab.is_visible("Undo")
}

test "Undo is on offer for ten seconds" {
  tab = open_tab("/")
  play(tab, "1")
  tab.click("Start over")
  tab.hover("Key 1")
  wait(9s)
  expect tab.is_visible("Undo")
  wait(3s)
  expect not tab.is_visible("Undo")
}

test "each Start over has its own Undo, even after one has lapsed" {
  tab = open_tab("/")
  play(tab, "123")
  tab.click("Start over")
  wait(20s)
  expect not tab.is_visible("Undo")
  play(tab, "12")
  tab.click("Start over")
  tab.click("Undo")
  expect bead_count(tab) == 2
}
