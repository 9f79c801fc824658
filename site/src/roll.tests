import test_tabs { css, open_tab, wait }
import ./helpers { Listener, bead_count, play }
import ./speaker { Speaker }

with test_tabs, Speaker = Listener {}

test "each note leaves a bead over its key, spaced by the rhythm" {
  tab = open_tab("/")
  tab.key_down("a")
  wait(200ms)
  tab.key_up("a")
  wait(100ms)
  play(tab, "sd")

  // C4, D4 and E4 are the 24th to 26th of 52 white keys.
  expect tab.attribute(css(".roll .pad-0 .bead"), "cx") == "45.19%"
  expect tab.attribute(css(".bead.passing"), "cx") == "47.12%"
  expect tab.count(css(`.pad-1 .link[x1="45.19%"][y1="-16"][x2="47.12%"]`)) == 1
  expect tab.count(css(`.pad-2 .link[x1="47.12%"][y1="-6"][x2="49.04%"]`)) == 1
  (oldest, newest) = (tab.bounding_box(css(".pad-0 .bead")), tab.bounding_box(css(".pad-2 .bead")))
  expect (newest.y - oldest.y).is_near(22.0, 0.1)
  expect 10.0 < tab.bounding_box(css(".piano")).y - newest.y < 40.0
  expect tab.attribute(css(".pad-2 .bass"), "cx") == "25.96%"
}

test "the roll marks each chord, and keeps only the latest sixty notes" {
  tab = open_tab("/")
  play(tab, "12345678".repeat(9))
  expect bead_count(tab) == 60
  expect tab.texts(css(".roll text")).reversed() == ["Am", "F", "C", "G", "Am", "F", "C"]
}
