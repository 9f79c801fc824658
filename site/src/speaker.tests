import test_tabs { css, open_tab, wait }
import ./helpers { lit_note, play }

test "every note has a wave within a semitone of it" (note: Note) {
  expect (wave_note(note) - note).abs() <= 1
}

test "a real browser takes the notes without an error" with test_tabs {
  set_time_limit(120s)
  tab = open_tab("/")

  // Asking for a size moves the test to Chromium, which has Web Audio.
  _ = tab.bounding_box(css(".piano"))
  wait(1s)
  play(tab, "aasd")
  expect lit_note(tab) == "E4"
}
