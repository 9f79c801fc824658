import test_tabs { css, open_tab, wait }
import ./helpers { lit_note, play }

test "every note has a wave within a semitone of it" (note: Note) {
  expect (wave_note(note) - note).abs() <= 1
}

test "every note's wave, at its speed, has the pitch that a tuner gives that note" {
  // A0 is 27.5 Hz, and each semitone is the twelfth root of two.
  var tuned = 27.5
  for note in 21..=108 {
    expect (tone.hertz(wave_note(note)) * speed(note) / tuned).is_near(1.0, 0.000001)
    tuned *= 1.059463094359
  }
}

test "a real browser takes the notes without an error" with test_tabs {
  set_time_limit(120s)
  tab = open_tab("/")

  // Asking for a size moves the test to Chromium, which has Web Audio.
  _ = tab.bounding_box(css(".piano"))
  wait(1s)
  play(tab, "aasd")
  expect lit_note(tab) == "E4"
}
