// A test's tab has no number pad, so these use the browser's names for the keys.
expect pad_of("Numpad2") == 1

test "every key that's marked 1 to 8 plays that pad, and no other digit plays" {
  place = each("Digit", "Numpad")
  for digit in 0..=9 { expect pad_of("{place}{digit}") == Pad.of(digit - 1) }

  expect pad_of("NumpadEnter") is none
}
