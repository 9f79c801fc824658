// A test's tab has no number pad, so these use the browser's names for the keys.
expect pad_of("Numpad2") == 1
