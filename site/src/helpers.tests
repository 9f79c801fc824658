// What the page tests share.
import test_tabs { BrowserTab, css }

// Presses and lets go of each key in turn.
pub fn play(tab: BrowserTab, keys: Str) {
  for key in keys.chars { tab.press("{key}") }
}

// The one key of the piano that's lit.
pub fn lit_note(tab: BrowserTab) -> Text? { tab.attribute(css(".key.lit"), "data-note") }
