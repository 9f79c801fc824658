// Where things are, on screens of many sizes.
import test_tabs { BoundingBox, BrowserTab, css, open_tab, wait }
import ./helpers { Listener, open_touch_screen, play, use_chords }
import ./speaker { Speaker }

with test_tabs, Speaker = Listener {}

const screens = [(320, 640), (390, 800), (800, 390), (1366, 768)]

fn is_inside(inner: BoundingBox, outer: BoundingBox) -> Bool {
  inner.x >= outer.x - 0.5
    and inner.y >= outer.y - 0.5
    and inner.x + inner.width <= outer.x + outer.width + 0.5
    and inner.y + inner.height <= outer.y + outer.height + 0.5
}

// The chord at this position of 64 is the current one, and it and the next both show in full.
fn expect_in_view(tab: BrowserTab, position: Int) {
  current = tab.bounding_box(css(".chord:nth-child({position + 1})[aria-current=true]"))
  next = tab.bounding_box(css(".chord:nth-child({(position + 1) % 64 + 1}).following"))
  strip = tab.bounding_box(css(".strip"))
  expect is_inside(current, strip) and is_inside(next, strip) and not current.overlaps(next)
}

test "all through 64 chords, the current one and the next are in view, and so are the keys" {
  set_time_limit(120s)
  (width, height) = each(screens)
  window = BoundingBox { x: 0.0, y: 0.0, width: F64(width), height: F64(height) }
  tab = open_tab("/")
  tab.resize(width, height)
  keys = tab.bounding_box(css(".pads"))
  use_chords(tab, "C G Am F ".repeat(16))
  expect is_inside(keys, window) and is_inside(tab.bounding_box(css(".strip")), window)
  for position in 0..64 {
    expect_in_view(tab, position)
    expect tab.bounding_box(css(".pads")) == keys
    tab.press("space")
  }

  expect_in_view(tab, 0)
  expect not tab.overflows_horizontally(css("html"))
}

test "the keys and the chords are in view on a touch screen too" {
  set_time_limit(120s)
  tab = open_touch_screen(1280, 800)
  use_chords(tab, "C G Am F ".repeat(16))
  for (width, height) in screens {
    tab.resize(width, height)
    window = BoundingBox { x: 0.0, y: 0.0, width: F64(width), height: F64(height) }
    for part in [".pads", ".strip"] { expect is_inside(tab.bounding_box(css(part)), window) }
  }
}

test "a long song scrolls with its chords, and by hand to any of them" {
  set_time_limit(120s)
  tab = open_tab("/")
  tab.resize(320, 640)
  use_chords(tab, "C#7sus4/G# F#m7b5/C# Am D/F# ".repeat(16))
  buttons = tab.bounding_boxes(css(".chord"))
  for i, symbol in tab.bounding_boxes(css(".symbol")) { expect is_inside(symbol, buttons[i]) }

  strip = tab.bounding_box(css(".strip"))
  tab.scroll_by(css(".strip"), 38.0 * 73.0, 0.0)
  expect_in_view(tab, 0)
  expect is_inside(tab.bounding_box(css(".chord:nth-child(41)")), strip)
  tab.click(css(".chord:nth-child(41)"))
  for _ in 0..2 {
    expect is_inside(tab.bounding_box(css(".chord:nth-child(44)")), strip)
    expect_in_view(tab, 40)
    tab.reload()
  }

  tab.scroll_by(css(".strip"), -5000.0, 0.0)
  expect_in_view(tab, 40)
  tab.click(css(".chord:first-child"))
  expect_in_view(tab, 0)
}

test "a change of chord doesn't scroll the page back to the chords" {
  tab = open_tab("/")
  tab.resize(320, 640)
  use_chords(tab, "C G Am F ".repeat(16))
  tab.scroll_by(css("h1"), 0.0, 300.0)
  keys = tab.bounding_box(css(".pads"))
  for _ in 0..6 { tab.press("space") }

  expect keys.y < 300.0 and tab.bounding_box(css(".pads")) == keys
}

test "a long name stays on the screen at either end of the piano" {
  set_time_limit(120s)
  tab = open_tab("/")
  tab.resize(320, 640)
  use_chords(tab, "C#7sus4/G#")
  play(tab, each("12345678", "87654321").repeat(8))
  expect Speaker.latest is not 35..=95
  expect tab.bounding_boxes(css(".tag")).all(tag => tag.x >= 0.0 and tag.x + tag.width <= 320.0)
}

test "a long name stays on the screen after a jump to either end" {
  set_time_limit(120s)
  tab = open_tab("/")
  tab.resize(320, 640)
  use_chords(tab, "C#7sus4/G#")
  play(tab, each("x6x7", "z4z3z2"))
  expect Speaker.latest is not 35..=95 and tab.has_text(css(".tag:last-child"), "jumped")
  expect tab.bounding_boxes(css(".tag")).all(tag => tag.x >= 0.0 and tag.x + tag.width <= 320.0)
}

test "both octave buttons are in view with the keys, and cover nothing" {
  set_time_limit(120s)
  tab = if each(false, true) { open_touch_screen(1280, 800) } else { open_tab("/") }
  for (width, height) in screens {
    tab.resize(width, height)
    window = BoundingBox { x: 0.0, y: 0.0, width: F64(width), height: F64(height) }
    keys = tab.bounding_box(css(".pads"))
    others = tab.bounding_boxes(css(".pads, .piano, .chord-bar, .pace, .invitation > *"))
    for label in ["Octave down", "Octave up"] {
      tab.click(label)
      button = tab.bounding_box(label)
      expect is_inside(button, window) and not others.any(other => other.overlaps(button))
      expect is_inside(keys, window) and tab.bounding_box(css(".pads")) == keys
    }

    room = tab.bounding_box(css(".invitation"))
    expect tab.bounding_boxes(css(".invitation > *")).all(part => is_inside(part, room))
  }
}

test "a jump is tapped on a small phone, and the keys never move" {
  tab = open_touch_screen(320, 640)
  keys = tab.bounding_box(css(".pads"))
  for label in ["Key 1", "Octave up", "Key 3"] {
    tab.tap(label)
    expect tab.bounding_box(css(".pads")) == keys
  }

  expect Speaker.played_by(:right) == "C4 E5"
}

test "the keys stay under the player's fingers on a small screen" {
  tab = open_tab("/")
  tab.resize(each(390, 1024), 640)
  tab.scroll_by(css("h1"), 0.0, 150.0)
  before = tab.bounding_box(css(".pads"))
  for key in ["Key 1", "Key 2", "Key 8"] {
    tab.tap(key)
    expect tab.bounding_box(css(".pads")) == before
  }

  expect Speaker.played_by(:right) == "C4 D4 C5"
}

test "the keys stay put on a narrow phone when a replay starts and stops" {
  tab = open_tab("/")
  tab.resize(320, 640)
  for key in ["1", "4", "6"] {
    play(tab, key)
    wait(300ms)
  }

  before = tab.bounding_box(css(".pads"))
  tab.click("Play it back")
  expect tab.is_visible("Stop") and tab.bounding_box(css(".pads")) == before
  wait(1s)
  expect tab.is_visible("Play it back") and tab.bounding_box(css(".pads")) == before
}

// Where the keys are in windows of many sizes. A tall one has room to spare, which the roll takes.
fn places_of_keys(tab: BrowserTab) -> List<(Int, Int, BoundingBox)> {
  var places = List<(Int, Int, BoundingBox)>()
  for width in [280, 320, 340, 390, 480, 568, 600, 640, 667, 768, 844, 1024, 1280] {
    for height in [390, 640, 1366] {
      tab.resize(width, height)
      places.push((width, height, tab.bounding_box(css(".pads"))))
    }
  }

  places
}

fn expect_keys_at(tab: BrowserTab, places: [(Int, Int, BoundingBox)]) {
  for i, place in places_of_keys(tab) { expect place == places[i] }
}

test "on any screen, no replay moves the keys" {
  set_time_limit(120s)
  tab = open_tab("/")
  places = places_of_keys(tab)
  tab.click("Show me")
  expect_keys_at(tab, places)

  // The replay begins on other chords than the line ends on, and with shorter reasons.
  play(tab, "1")
  wait(1s)
  tab.click("Daydream")
  play(tab, "2345678181234567828")
  expect_keys_at(tab, places)
  tab.click("Play it back")
  expect tab.is_visible("Stop")
  expect_keys_at(tab, places)
}

test "a key can be played on a phone while Undo is on offer" {
  tab = open_tab("/")
  tab.resize(390, 664)
  play(tab, "12")
  tab.tap("Start over")
  wait(1s)
  expect not tab.bounding_box(css(".toast")).overlaps(tab.bounding_box(css(".pad.pad-6")))
  tab.tap("Key 7")
  expect Speaker.played_by(:right) == "C4 D4 C6"
}

// If the toast came up over Start over, a double tap could dismiss it.
test "on any screen, the offer of Undo shows, and covers neither a key nor Start over" {
  set_time_limit(120s)
  tab = if each(false, true) { open_touch_screen(1280, 800) } else { open_tab("/") }
  play(tab, "1")
  tab.click("Start over")
  wait(1s)
  for width in [320, 390, 568, 667, 844, 1024, 1280] {
    for height in [320, 390, 568, 664, 800] {
      tab.resize(width, height)
      toast = tab.bounding_box(css(".toast"))
      expect toast.x >= 0.0 and toast.x + toast.width <= F64(width)
      expect toast.y >= 0.0 and toast.y + toast.height <= F64(height)
      expect not toast.overlaps(tab.bounding_box(css(".pads")))
      expect not toast.overlaps(tab.bounding_box("Start over"))
    }
  }
}
