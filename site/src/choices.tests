import test_tabs { BoundingBox, BrowserTab, css, open_tab, wait }
import ./helpers {
  Listener, chord_strip, chosen_progression, current_chord, lit_octave, on_offer, open_touch_screen,
  play, saved_midi, use_chords,
}
import ./speaker { Speaker }

with test_tabs, Speaker = Listener {}

test "a chord counts down eight notes, and waits for the ninth however long that takes" {
  tab = open_tab("/")
  play(tab, "123")
  expect tab.count(css(".pips i")) == 8 and tab.count(css(".pips .used")) == 3
  expect tab.count(css(".coming")) == 0
  play(tab, "45678")
  wait(1m)
  expect current_chord(tab) == "C" and tab.texts(css(".coming")) == ["G"]
  play(tab, "1")
  expect current_chord(tab) == "G" and tab.count(css(".pips .used")) == 1
  expect tab.count(css(".key.in-chord[data-note=B4]")) == 1
}

test "a new progression starts at its first chord, and the line goes on from where it was" {
  tab = open_tab("/")
  play(tab, "12")
  tab.click("F")
  tab.click("Rainfall")
  expect chord_strip(tab) == "Cm A♭ E♭ Gm" and current_chord(tab) == "Cm"
  play(tab, "3")
  expect Speaker.played_by(:right) == "C4 D4 D♯4"
}

test "a repeated key repeats its note from Anthem's G to Canon's G" {
  tab = open_tab("/")
  tab.click("G")
  play(tab, "34")
  tab.click("Canon")
  tab.click(css(".chord:nth-child(5)"))
  play(tab, "4")
  expect current_chord(tab) == "G" and Speaker.played_by(:right) == "G4 A4 A4"
}

test "Space moves on one chord, even just after a button was clicked" {
  tab = open_tab("/")
  tab.click("I say so")
  play(tab, "12345678123456781")
  expect current_chord(tab) == "C"
  tab.key_down("space")
  tab.key_repeat("space")
  tab.key_up("space")
  expect current_chord(tab) == "G"
}

test "Space changes the chord while the mouse holds a key down" {
  tab = open_tab("/")
  tab.hover("Key 3")
  tab.pointer_down()
  tab.press("space")
  expect current_chord(tab) == "G" and Speaker.played_by(:right) == "G4"
}

// The chord after the current one, as the strip shows them.
fn following_chord(tab: BrowserTab) -> Text {
  tab.texts(css(".chord[aria-current=true] + .chord, .chord:first-child")).last() else ""
}

fn expect_space_changes_chord(tab: BrowserTab) {
  (following, heard) = (following_chord(tab), copy Speaker.heard)
  tab.press("space")
  expect current_chord(tab) == following and Speaker.heard == heard
}

test "Space changes the chord and plays nothing, whichever button was just clicked or touched" {
  set_time_limit(120s)
  tab = open_tab("/")
  is_touch = each(false, true)
  for label in [
    "Key 3", "Save MIDI", "Am", "Canon", "I say so", "Block chords", "Start over", "Undo",
  ] {
    if is_touch { tab.tap(label) } else { tab.click(label) }
    expect_space_changes_chord(tab)
  }
}

test "Space changes the chord and plays nothing, on a colored key that was tabbed to" {
  tab = open_tab("/")
  for key in 1..=8 {
    tab.focus("Key {key}")
    expect_space_changes_chord(tab)
    expect tab.is_focused("Key {key}")
  }
}

test "Space moves on from the chord that a replay is showing" {
  tab = open_tab("/")
  tab.click("Show me")
  wait(4300ms)
  expect current_chord(tab) == "Am"
  tab.press("space")
  expect current_chord(tab) == "F"
}

test "Space moves on from the chord on show, at any point of a replay over other chords" {
  set_time_limit(120s)
  tab = open_tab("/")
  tab.click("Canon")
  for _ in 0..8 {
    play(tab, "3")
    tab.press("space")
    wait(1s)
  }

  play(tab, "3")
  for seconds in 0..8 {
    tab.click("Flamenco")
    tab.click("Play it back")
    wait(500ms + 1s * seconds)
    expect_space_changes_chord(tab)
    expect chosen_progression(tab) == "Canon"
  }
}

test "Space presses a button that was tabbed to, until the player goes back to playing" {
  tab = open_tab("/")
  tab.press_in("Flamenco", "space")
  expect current_chord(tab) == "Am"
  play(tab, "a")
  tab.press("space")
  expect current_chord(tab) == "G"
}

test "a pause changes the chord, but a short gap or a long note doesn't" {
  tab = open_tab("/")
  tab.click("A pause")
  play(tab, "a")
  wait(400ms)
  tab.key_down("s")
  play(tab, "d")
  wait(3s)
  tab.key_up("s")
  play(tab, "f")
  expect current_chord(tab) == "C"
  wait(10s)
  play(tab, "jk")
  expect current_chord(tab) == "G"
}

test "the bass rolls under every other note, and lets go when the chord changes" {
  tab = open_tab("/")
  play(tab, "12345678")
  expect Speaker.played_by(:left) == "C2 C3 G2 E3 C3" and tab.count(css(".key.left-hand")) == 4
  play(tab, "1")
  expect Speaker.held_by(:left) == "G2 G3"
  expect tab.count(css(".key.left-hand")) == 2 and tab.count(css(".left-hand[data-note=G2]")) == 1
}

test "the bass can play block chords, or nothing" {
  tab = open_tab("/")
  tab.click("Block chords")
  play(tab, "123")
  tab.click("Off")
  expect Speaker.held_by(:left) == ""
  play(tab, "12345678")
  expect Speaker.played_by(:left) == "C2 G2 C3 E3"
}

test "an octave button lights in silence, and the next note jumps, once" {
  tab = open_tab("/")
  tab.click("Octave up")
  expect Speaker.heard.is_empty() and lit_octave(tab) == "Octave up"
  expect on_offer(tab).join(" ") == "C5 E5 G5 C6 E6 G6 C7 E7"
  play(tab, "1")
  expect lit_octave(tab) == ""
  play(tab, "1")
  play(open_tab("/", browser: "other"), "z12")
  expect Speaker.played_by(:right) == "C5 C5 C3 D3"
}

test "a note says that it jumped, and the bass and the count go on as usual" {
  tab = open_tab("/")
  play(tab, "1x3")
  expect tab.texts(css(".why dd"))[3] == "That gave E4 in C, and it jumped an octave up to E5."
  expect tab.texts(css(".tag"))[3] == "jumped to E5 in C"
  play(tab, "4")
  expect Speaker.played_by(:right) == "C4 E5 G5" and not tab.has_text(css(".why"), "jumped")
  plain = open_tab("/", browser: "plain")
  play(plain, "134")
  expect Speaker.played_by(:left) == "C2 C3 G2 C2 C3 G2"
  expect [tab, plain].all(it => it.count(css(".pips .used")) == 3)
}

test "an octave button changes no note that's been played, even one that's still held" {
  tab = open_tab("/")
  play(tab, "1x3")
  tab.key_down("5")
  (file, reasons) = (saved_midi(tab), tab.texts(css(".why dd")))
  (heard, ringing) = (copy Speaker.heard, copy Speaker.ringing)
  for key in ["x", "z", "z"] {
    play(tab, key)
    expect saved_midi(tab) == file and tab.texts(css(".why dd")) == reasons
    expect Speaker.heard == heard and Speaker.ringing == ringing
  }
}

test "a lit button goes out, the other takes its light, and typing a song presses neither" {
  tab = open_tab("/")
  play(tab, "1xx")
  expect lit_octave(tab) == ""
  play(tab, "xz")
  expect lit_octave(tab) == "Octave down"
  play(tab, "z")
  tab.click("My song")
  play(tab, "zx")
  expect tab.value(css("textarea")) == "zx"
  tab.press("escape")
  expect lit_octave(tab) == ""
  play(tab, "3")
  expect Speaker.played_by(:right) == "C4 E4"
}

test "holding an octave's key, or Enter on its button, counts once, and a shortcut doesn't count" {
  tab = open_tab("/")
  tab.focus("Octave up")
  key = each("x", "enter")
  tab.key_down(key)
  tab.key_repeat(key)
  tab.key_up(key)
  expect lit_octave(tab) == "Octave up"
  for shortcut in ["ctrl+z", "meta+z", "alt+z"] {
    tab.press(shortcut)
    expect lit_octave(tab) == "Octave up"
  }
}

test "while a jump waits, the keys offer it only where it keeps the rules" {
  tab = open_tab("/")
  play(tab, "13")
  expect on_offer(tab).join(" ") == "C4 D4 E4 G4 G4 G4 C5 C5"
  play(tab, "x")
  expect on_offer(tab).join(" ") == "C4 D4 E4 G5 G5 G5 C6 C6"
  play(tab, "32")
  expect lit_octave(tab) == "Octave up" and not tab.has_text(css(".why"), "jumped")
  play(tab, "3")
  expect Speaker.played_by(:right) == "C4 E4 E4 D4 E5" and lit_octave(tab) == ""
}

const screens = [(320, 640), (390, 800), (800, 390), (1366, 768)]

fn is_inside(inner: BoundingBox, outer: BoundingBox) -> Bool {
  inner.x >= outer.x - 0.5
    and inner.y >= outer.y - 0.5
    and inner.x + inner.width <= outer.x + outer.width + 0.5
    and inner.y + inner.height <= outer.y + outer.height + 0.5
}

// The chord at this position of 64 is the current one, and it and the next both show in full.
fn expect_in_view(tab: BrowserTab, position: Int) {
  current = tab.bounding_box(css(".chord:nth-child({position + 1})[aria-current=true]"))
  next = tab.bounding_box(css(".chord:nth-child({(position + 1) % 64 + 1}).following"))
  strip = tab.bounding_box(css(".strip"))
  expect is_inside(current, strip) and is_inside(next, strip) and not current.overlaps(next)
}

test "all through 64 chords, the current one and the next are in view, and so are the keys" {
  set_time_limit(120s)
  (width, height) = each(screens)
  window = BoundingBox { x: 0.0, y: 0.0, width: F64(width), height: F64(height) }
  tab = open_tab("/")
  tab.resize(width, height)
  keys = tab.bounding_box(css(".pads"))
  use_chords(tab, "C G Am F ".repeat(16))
  expect is_inside(keys, window) and is_inside(tab.bounding_box(css(".strip")), window)
  for position in 0..64 {
    expect_in_view(tab, position)
    expect tab.bounding_box(css(".pads")) == keys
    tab.press("space")
  }

  expect_in_view(tab, 0)
  expect not tab.overflows_horizontally(css("html"))
}

test "the keys and the chords are in view on a touch screen too" {
  set_time_limit(120s)
  tab = open_touch_screen(1280, 800)
  use_chords(tab, "C G Am F ".repeat(16))
  for (width, height) in screens {
    tab.resize(width, height)
    window = BoundingBox { x: 0.0, y: 0.0, width: F64(width), height: F64(height) }
    for part in [".pads", ".strip"] { expect is_inside(tab.bounding_box(css(part)), window) }
  }
}

test "a long song scrolls with its chords, and by hand to any of them" {
  set_time_limit(120s)
  tab = open_tab("/")
  tab.resize(320, 640)
  use_chords(tab, "C#7sus4/G# F#m7b5/C# Am D/F# ".repeat(16))
  buttons = tab.bounding_boxes(css(".chord"))
  for i, symbol in tab.bounding_boxes(css(".symbol")) { expect is_inside(symbol, buttons[i]) }

  strip = tab.bounding_box(css(".strip"))
  tab.scroll_by(css(".strip"), 38.0 * 73.0, 0.0)
  expect_in_view(tab, 0)
  expect is_inside(tab.bounding_box(css(".chord:nth-child(41)")), strip)
  tab.click(css(".chord:nth-child(41)"))
  for _ in 0..2 {
    expect is_inside(tab.bounding_box(css(".chord:nth-child(44)")), strip)
    expect_in_view(tab, 40)
    tab.reload()
  }

  tab.scroll_by(css(".strip"), -5000.0, 0.0)
  expect_in_view(tab, 40)
  tab.click(css(".chord:first-child"))
  expect_in_view(tab, 0)
}

test "a change of chord doesn't scroll the page back to the chords" {
  tab = open_tab("/")
  tab.resize(320, 640)
  use_chords(tab, "C G Am F ".repeat(16))
  tab.scroll_by(css("h1"), 0.0, 300.0)
  keys = tab.bounding_box(css(".pads"))
  for _ in 0..6 { tab.press("space") }

  expect keys.y < 300.0 and tab.bounding_box(css(".pads")) == keys
}

test "a long name stays on the screen at either end of the piano" {
  set_time_limit(120s)
  tab = open_tab("/")
  tab.resize(320, 640)
  use_chords(tab, "C#7sus4/G#")
  play(tab, each("12345678", "87654321").repeat(8))
  expect Speaker.latest is not 35..=95
  expect tab.bounding_boxes(css(".tag")).all(tag => tag.x >= 0.0 and tag.x + tag.width <= 320.0)
}

test "a long name stays on the screen after a jump to either end" {
  set_time_limit(120s)
  tab = open_tab("/")
  tab.resize(320, 640)
  use_chords(tab, "C#7sus4/G#")
  play(tab, each("x6x7", "z4z3z2"))
  expect Speaker.latest is not 35..=95 and tab.has_text(css(".tag:last-child"), "jumped")
  expect tab.bounding_boxes(css(".tag")).all(tag => tag.x >= 0.0 and tag.x + tag.width <= 320.0)
}

test "both octave buttons are in view with the keys, and cover nothing" {
  set_time_limit(120s)
  tab = if each(false, true) { open_touch_screen(1280, 800) } else { open_tab("/") }
  for (width, height) in screens {
    tab.resize(width, height)
    window = BoundingBox { x: 0.0, y: 0.0, width: F64(width), height: F64(height) }
    keys = tab.bounding_box(css(".pads"))
    others = tab.bounding_boxes(css(".pads, .piano, .chord-bar, .pace, .invitation > *"))
    for label in ["Octave down", "Octave up"] {
      tab.click(label)
      button = tab.bounding_box(label)
      expect is_inside(button, window) and not others.any(other => other.overlaps(button))
      expect is_inside(keys, window) and tab.bounding_box(css(".pads")) == keys
    }

    room = tab.bounding_box(css(".invitation"))
    expect tab.bounding_boxes(css(".invitation > *")).all(part => is_inside(part, room))
  }
}

test "a jump is tapped on a small phone, and the keys never move" {
  tab = open_touch_screen(320, 640)
  keys = tab.bounding_box(css(".pads"))
  for label in ["Key 1", "Octave up", "Key 3"] {
    tab.tap(label)
    expect tab.bounding_box(css(".pads")) == keys
  }

  expect Speaker.played_by(:right) == "C4 E5"
}

test "one finger presses an octave button while another holds a key" {
  tab = open_touch_screen(1280, 800)
  tab.finger_down("Key 1", 10.0, 30.0)
  tab.finger_down("Octave up", 20.0, 10.0, finger: 2)
  tab.finger_up(finger: 2)
  expect lit_octave(tab) == "Octave up" and Speaker.held_by(:right) == "C4"
  tab.finger_up()

  // Each way of pressing it counts once, whichever came before.
  tab.press_in("Octave up", "enter")
  expect lit_octave(tab) == ""
  tab.tap("Octave up")
  expect lit_octave(tab) == "Octave up"
  tab.click("Octave up")
  expect lit_octave(tab) == ""
}

test "a finger that scrolls the page from an octave button doesn't press it" {
  tab = open_touch_screen(320, 640)
  keys = tab.bounding_box(css(".pads"))
  tab.finger_down("Octave up", 20.0, 10.0)
  for y in [-20.0, -100.0] { tab.finger_move("Octave up", 20.0, y) }

  tab.finger_up()
  expect tab.bounding_box(css(".pads")).y < keys.y and lit_octave(tab) == ""
}
