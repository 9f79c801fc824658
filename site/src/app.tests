import random
import test_tabs { css, open_tab, wait }
import ./helpers { Listener, lit_note, notes_in, on_offer, play, saved_midi, saved_tune }
import ./speaker { Speaker }

with test_tabs, Speaker = Listener {}

test "README.md's example runs as shown" {
  tab = open_tab("/")
  play(tab, "12345678")
  expect Speaker.played_by(:right) == "C4 D4 E4 G4 A4 C5 E5 G5"
  expect saved_tune(tab) == "C4 D4 E4 G4 A4 C5 E5 G5"
  expect tab.downloads().map(file => file.name) == ["eight-keys.mid"]
  expect notes_in(saved_midi(tab), :left).map(note => note.0).join(" ") == "C2 C3 G2 E3 C3"
}

test "the piano has eighty-eight keys, with the chord's notes marked" {
  tab = open_tab("/")
  expect tab.count(css(".key")) == 88 and tab.count(css(".key.black")) == 36

  // There are eight Cs, seven Es and seven Gs.
  expect tab.count(css(".key.in-chord")) == 22
  expect tab.count(css(".key.in-chord[data-note=E4]")) == 1
}

test "the home row and the digits both play from low to high" {
  tab = open_tab("/")
  expected = ["C4", "D4", "E4", "G4", "A4", "C5", "E5", "G5"]
  for i, key in each("asdfjkl;", "12345678").bytes {
    expect on_offer(tab)[i] == expected[i]
    tab.press("{Char(key)}")
    expect lit_note(tab) == expected[i]
  }
}

test "other keys and the browser's shortcuts play nothing" {
  tab = open_tab("/")
  play(tab, "g09")
  tab.press("ctrl+s")
  expect tab.count(css(".key.lit")) == 0
}

test "keys that are held together go up one at a time" {
  tab = open_tab("/")
  tab.key_down("a")
  tab.key_down("j")
  expect tab.texts(css(".pad.down b")) == ["A", "J"] and tab.count(css(".key.down")) == 2
  tab.key_up("j")
  expect tab.texts(css(".pad.down b")) == ["A"]
  expect tab.attribute(css(".key.down"), "data-note") == "C4"
}

test "leaving the window lets go of every key" {
  tab = open_tab("/")
  tab.key_down("a")
  tab.hide()
  tab.show()
  expect tab.count(css(".down")) == 0
}

test "Enter plays the key that has the focus" {
  tab = open_tab("/")
  tab.press_in("Key 5", "enter")
  expect lit_note(tab) == "E5" and tab.count(css(".down")) == 0
}

test "fingers slide across the keys, and an interrupted touch lets go" {
  tab = open_tab("/")
  row = css(".pads")
  pad_width = tab.bounding_box(row).width / 8.0
  tab.finger_down(row, pad_width * 0.5, 40.0)
  tab.finger_move(row, pad_width * 2.5, 40.0)
  expect lit_note(tab) == "E4"
  tab.finger_down(row, pad_width * 7.5, 40.0, finger: 2)
  expect tab.texts(css(".pad.down b")) == ["D", ";"]
  tab.cancel_touch()
  expect tab.count(css(".down")) == 0
}

test "each press sounds at once, and nothing sounds without one" {
  tab = open_tab("/")
  play(tab, "asdd")
  expect Speaker.played_by(:right) == "C4 D4 E4 E4"
  heard = copy Speaker.heard
  wait(1m)
  expect Speaker.heard == heard
}

test "a key that's held sounds once, until it's let go" {
  tab = open_tab("/")
  tab.key_down("a")
  tab.key_repeat("a")
  expect Speaker.played_by(:right) == "C4" and Speaker.held_by(:right) == "C4"
  tab.key_up("a")
  expect Speaker.held_by(:right) == ""
}

test "a note that two fingers hold lasts until both let go" {
  tab = open_tab("/")
  tab.key_down("a")
  tab.press("1")
  expect Speaker.held_by(:right) == "C4"
  tab.key_up("a")
  expect Speaker.held_by(:right) == ""
}

test "a click plays its key once" {
  tab = open_tab("/")
  tab.click("Key 5")
  expect Speaker.played_by(:right) == "E5" and Speaker.held_by(:right) == ""
}

test "the page says why the last note was picked" {
  tab = open_tab("/")
  expect tab.texts(css(".why dt")) == ["Direction", "Leap", "Room", "Chord"]
  play(tab, ";f")
  expect tab.texts(css(".why dd")) == [
    "A lower key, so the note has to be below E6.",
    "A leap of 4 keys asks to move 7 notes.",
    "With 67 notes left below, the move keeps its size.",
    "That points at A5, but a leap must land in the C chord, so it's G5.",
  ]
}

// The notes of C, G, Am and F, counted in semitones from C.
const anthem = [[0, 4, 7], [7, 11, 2], [9, 0, 4], [5, 9, 0]]

test "whatever is played, what's heard keeps the three rules" {
  set_time_limit(120s)
  tab = open_tab("/")
  tab.click("I say so")
  play(tab, "4")
  var chord = 0, last_chord = 0, last_pad = 3
  var whim = random.new(each(1, 2, 3))
  jump_chance = each(0.0, 0.3)
  for _ in 0..400 {
    if whim.chance(0.15) {
      tab.press("space")
      chord = (chord + 1) % 4
      continue
    }

    if whim.chance(jump_chance) {
      play(tab, if whim.chance(0.5) { "z" } else { "x" })
    }

    pad = whim.below(8)
    before = Speaker.latest
    play(tab, "{pad + 1}")
    note = Speaker.latest
    if pad > last_pad { expect note > before or note >= 104 }
    if pad < last_pad { expect note < before or note <= 25 }
    if pad == last_pad and chord == last_chord { expect note == before }
    if (pad - last_pad).abs() >= 3 { expect anthem[chord].has(note % 12) }
    last_pad = pad
    last_chord = chord
  }
}

test "clicking and typing at random breaks nothing" {
  set_time_limit(120s)
  open_tab("/").run_random_steps(60)
}
