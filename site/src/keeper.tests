// What comes back after a reload.
import test_tabs { css, open_tab, wait }
import ./helpers {
  Listener, all_chosen, bead_count, chord_strip, chosen_progression, current_chord, notes_in, play,
  saved_midi, song_text, use_chords, wait_and_reload,
}
import ./speaker { Speaker }

with test_tabs, Speaker = Listener {}

test "a reload brings back the line and the choices in silence, and the next press follows on" {
  tab = open_tab("/")
  for label in ["Canon", "4 notes", "Block chords"] { tab.click(label) }

  play(tab, "146")
  expect Speaker.played_by(:right) == "D4 F♯4 A4"
  (file, heard) = (saved_midi(tab), copy Speaker.heard)
  wait_and_reload(tab)
  wait(5s)
  expect Speaker.heard == heard
  expect all_chosen(tab) == ["Canon", "4 notes", "Block chords"] and bead_count(tab) == 3
  expect current_chord(tab) == "D" and tab.count(css(".pips .used")) == 3
  expect saved_midi(tab) == file
  play(tab, "6")
  expect current_chord(tab) == "D"
  play(tab, "2")
  expect current_chord(tab) == "A" and Speaker.played_by(:right) == "D4 F♯4 A4 A4 C♯4"
}

test "time away is a pause, and counts as four seconds" {
  tab = open_tab("/")
  tab.click("A pause")
  play(tab, "1")
  wait_and_reload(tab)
  play(tab, "1")
  expect current_chord(tab) == "G"
  expect notes_in(saved_midi(tab), :right) == [("C4", 0, 0), ("B3", 4000, 4000)]
}

test "a key and a bass that were held at a reload end before the next note" {
  tab = open_tab("/")
  tab.key_down("1")
  wait_and_reload(tab)
  expect tab.count(css(".down, .key.left-hand")) == 0
  play(tab, "3")
  file = saved_midi(tab)
  expect notes_in(file, :right) == [("C4", 0, 2000), ("E4", 4000, 4000)]
  expect notes_in(file, :left) == [("C2", 0, 2000), ("C3", 0, 2000)]
}

test "a bass that was ended before a reload still ends then" {
  tab = open_tab("/")
  play(tab, "1")
  wait(300ms)
  tab.click(each("Off", "Rolling", "Play it back"))
  wait_and_reload(tab)
  play(tab, "1")
  expect notes_in(saved_midi(tab), :left) == [("C2", 0, 300), ("C3", 0, 300)]
}

test "Start over is kept, but neither its offer of Undo nor the demo is" {
  tab = open_tab("/")
  tab.click("Flamenco")
  play(tab, "123")
  tab.click("Start over")
  expect tab.is_visible("Undo")
  wait_and_reload(tab)
  expect bead_count(tab) == 0
    and chosen_progression(tab) == "Flamenco"
    and not tab.is_visible("Undo")
  tab.click("Show me")
  wait_and_reload(tab)
  expect bead_count(tab) == 0 and tab.is_visible("Show me") and tab.is_disabled("Play it back")
}

test "Undo is kept" {
  tab = open_tab("/")
  tab.click("Flamenco")
  play(tab, "123")
  file = saved_midi(tab)
  tab.click("Start over")
  tab.click("Undo")
  wait_and_reload(tab)
  expect bead_count(tab) == 3 and saved_midi(tab) == file
}

test "notes keep their chords through an edit and a reload, and a replay can go back to those" {
  tab = open_tab("/")
  use_chords(tab, "Am F")
  tab.click("4 notes")
  for _ in 0..5 {
    play(tab, "1")
    wait(1s)
  }

  file = saved_midi(tab)
  use_chords(tab, "D G")
  expect saved_midi(tab) == file
  play(tab, "1")
  expect Speaker.played_by(:right) == "C4 C4 C4 C4 C4 D4" and current_chord(tab) == "D"
  wait_and_reload(tab)
  tab.click("Play it back")
  wait(500ms)
  for over in ["Am", "Am", "Am", "Am", "F"] {
    expect chord_strip(tab) == "Am F" and current_chord(tab) == over
    wait(1s)
  }

  expect Speaker.played_by(:right) == "C4 C4 C4 C4 C4 D4 C4 C4 C4 C4 C4 D4"
  expect tab.texts(css(".roll text")).reversed() == ["Am", "F", "D"]
  tab.click("Play it back")
  if each(false, true) { tab.click(css(".chord", text: "F")) } else { tab.press("space") }
  play(tab, "1")
  if each(false, true) { wait_and_reload(tab) }
  expect chord_strip(tab) == "Am F"
    and current_chord(tab) == "F"
    and tab.texts(css(".tag"))[3] == "C4 in F"
  expect chosen_progression(tab) == "My song"
    and song_text(tab) == "D G"
    and chord_strip(tab) == "Am F"
  tab.click("My song")
  expect chord_strip(tab) == "D G" and current_chord(tab) == "D"
}

test "a song outlasts Start over, Undo and a reload, while other chords are chosen" {
  tab = open_tab("/")
  use_chords(tab, "G D")
  tab.click("Canon")
  play(tab, "1")
  tab.click("Start over")
  if each(false, true) { tab.click("Undo") }
  wait_and_reload(tab)
  expect chosen_progression(tab) == "Canon"
  tab.click("My song")
  expect chord_strip(tab) == "G D"
}

test "Undo doesn't undo an edit" {
  tab = open_tab("/")
  use_chords(tab, "G D")
  play(tab, "1")
  tab.click("Start over")
  use_chords(tab, "e  a")
  tab.click("Undo")
  wait_and_reload(tab)
  expect chord_strip(tab) == "E A"
    and song_text(tab) == "e  a"
    and tab.texts(css(".roll text")) == ["G"]
}
