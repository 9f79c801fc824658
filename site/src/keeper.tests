import test_tabs { BrowserTab, css, open_tab, wait }
import ./helpers { Listener, notes_in, play, saved_midi }
import ./speaker { Speaker }

with test_tabs, Speaker = Listener {}

fn reload(tab: BrowserTab) {
  wait(2s)
  tab.reload()
}

fn chosen(tab: BrowserTab) -> List<Text> { tab.texts(css("[aria-pressed=true]")) }

fn chord(tab: BrowserTab) -> Text { tab.texts(css(".chord[aria-current=true]")).join(" ") }

fn beads(tab: BrowserTab) -> Int { tab.count(css(".bead")) }

test "a reload brings back the line and the choices in silence, and the next press follows on" {
  tab = open_tab("/")
  for label in ["Canon", "4 notes", "Block chords"] { tab.click(label) }

  play(tab, "146")
  expect Speaker.played_by(:right) == "D4 F♯4 A4"
  (file, heard) = (saved_midi(tab), copy Speaker.heard)
  reload(tab)
  wait(5s)
  expect Speaker.heard == heard
  expect chosen(tab) == ["Canon", "4 notes", "Block chords"] and beads(tab) == 3
  expect chord(tab) == "D" and tab.count(css(".pips .used")) == 3
  expect saved_midi(tab) == file
  play(tab, "6")
  expect chord(tab) == "D"
  play(tab, "2")
  expect chord(tab) == "A" and Speaker.played_by(:right) == "D4 F♯4 A4 A4 C♯4"
}

test "time away is a pause, and counts as four seconds" {
  tab = open_tab("/")
  tab.click("A pause")
  play(tab, "1")
  reload(tab)
  play(tab, "1")
  expect chord(tab) == "G"
  expect notes_in(saved_midi(tab), :right) == [("C4", 0, 0), ("B3", 4000, 4000)]
}

test "a key and a bass that were held at a reload end before the next note" {
  tab = open_tab("/")
  tab.key_down("1")
  reload(tab)
  expect tab.count(css(".down, .key.left-hand")) == 0
  play(tab, "3")
  file = saved_midi(tab)
  expect notes_in(file, :right) == [("C4", 0, 2000), ("E4", 4000, 4000)]
  expect notes_in(file, :left) == [("C2", 0, 2000), ("C3", 0, 2000)]
}

test "Start over is kept, but neither its offer of Undo nor the demo is" {
  tab = open_tab("/")
  tab.click("Flamenco")
  play(tab, "123")
  tab.click("Start over")
  expect tab.is_visible("Undo")
  reload(tab)
  expect beads(tab) == 0 and chosen(tab)[0] == "Flamenco" and not tab.is_visible("Undo")
  tab.click("Show me")
  reload(tab)
  expect beads(tab) == 0 and tab.is_visible("Show me") and tab.is_disabled("Play it back")
}

test "Undo is kept" {
  tab = open_tab("/")
  tab.click("Flamenco")
  play(tab, "123")
  file = saved_midi(tab)
  tab.click("Start over")
  tab.click("Undo")
  reload(tab)
  expect beads(tab) == 3 and saved_midi(tab) == file
}
