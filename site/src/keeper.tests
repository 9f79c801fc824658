import test_tabs { BrowserTab, css, open_tab, role, wait }
import ./helpers { Listener, notes_in, play, saved_midi }
import ./speaker { Speaker }

with test_tabs, Speaker = Listener {}

fn reload(tab: BrowserTab) {
  wait(2s)
  tab.reload()
}

fn chosen(tab: BrowserTab) -> List<Text> { tab.texts(css("[aria-pressed=true]")) }

fn chord(tab: BrowserTab) -> Text { tab.texts(css(".chord[aria-current=true]")).join(" ") }

fn beads(tab: BrowserTab) -> Int { tab.count(css(".bead")) }

test "a reload brings back the line and the choices in silence, and the next press follows on" {
  tab = open_tab("/")
  for label in ["Canon", "4 notes", "Block chords"] { tab.click(label) }

  play(tab, "146")
  expect Speaker.played_by(:right) == "D4 F♯4 A4"
  (file, heard) = (saved_midi(tab), copy Speaker.heard)
  reload(tab)
  wait(5s)
  expect Speaker.heard == heard
  expect chosen(tab) == ["Canon", "4 notes", "Block chords"] and beads(tab) == 3
  expect chord(tab) == "D" and tab.count(css(".pips .used")) == 3
  expect saved_midi(tab) == file
  play(tab, "6")
  expect chord(tab) == "D"
  play(tab, "2")
  expect chord(tab) == "A" and Speaker.played_by(:right) == "D4 F♯4 A4 A4 C♯4"
}

test "time away is a pause, and counts as four seconds" {
  tab = open_tab("/")
  tab.click("A pause")
  play(tab, "1")
  reload(tab)
  play(tab, "1")
  expect chord(tab) == "G"
  expect notes_in(saved_midi(tab), :right) == [("C4", 0, 0), ("B3", 4000, 4000)]
}

test "a key and a bass that were held at a reload end before the next note" {
  tab = open_tab("/")
  tab.key_down("1")
  reload(tab)
  expect tab.count(css(".down, .key.left-hand")) == 0
  play(tab, "3")
  file = saved_midi(tab)
  expect notes_in(file, :right) == [("C4", 0, 2000), ("E4", 4000, 4000)]
  expect notes_in(file, :left) == [("C2", 0, 2000), ("C3", 0, 2000)]
}

test "Start over is kept, but neither its offer of Undo nor the demo is" {
  tab = open_tab("/")
  tab.click("Flamenco")
  play(tab, "123")
  tab.click("Start over")
  expect tab.is_visible("Undo")
  reload(tab)
  expect beads(tab) == 0 and chosen(tab)[0] == "Flamenco" and not tab.is_visible("Undo")
  tab.click("Show me")
  reload(tab)
  expect beads(tab) == 0 and tab.is_visible("Show me") and tab.is_disabled("Play it back")
}

test "Undo is kept" {
  tab = open_tab("/")
  tab.click("Flamenco")
  play(tab, "123")
  file = saved_midi(tab)
  tab.click("Start over")
  tab.click("Undo")
  reload(tab)
  expect beads(tab) == 3 and saved_midi(tab) == file
}

const not_kept = "Your line isn't being kept. Save MIDI still works."
const unreadable = "The line that was kept couldn't be read."

fn tune(tab: BrowserTab) -> Text {
  notes_in(saved_midi(tab), :right).map(note => note.0).join(" ")
}

fn spoil(tab: BrowserTab) {
  for key in tab.stored_keys(:local) { tab.store(:local, key, "la la la") }
}

test "with storage full, the page plays on, and says so until it has caught up" {
  tab = open_tab("/")
  has_begun = each(false, true)
  if has_begun { play(tab, "1") }
  expect tab.count(role(:alert)) == 0
  tab.set_storage_full(true)
  play(tab, if has_begun { "23" } else { "123" })
  wait(1m)
  expect Speaker.played_by(:right) == "C4 D4 E4" and tune(tab) == "C4 D4 E4"
  expect tab.texts(role(:alert)) == [not_kept]
  tab.set_storage_full(false)
  play(tab, "3")
  expect tab.count(role(:alert)) == 0
  reload(tab)
  expect tune(tab) == "C4 D4 E4 E4"
}

test "with nonsense in place of what was kept, the page opens empty and says so" {
  tab = open_tab("/")
  tab.click("Canon")
  play(tab, "123")
  spoil(tab)
  reload(tab)
  expect beads(tab) == 0 and tab.texts(role(:alert)) == [unreadable]
  play(tab, "1")
  expect tune(tab) == "C4" and tab.count(role(:alert)) == 0
  reload(tab)
  expect tune(tab) == "C4" and tab.count(role(:alert)) == 0
}

test "on any screen, neither message covers or moves the keys" {
  set_time_limit(120s)
  plain = open_tab("/", browser: "plain")
  tab = open_tab("/")
  message = each(not_kept, unreadable)
  if message == not_kept { tab.set_storage_full(true) }
  play(tab, "1")
  if message == unreadable {
    spoil(tab)
    reload(tab)
  }

  for (width, height) in [(280, 640), (320, 640), (568, 320), (768, 1366), (1280, 800)] {
    for window in [plain, tab] { window.resize(width, height) }

    (keys, box) = (tab.bounding_box(css(".pads")), tab.bounding_box(css("p", text: message)))
    expect keys == plain.bounding_box(css(".pads")) and not box.overlaps(keys)
    expect box.x >= 0.0 and box.x + box.width <= F64(width) and box.y + box.height <= F64(height)
  }
}
