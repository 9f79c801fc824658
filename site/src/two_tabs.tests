// Two tabs share the one line that the browser keeps.
import test_tabs { BrowserTab, css, open_tab, wait }
import ./helpers {
  Listener, all_chosen, all_stored, bead_count, chord_strip, current_chord, notes_in, play,
  saved_midi, saved_tune, song_text, use_chords,
}
import ./kept_texts
import ./speaker { Speaker }

with test_tabs, Speaker = Listener {}

test "a new tab gets the line of the tab that was last played in" {
  first = open_tab("/")
  play(first, "12")
  second = open_tab("/")
  expect bead_count(second) == 2
  play(second, "3")
  expect bead_count(first) == 2
  play(first, "11")
  wait(2s)
  second.close()
  expect saved_tune(open_tab("/")) == "C4 D4 C4 C4"
}

test "a note that ends in one tab doesn't replace what's been played in another since" {
  first = open_tab("/")
  first.key_down("1")
  second = open_tab("/")
  play(second, "23")
  wait(1s)
  if each(false, true) { first.hide() } else { first.click("Play it back") }
  wait(2s)
  first.close()
  expect saved_tune(open_tab("/")) == "C4 D4 E4"
}

test "two tabs' lines aren't mixed when they grow past a part, or start over" {
  set_time_limit(120s)
  first = open_tab("/")
  play(first, "1234")
  second = open_tab("/")
  play(first, "1357".repeat(30))
  expect state_of(open_tab("/")) == state_of(first)
  play(second, "86")
  expect state_of(open_tab("/")) == state_of(second)
  first.click("Start over")
  second.click("Canon")
  first.click("Undo")
  play(first, "2")
  expect state_of(open_tab("/")) == state_of(first)
}

test "two tabs that were both opened empty don't share their first notes" {
  (first, second) = (open_tab("/"), open_tab("/"))
  first.key_down("1")
  second.key_down("2")
  first.key_down("3")
  expect saved_tune(open_tab("/")) == "C4 E4"
}

test "a new tab gets the song of the tab that was last changed, along with its line" {
  first = open_tab("/")
  use_chords(first, "G D")
  play(first, "1")
  second = open_tab("/")
  use_chords(second, "E A")
  second.click("Canon")
  expect song_text(first) == "G D" and song_text(open_tab("/")) == "E A"
  play(first, "2")
  third = open_tab("/")
  expect song_text(third) == "G D" and state_of(third) == state_of(first)
}

type Deed = play | hold | space | jump | use_song | start_over | undo | replay | leave | reload
type Deeds = List<(Bool, Deed)> where it.size <= 6

type State = (List<Text>, Int, List<u8>)

// The line and the choices, as they show when nothing is being replayed.
fn state_of(tab: BrowserTab) -> State {
  if tab.is_visible("Stop") { tab.click("Stop") }
  file = if tab.is_disabled("Save MIDI") { [] } else { saved_midi(tab) }
  (all_chosen(tab) + [current_chord(tab), chord_strip(tab)], tab.count(css(".pips .used")), file)
}

// The notes of a file, with none ending later than the last one starts.
fn up_to_last_press(file: [u8]) -> List<(Text, Int, Int)> {
  all = notes_in(file, :right) + notes_in(file, :left)
  last_ms = all.map(note => note.1).max() else 0
  all.map(note => (note.0, note.1, min(note.2, last_ms)))
}

// A key that was down ends at the click in its own tab, and in the break in one that opens.
fn expect_opened_as(opened: State, left: State, was_key_down: Bool) {
  if was_key_down {
    expect (opened.0, opened.1) == (left.0, left.1)
    expect up_to_last_press(opened.2) == up_to_last_press(left.2)
  } else {
    expect opened == left
  }
}

// Gives whether the player changed something.
fn carry_out(tab: BrowserTab, deed: Deed, key: Str) -> Bool {
  match deed {
    :play => play(tab, key)
    :hold => tab.key_down(key)
    :space => tab.press("space")
    :jump => play(tab, "x")
    :use_song => use_chords(tab, "Am " + "F ".repeat(key.to_int() else 0))
    :start_over if tab.is_enabled("Start over") => tab.click("Start over")
    :undo if tab.is_visible("Undo") => tab.click("Undo")
    :start_over | :undo => return false
    :replay => tab.click(if bead_count(tab) == 0 { "Show me" } else { "Play it back" })
    :leave => {
      tab.hide()
      tab.show()
    }
    :reload => tab.reload()
  }

  deed is not (:replay | :leave | :reload)
}

test "whatever two tabs do, each keeps its own line, and a new one gets the last changed" (
  deeds: Deeds,
) {
  set_time_limit(5m)
  tabs = [open_tab("/"), open_tab("/")]
  var left = state_of(tabs[0]), was_key_down = false
  for i, (is_first, deed) in deeds {
    (tab, other) = if is_first { (tabs[0], tabs[1]) } else { (tabs[1], tabs[0]) }
    others = state_of(other)
    has_changed = carry_out(tab, deed, "{i + 1}")
    now = state_of(tab)
    if has_changed {
      left = now
      was_key_down = tab.count(css(".pad.down")) > 0
    }

    if deed == :reload { expect_opened_as(now, left, was_key_down) }
    expect state_of(other) == others
  }

  expect_opened_as(state_of(open_tab("/")), left, was_key_down)
}

// Chromium puts about 3 KB a second on disk, and a large write holds up all that come after it.
fn expect_little_written(tab: BrowserTab, deed: fn()) {
  before = all_stored(tab)
  deed()
  expect all_stored(tab).filter(it => not before.has(it)).sum(it => it.1.size) < 20_000
}

test "on a long line, nothing that a player does writes more than a few seconds' worth" {
  set_time_limit(5m)
  first = open_tab("/")
  first.store(:local, "eight-keys.earlier", kept_texts.one_text_of_2000_notes())
  first.reload()
  for _ in 0..4 {
    expect_little_written(first, () => play(first, "1357".repeat(25)))
  }

  first.reload()
  second = open_tab("/")
  for (tab, deed) in [
    (first, Deed.start_over),
    (first, Deed.undo),
    (second, Deed.play),
    (second, Deed.start_over),
    (second, Deed.play),
    (second, Deed.start_over),
    (second, Deed.use_song),
    (first, Deed.play),
    (second, Deed.undo),
    (first, Deed.space),
  ] {
    expect_little_written(tab, () => { _ = carry_out(tab, deed, "1") })
  }

  first.reload()
  expect notes_in(saved_midi(first), :right).size == 2401
}
