import codec
import test_tabs { BrowserTab, css, open_tab, role, wait }
import ./helpers {
  Listener, all_chosen, bead_count, chord_strip, chosen_progression, current_chord, lit_octave,
  notes_in, play, saved_midi, saved_tune, song_text, use_chords, wait_and_reload,
}
import ./kept_texts
import ./speaker { Speaker }

with test_tabs, Speaker = Listener {}

test "a reload brings back the line and the choices in silence, and the next press follows on" {
  tab = open_tab("/")
  for label in ["Canon", "4 notes", "Block chords"] { tab.click(label) }

  play(tab, "146")
  expect Speaker.played_by(:right) == "D4 F♯4 A4"
  (file, heard) = (saved_midi(tab), copy Speaker.heard)
  wait_and_reload(tab)
  wait(5s)
  expect Speaker.heard == heard
  expect all_chosen(tab) == ["Canon", "4 notes", "Block chords"] and bead_count(tab) == 3
  expect current_chord(tab) == "D" and tab.count(css(".pips .used")) == 3
  expect saved_midi(tab) == file
  play(tab, "6")
  expect current_chord(tab) == "D"
  play(tab, "2")
  expect current_chord(tab) == "A" and Speaker.played_by(:right) == "D4 F♯4 A4 A4 C♯4"
}

test "time away is a pause, and counts as four seconds" {
  tab = open_tab("/")
  tab.click("A pause")
  play(tab, "1")
  wait_and_reload(tab)
  play(tab, "1")
  expect current_chord(tab) == "G"
  expect notes_in(saved_midi(tab), :right) == [("C4", 0, 0), ("B3", 4000, 4000)]
}

test "a key and a bass that were held at a reload end before the next note" {
  tab = open_tab("/")
  tab.key_down("1")
  wait_and_reload(tab)
  expect tab.count(css(".down, .key.left-hand")) == 0
  play(tab, "3")
  file = saved_midi(tab)
  expect notes_in(file, :right) == [("C4", 0, 2000), ("E4", 4000, 4000)]
  expect notes_in(file, :left) == [("C2", 0, 2000), ("C3", 0, 2000)]
}

test "Start over is kept, but neither its offer of Undo nor the demo is" {
  tab = open_tab("/")
  tab.click("Flamenco")
  play(tab, "123")
  tab.click("Start over")
  expect tab.is_visible("Undo")
  wait_and_reload(tab)
  expect bead_count(tab) == 0
    and chosen_progression(tab) == "Flamenco"
    and not tab.is_visible("Undo")
  tab.click("Show me")
  wait_and_reload(tab)
  expect bead_count(tab) == 0 and tab.is_visible("Show me") and tab.is_disabled("Play it back")
}

test "Undo is kept" {
  tab = open_tab("/")
  tab.click("Flamenco")
  play(tab, "123")
  file = saved_midi(tab)
  tab.click("Start over")
  tab.click("Undo")
  wait_and_reload(tab)
  expect bead_count(tab) == 3 and saved_midi(tab) == file
}

test "notes keep their chords through an edit and a reload, and a replay can go back to those" {
  tab = open_tab("/")
  use_chords(tab, "Am F")
  tab.click("4 notes")
  for _ in 0..5 {
    play(tab, "1")
    wait(1s)
  }

  file = saved_midi(tab)
  use_chords(tab, "D G")
  expect saved_midi(tab) == file
  play(tab, "1")
  expect Speaker.played_by(:right) == "C4 C4 C4 C4 C4 D4" and current_chord(tab) == "D"
  wait_and_reload(tab)
  tab.click("Play it back")
  wait(500ms)
  for over in ["Am", "Am", "Am", "Am", "F"] {
    expect chord_strip(tab) == "Am F" and current_chord(tab) == over
    wait(1s)
  }

  expect Speaker.played_by(:right) == "C4 C4 C4 C4 C4 D4 C4 C4 C4 C4 C4 D4"
  expect tab.texts(css(".roll text")).reversed() == ["Am", "F", "D"]
  tab.click("Play it back")
  if each(false, true) { tab.click(css(".chord", text: "F")) } else { tab.press("space") }
  play(tab, "1")
  if each(false, true) { wait_and_reload(tab) }
  expect chord_strip(tab) == "Am F"
    and current_chord(tab) == "F"
    and tab.texts(css(".tag"))[3] == "C4 in F"
  expect chosen_progression(tab) == "My song"
    and song_text(tab) == "D G"
    and chord_strip(tab) == "Am F"
  tab.click("My song")
  expect chord_strip(tab) == "D G" and current_chord(tab) == "D"
}

test "a song outlasts Start over, Undo and a reload, while other chords are chosen" {
  tab = open_tab("/")
  use_chords(tab, "G D")
  tab.click("Canon")
  play(tab, "1")
  tab.click("Start over")
  if each(false, true) { tab.click("Undo") }
  wait_and_reload(tab)
  expect chosen_progression(tab) == "Canon"
  tab.click("My song")
  expect chord_strip(tab) == "G D"
}

test "Undo doesn't undo an edit" {
  tab = open_tab("/")
  use_chords(tab, "G D")
  play(tab, "1")
  tab.click("Start over")
  use_chords(tab, "e  a")
  tab.click("Undo")
  wait_and_reload(tab)
  expect chord_strip(tab) == "E A"
    and song_text(tab) == "e  a"
    and tab.texts(css(".roll text")) == ["G"]
}

// The page wrote these, and this file, before it had songs.
const old_place =
  `{"progression":"canon","pace":"every_eight","style":"rolling","position":0,"count":`

const old_earlier = `{"entries":[],"place":` + old_place + `0},"stamp":971771027}` + "\n"

const old_latest = [
  `{"entries":[{"p":[0,"Digit1",0,62,[],[38,50],` + old_place + `1}]},{"l":[0,"Digit1"]},`,
  `{"p":[300,"Digit4",3,66,[69,74],[],null]},{"l":[0,"Digit4"]},`,
  `{"p":[300,"Digit6",5,69,[67,71],[45],null]},{"l":[0,"Digit6"]}],`,
  `"place":` + old_place + `3},"stamp":971771027}`,
].join("")

const old_file = [
  "4d546864000000060000000101f44d54726b0000003600903e560091263a0091323a00803e00",
  "822c90426100804200822c90456000912d3a00804500008126000081320000812d0000ff2f00",
].join("")

test "a line that was kept before there were songs opens as it was, and goes on over one" {
  tab = open_tab("/")
  tab.store(:local, "eight-keys.earlier", old_earlier)
  tab.store(:local, "eight-keys.latest", old_latest)
  wait_and_reload(tab)
  expect saved_tune(tab) == "D4 F♯4 A4" and codec.hex(saved_midi(tab)) == old_file
  expect chosen_progression(tab) == "Canon"
    and tab.count(role(:alert)) == 0
    and song_text(tab) is none
  use_chords(tab, "F")
  play(tab, "6")
  wait_and_reload(tab)
  expect saved_tune(tab) == "D4 F♯4 A4 A4" and tab.texts(css(".roll text")) == ["F", "D"]
}

// The page wrote these, and this file, before it had jumps.
const song_place = `{"pace":"every_eight","style":"rolling","position":`

const song_earlier =
  `{"entries":[],"place":` + song_place + `0,"count":0},"song":"Am F","stamp":400705584}` + "\n"

const song_latest = [
  `{"entries":[{"p":[0,"Digit1",0,60,[],[45,57],` + song_place + `0,"count":1}]},`,
  `{"l":[0,"Digit1"]},{"p":[300,"Digit4",3,64,[69,72],[],null]},{"l":[0,"Digit4"]},`,
  `{"p":[300,"Digit3",2,60,[62,57],[41,53],` + song_place + `1,"count":1}]},{"l":[0,"Digit3"]}],`,
  `"place":` + song_place + `1,"count":1},"stamp":400705584}`,
].join("")

const song_file = [
  "4d546864000000060000000101f44d54726b0000003e00903c5600912d3a0091393a00803c00822c9040610080",
  "4000822c812d000081390000903c580091293a0091353a00803c00008129000081350000ff2f00",
].join("")

test "a line that was kept before there were jumps opens as it was, and goes on with one" {
  tab = open_tab("/")
  tab.store(:local, "eight-keys.earlier", song_earlier)
  tab.store(:local, "eight-keys.latest", song_latest)
  wait_and_reload(tab)
  expect codec.hex(saved_midi(tab)) == song_file and lit_octave(tab) == ""
  expect tab.texts(css(".why dd"))[3] == "That points at D4, and the F chord pulls it to C4."
  play(tab, "x6")
  wait_and_reload(tab)
  expect saved_tune(tab) == "C4 E4 C4 F5" and song_text(tab) == "Am F"
}

fn texts_in_parts() -> List<(Text, Text)> {
  kept_texts.in_parts.map(((key, bytes)) => (Text(key), bytes.utf8_lossy()))
}

test "a line that was kept in three parts opens as it was" {
  tab = open_tab("/")
  for (key, text) in texts_in_parts() { tab.store(:local, key, text) }

  wait_and_reload(tab)
  expect saved_midi(tab) == kept_texts.in_parts_midi and song_text(tab) == "Am F/A C G7"
}

test "the same playing is still kept as the same three texts" {
  set_time_limit(5m)
  tab = open_tab("/")
  tab.set_frame_rate(1)
  use_chords(tab, "Am F/A C G7")
  for i in 0..250 {
    if i % 25 == 10 {
      play(tab, if i % 2 == 0 { "x" } else { "z" })
    }

    key = "{1 + (i * i + i / 8) % 8}"
    tab.key_down(key)
    wait(40ms * (1 + i % 3))
    tab.key_up(key)
    wait(30ms * (i % 5))
  }

  expect all_stored(tab).sorted() == texts_in_parts().sorted()
}

const not_kept = "Your line isn't being kept. Save MIDI still works."
const unreadable = "The line that was kept couldn't be read."

fn spoil(tab: BrowserTab) {
  for key in tab.stored_keys(:local) { tab.store(:local, key, "la la la") }
}

test "with storage full, the page plays on, and says so until it has caught up" {
  tab = open_tab("/")
  has_begun = each(false, true)
  if has_begun { play(tab, "1") }
  expect tab.count(role(:alert)) == 0
  tab.set_storage_full(true)
  play(tab, if has_begun { "23" } else { "123" })
  wait(1m)
  expect Speaker.played_by(:right) == "C4 D4 E4" and saved_tune(tab) == "C4 D4 E4"
  expect tab.texts(role(:alert)) == [not_kept]
  tab.set_storage_full(false)
  play(tab, "3")
  expect tab.count(role(:alert)) == 0
  wait_and_reload(tab)
  expect saved_tune(tab) == "C4 D4 E4 E4"
}

test "with nonsense in place of what was kept, the page opens empty and says so" {
  tab = open_tab("/")
  tab.click("Canon")
  play(tab, "123")
  spoil(tab)
  wait_and_reload(tab)
  expect bead_count(tab) == 0 and tab.texts(role(:alert)) == [unreadable]
  play(tab, "1")
  expect saved_tune(tab) == "C4" and tab.count(role(:alert)) == 0
  wait_and_reload(tab)
  expect saved_tune(tab) == "C4" and tab.count(role(:alert)) == 0
}

test "on any screen, neither message covers or moves the keys" {
  set_time_limit(120s)
  plain = open_tab("/", browser: "plain")
  tab = open_tab("/")
  message = each(not_kept, unreadable)
  if message == not_kept { tab.set_storage_full(true) }
  play(tab, "1")
  if message == unreadable {
    spoil(tab)
    wait_and_reload(tab)
  }

  for (width, height) in [(280, 640), (320, 640), (568, 320), (768, 1366), (1280, 800)] {
    for window in [plain, tab] { window.resize(width, height) }

    (keys, box) = (tab.bounding_box(css(".pads")), tab.bounding_box(css("p", text: message)))
    expect keys == plain.bounding_box(css(".pads")) and not box.overlaps(keys)
    expect box.x >= 0.0 and box.x + box.width <= F64(width) and box.y + box.height <= F64(height)
  }
}

test "a new tab gets the line of the tab that was last played in" {
  first = open_tab("/")
  play(first, "12")
  second = open_tab("/")
  expect bead_count(second) == 2
  play(second, "3")
  expect bead_count(first) == 2
  play(first, "11")
  wait(2s)
  second.close()
  expect saved_tune(open_tab("/")) == "C4 D4 C4 C4"
}

test "a note that ends in one tab doesn't replace what's been played in another since" {
  first = open_tab("/")
  first.key_down("1")
  second = open_tab("/")
  play(second, "23")
  wait(1s)
  if each(false, true) { first.hide() } else { first.click("Play it back") }
  wait(2s)
  first.close()
  expect saved_tune(open_tab("/")) == "C4 D4 E4"
}

test "a bass that was ended before a reload still ends then" {
  tab = open_tab("/")
  play(tab, "1")
  wait(300ms)
  tab.click(each("Off", "Rolling", "Play it back"))
  wait_and_reload(tab)
  play(tab, "1")
  expect notes_in(saved_midi(tab), :left) == [("C2", 0, 300), ("C3", 0, 300)]
}

test "two tabs' lines aren't mixed when they grow past a part, or start over" {
  set_time_limit(120s)
  first = open_tab("/")
  play(first, "1234")
  second = open_tab("/")
  play(first, "1357".repeat(30))
  expect state_of(open_tab("/")) == state_of(first)
  play(second, "86")
  expect state_of(open_tab("/")) == state_of(second)
  first.click("Start over")
  second.click("Canon")
  first.click("Undo")
  play(first, "2")
  expect state_of(open_tab("/")) == state_of(first)
}

test "two tabs that were both opened empty don't share their first notes" {
  (first, second) = (open_tab("/"), open_tab("/"))
  first.key_down("1")
  second.key_down("2")
  first.key_down("3")
  expect saved_tune(open_tab("/")) == "C4 E4"
}

test "a new tab gets the song of the tab that was last changed, along with its line" {
  first = open_tab("/")
  use_chords(first, "G D")
  play(first, "1")
  second = open_tab("/")
  use_chords(second, "E A")
  second.click("Canon")
  expect song_text(first) == "G D" and song_text(open_tab("/")) == "E A"
  play(first, "2")
  third = open_tab("/")
  expect song_text(third) == "G D" and state_of(third) == state_of(first)
}

type Deed = play | hold | space | jump | use_song | start_over | undo | replay | leave | reload
type Deeds = List<(Bool, Deed)> where it.size <= 6

type State = (List<Text>, Int, List<u8>)

// The line and the choices, as they show when nothing is being replayed.
fn state_of(tab: BrowserTab) -> State {
  if tab.is_visible("Stop") { tab.click("Stop") }
  file = if tab.is_disabled("Save MIDI") { [] } else { saved_midi(tab) }
  (all_chosen(tab) + [current_chord(tab), chord_strip(tab)], tab.count(css(".pips .used")), file)
}

// The notes of a file, with none ending later than the last one starts.
fn up_to_last_press(file: [u8]) -> List<(Text, Int, Int)> {
  all = notes_in(file, :right) + notes_in(file, :left)
  last_ms = all.map(note => note.1).max() else 0
  all.map(note => (note.0, note.1, min(note.2, last_ms)))
}

// A key that was down ends at the click in its own tab, and in the break in one that opens.
fn expect_opened_as(opened: State, left: State, was_key_down: Bool) {
  if was_key_down {
    expect (opened.0, opened.1) == (left.0, left.1)
    expect up_to_last_press(opened.2) == up_to_last_press(left.2)
  } else {
    expect opened == left
  }
}

// Gives whether the player changed something.
fn carry_out(tab: BrowserTab, deed: Deed, key: Str) -> Bool {
  match deed {
    :play => play(tab, key)
    :hold => tab.key_down(key)
    :space => tab.press("space")
    :jump => play(tab, "x")
    :use_song => use_chords(tab, "Am " + "F ".repeat(key.to_int() else 0))
    :start_over if tab.is_enabled("Start over") => tab.click("Start over")
    :undo if tab.is_visible("Undo") => tab.click("Undo")
    :start_over | :undo => return false
    :replay => tab.click(if bead_count(tab) == 0 { "Show me" } else { "Play it back" })
    :leave => {
      tab.hide()
      tab.show()
    }
    :reload => tab.reload()
  }

  deed is not (:replay | :leave | :reload)
}

test "whatever two tabs do, each keeps its own line, and a new one gets the last changed" (
  deeds: Deeds,
) {
  set_time_limit(5m)
  tabs = [open_tab("/"), open_tab("/")]
  var left = state_of(tabs[0]), was_key_down = false
  for i, (is_first, deed) in deeds {
    (tab, other) = if is_first { (tabs[0], tabs[1]) } else { (tabs[1], tabs[0]) }
    others = state_of(other)
    has_changed = carry_out(tab, deed, "{i + 1}")
    now = state_of(tab)
    if has_changed {
      left = now
      was_key_down = tab.count(css(".pad.down")) > 0
    }

    if deed == :reload { expect_opened_as(now, left, was_key_down) }
    expect state_of(other) == others
  }

  expect_opened_as(state_of(open_tab("/")), left, was_key_down)
}

// A line of 2,000 notes, as the page once kept it all in one text.
fn old_long_line() -> Text {
  first = `{"p":[0,"Digit1",0,62,[],[38,50],` + old_place + `1}]},{"l":[0,"Digit1"]}`
  rest = `,{"p":[300,"Digit1",0,62,[],[],null]},{"l":[0,"Digit1"]}`.repeat(1999)
  `{"entries":[` + first + rest + `],"place":` + old_place + `2000},"stamp":41}` + "\n"
}

fn all_stored(tab: BrowserTab) -> List<(Text, Text)> {
  tab.stored_keys(:local).map(key => (key, tab.stored(:local, key) else ""))
}

// Chromium puts about 3 KB a second on disk, and a large write holds up all that come after it.
fn expect_little_written(tab: BrowserTab, deed: fn()) {
  before = all_stored(tab)
  deed()
  expect all_stored(tab).filter(it => not before.has(it)).sum(it => it.1.size) < 20_000
}

test "on a long line, nothing that a player does writes more than a few seconds' worth" {
  set_time_limit(5m)
  first = open_tab("/")
  first.store(:local, "eight-keys.earlier", old_long_line())
  first.reload()
  for _ in 0..4 {
    expect_little_written(first, () => play(first, "1357".repeat(25)))
  }

  first.reload()
  second = open_tab("/")
  for (tab, deed) in [
    (first, Deed.start_over),
    (first, Deed.undo),
    (second, Deed.play),
    (second, Deed.start_over),
    (second, Deed.play),
    (second, Deed.start_over),
    (second, Deed.use_song),
    (first, Deed.play),
    (second, Deed.undo),
    (first, Deed.space),
  ] {
    expect_little_written(tab, () => { _ = carry_out(tab, deed, "1") })
  }

  first.reload()
  expect notes_in(saved_midi(first), :right).size == 2401
}
