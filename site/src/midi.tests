import codec
import test_tabs { BrowserTab, css, open_tab, wait }
import ./helpers { Listener, notes_in, play, saved_midi }
import ./speaker { Speaker }

with test_tabs, Speaker = Listener {}

test "the saved file has the tune and the bass, with their timing" {
  tab = open_tab("/")
  expect tab.is_disabled("Save MIDI")
  tab.key_down("a")
  wait(300ms)
  tab.key_up("a")
  wait(100ms)
  tab.press("space")
  tab.press("s")
  tab.click("Save MIDI")
  expected = [
    "4d546864 00000006 0000 0001 01f4 4d54726b 00000035",
    "00903c56 0091243a 0091303a",  // C4 starts, over C2 and C3.
    "822c803c00",                  // It ends 300 ms later.
    "64812400 00813000",           // After 100 ms more, the chord ends.
    "00903e5b 00912b3a 0091373a",  // D4 starts, over G2 and G3.
    "00803e00 00812b00 00813700 00ff2f00",
  ]
  expect tab.downloads().map(it => it.name) == ["eight-keys.mid"]
  expect codec.hex(tab.downloads()[0].body) == expected.join("").replace(" ", "")
}

test "a note that two fingers still hold is ended once for each start" {
  tab = open_tab("/")
  tab.click("Off")
  tab.key_down("a")
  tab.key_down("1")
  tab.click("Save MIDI")
  expect codec.hex(tab.downloads()[0].body[22..]) == "00903c5600803c00".repeat(2) + "00ff2f00"
}

test "the bass ends in the file when it was turned off" {
  tab = open_tab("/")
  tab.press("a")
  wait(100ms)
  tab.click("Off")
  wait(20ms)
  tab.press("a")
  tab.click("Save MIDI")
  expected = [
    "00903c56 0091243a 0091303a 00803c00",  // C4 is tapped, over C2 and C3.
    "64812400 00813000",                    // They end 100 ms later.
    "14903c56 00803c00 00ff2f00",           // After 20 ms more, C4 is tapped alone.
  ]
  expect codec.hex(tab.downloads()[0].body[22..]) == expected.join("").replace(" ", "")
}

test "a rest of up to thirty seconds is kept whole, and a longer one counts as four" {
  (rest, kept) = each((12s, 12s), (30s, 30s), (31s, 4s))
  tab = open_tab("/")
  tab.click("Off")
  play(tab, "1")
  wait(rest)
  play(tab, "3")
  expect notes_in(saved_midi(tab), :right) == [("C4", 0, 0), ("E4", kept.ms(), kept.ms())]
  tab.click("Play it back")
  wait(kept - 1ms)
  expect Speaker.played_by(:right) == "C4 E4 C4"
  wait(1ms)
  expect Speaker.played_by(:right) == "C4 E4 C4 E4"
}

test "a key that's held for six seconds lasts for six" {
  tab = open_tab("/")
  tab.click("Off")
  tab.key_down("1")
  wait(6s)
  tab.key_up("1")
  expect notes_in(saved_midi(tab), :right) == [("C4", 0, 6000)]
  tab.click("Play it back")
  wait(5999ms)
  expect Speaker.held_by(:right) == "C4"
  wait(1ms)
  expect Speaker.held_by(:right) == ""
}

// Waits gather around a whole number of seconds, so that both sides of a limit are tried.
type Seconds = Int where 1 <= it <= 40
type Nudge = Int where -1 <= it <= 1
type Span { seconds: Seconds, nudge_ms: Nudge }
type Rhythm = List<(Span, Span, Bool)> where it.size <= 4

// Gives how many milliseconds the wait should count for.
fn sit_through(span: Span) -> Int {
  ms = 1000 * span.seconds + span.nudge_ms
  wait(Duration.from_ms(ms))
  if ms > 30_000 { 4000 } else { ms }
}

test "the file has any rhythm as it was played, but for its breaks" (rhythm: Rhythm) {
  set_time_limit(120s)
  tab = open_tab("/")
  tab.set_frame_rate(1)
  var expected = List<(Text, Int, Int)>(), now_ms = 0
  for (hold, rest, ends_bass) in rhythm {
    tab.key_down("1")
    held_ms = sit_through(hold)
    tab.key_up("1")
    expected.push(("C4", now_ms, now_ms + held_ms))
    now_ms += held_ms + sit_through(rest)
    if ends_bass { tab.click("Rolling") }
  }

  play(tab, "1")
  expect notes_in(saved_midi(tab), :right) == expected + [("C4", now_ms, now_ms)]
}

fn notes_of_both_hands(tab: BrowserTab) -> List<(Text, Int, Int)> {
  file = saved_midi(tab)
  notes_in(file, :right) + notes_in(file, :left)
}

test "a key that's held is saved as if it were let go at the click, and plays on" {
  tab = open_tab("/")
  tab.key_down("1")
  wait(3s)
  expect notes_of_both_hands(tab) == [("C4", 0, 3000), ("C2", 0, 3000), ("C3", 0, 3000)]
  expect tab.texts(css(".pad.down b")) == ["A"] and Speaker.ringing.size == 3
  wait(2s)
  tab.key_up("1")
  expect notes_of_both_hands(tab) == [("C4", 0, 5000), ("C2", 0, 5000), ("C3", 0, 5000)]
}

test "a key that was held at a reload has its half of the break straight away" {
  tab = open_tab("/")
  tab.key_down("1")
  wait(3s)
  tab.reload()
  expect notes_of_both_hands(tab) == [("C4", 0, 2000), ("C2", 0, 2000), ("C3", 0, 2000)]
  tab.click("Play it back")
  wait(1999ms)
  expect Speaker.held_by(:right) == "C4" and Speaker.held_by(:left) == "C2 C3"
  wait(1ms)
  expect Speaker.ringing.is_empty()
  play(tab, "3")
  expect notes_of_both_hands(tab)
    == [("C4", 0, 2000), ("E4", 4000, 4000), ("C2", 0, 2000), ("C3", 0, 2000)]
}

type Digit = Int where 1 <= it <= 3
type Move = hold(Digit) | let_go(Digit) | end_bass | next_chord | save
type Moves = List<(Move, Span)> where it.size <= 4

// Begins with key 1 down, and gives the keys that are down at the end.
fn make_moves(tab: BrowserTab, moves: Moves, is_saving: Bool) -> List<Digit> {
  tab.set_frame_rate(1)
  tab.key_down("1")
  var held: List<Digit> = [1]
  for (move, span) in moves {
    match move {
      :hold(key) => if not held.has(key) {
        tab.key_down("{key}")
        held.push(key)
      }
      :let_go(key) => if held.has(key) {
        tab.key_up("{key}")
        held.retain(other => other != key)
      }
      :end_bass => tab.click("Rolling")
      :next_chord => tab.press("space")
      :save => if is_saving { tab.click("Save MIDI") }
    }

    _ = sit_through(span)
  }

  held
}

test "whatever is held, the file is the one that letting go would give" (moves: Moves) {
  set_time_limit(5m)
  tab = open_tab("/")
  _ = make_moves(tab, moves, true)
  saved = notes_of_both_hands(tab)
  other = open_tab("/", browser: "other")
  for key in make_moves(other, moves, false) { other.key_up("{key}") }

  expect saved == notes_of_both_hands(other)
}

test "whatever was held at a reload, the next note doesn't change how it ends" (moves: Moves) {
  set_time_limit(5m)
  tab = open_tab("/")
  held = make_moves(tab, moves, true)
  before = saved_midi(tab)
  tab.reload()
  if held.is_empty() {
    expect saved_midi(tab) == before
    return
  }

  saved = notes_of_both_hands(tab)
  play(tab, "8")
  next_ms = notes_in(saved_midi(tab), :right).last()?.1 else 0
  expect saved == notes_of_both_hands(tab).filter(note => note.1 < next_ms)
}
