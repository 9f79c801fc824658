// Uses every control between presses, and checks the rules by ear.
import test_tabs { BrowserTab, css, open_tab, wait }
import ./gestures { Jump, Pad }
import ./helpers {
  Listener, all_chosen, current_chord, lit_octave, notes_in, on_offer, play, saved_midi, use_chords,
}
import ./left_hand { Style }
import ./performance { Pace }
import ./progressions { Preset }
import ./speaker { Speaker }

with test_tabs, Speaker = Listener {}

type ChordNumber = Int where 1 <= it <= 4

// Between them, these have every kind of chord, and one chord under several names.
table Typed   | text: Str {
  slashes     | "C/E C#dim Db C#/G# Caug"
  suspensions | "Dsus2 Dsus4 A7sus4 Cadd9"
  refused     | "C G H"
  jazz        | "f#m7b5 bb6 Gm7 C7 Fmaj7 Am"
}

// What a player can do between two presses, without beginning a new line.
type Aside =
  | set_pace(Pace)
  | set_style(Style)
  | choose(Preset)
  | type_song(Typed)
  | tap_chord(ChordNumber)
  | toggle_jump(Jump)
  | space
  | rest
  | leave_window
  | play_back
  | undo_start_over
  | watch_demo_and_undo
  | reload

fn take_aside(tab: BrowserTab, aside: Aside) {
  match aside {
    :set_pace(pace) => tab.click(pace.label)
    :set_style(style) => tab.click(style.label)
    :choose(preset) => tab.click(preset.title)
    :type_song(typed) => {
      use_chords(tab, typed.text)
      if typed == :refused { tab.click("Cancel") }
    }
    :tap_chord(number) => tab.click(css(".chord:nth-child({number})"))
    :toggle_jump(jump) => tab.click(jump.label)
    :space => tab.press("space")
    :rest => wait(5s)
    :leave_window => {
      tab.hide()
      tab.show()
    }
    :play_back => {
      tab.click(css(".tools button:first-child"))
      wait(300ms)
    }
    :undo_start_over => {
      tab.click("Start over")
      tab.click("Undo")
    }
    :watch_demo_and_undo => {
      tab.click("Start over")
      tab.click("Show me")
      wait(400ms)
      tab.click("Undo")
    }
    :reload => {
      wait(1s)
      tab.reload()

      // The page that was left makes no more sound.
      for note in 21..=108 { Speaker.damp(:left, note, 0s) }
    }
  }
}

// A chord's notes as a songbook gives them, in semitones from C.
table songbook(symbol: Str) -> [Int] {
  "C"      => [0, 4, 7]
  "Cm"     => [0, 3, 7]
  "C7"     => [0, 4, 7, 10]
  "D"      => [2, 6, 9]
  "Dm7"    => [2, 5, 9, 0]
  "E♭"     => [3, 7, 10]
  "E"      => [4, 8, 11]
  "Emaj7"  => [4, 8, 11, 3]
  "F"      => [5, 9, 0]
  "Fmaj7"  => [5, 9, 0, 4]
  "F♯m"    => [6, 9, 1]
  "F♯m7"   => [6, 9, 1, 4]
  "G"      => [7, 11, 2]
  "Gm"     => [7, 10, 2]
  "Gm7"    => [7, 10, 2, 5]
  "G♯m7"   => [8, 11, 3, 6]
  "A♭"     => [8, 0, 3]
  "A"      => [9, 1, 4]
  "Am"     => [9, 0, 4]
  "Amaj7"  => [9, 1, 4, 8]
  "Bm"     => [11, 2, 6]
  "C♯"     => [1, 5, 8]
  "C♯dim"  => [1, 4, 7]
  "Caug"   => [0, 4, 8]
  "Cadd9"  => [0, 2, 4, 7]
  "Dsus2"  => [2, 4, 9]
  "Dsus4"  => [2, 7, 9]
  "F♯m7♭5" => [6, 9, 0, 4]
  "A7sus4" => [9, 2, 4, 7]
  "B♭6"    => [10, 2, 5, 7]
  else     => []
}

data Heard { pad: Int, note: Int, symbol: Text }

// A press plays one note, which is the one that its faint thread led to.
fn press_and_listen(tab: BrowserTab, pad: Pad) -> Heard {
  notes_before = Speaker.heard.count(it => it.0 == :right)
  promised = tab.attribute(css(".next.pad-{pad} path"), "d")
  play(tab, "{pad + 1}")
  expect Speaker.heard.count(it => it.0 == :right) == notes_before + 1
  expect tab.attribute(css(".played path"), "d") == promised
  symbol = current_chord(tab)
  Heard { pad, note: Speaker.latest, symbol: symbol.cut('/').0.replace("D♭", "C♯") }
}

fn expect_rules(before: Heard, after: Heard) {
  is_same_chord = after.symbol == before.symbol
  most_back = if after.symbol.ends_with("dim") { 5 } else { 4 }
  if after.pad > before.pad {
    expect after.note > before.note or after.note >= 108 - most_back
  }

  if after.pad < before.pad {
    expect after.note < before.note or after.note <= 21 + most_back
  }

  if after.pad == before.pad { expect (after.note - before.note).abs() <= 4 }
  if after.pad == before.pad and is_same_chord { expect after.note == before.note }
  if (after.pad - before.pad).abs() >= 3 { expect songbook(after.symbol).has(after.note % 12) }
}

test "nothing between two presses makes the line forget its last note" {
  set_time_limit(120s)
  tab = open_tab("/")
  play(tab, "123456")
  wait(1s)

  // This is E5, where a new line would begin on C6.
  before = press_and_listen(tab, 6)
  take_aside(
    tab,
    each(
      :set_pace(:on_pause),
      :set_style(:off),
      :choose(:rainfall),
      :type_song(:slashes),
      :tap_chord(3),
      :toggle_jump(:down),
      :toggle_jump(:up),
      :space,
      :rest,
      :leave_window,
      :play_back,
      :undo_start_over,
      :watch_demo_and_undo,
      :reload,
    ),
  )
  expect_rules(before, press_and_listen(tab, 6))
}

test "a light lasts through a pause, a replay and any other choice" {
  set_time_limit(120s)
  tab = open_tab("/")
  play(tab, "1x")
  asides: List<Aside> = [
    :set_pace(:on_pause),
    :rest,
    :set_style(:off),
    :choose(:rainfall),
    :type_song(:slashes),
    :type_song(:refused),
    :tap_chord(3),
    :space,
    :leave_window,
    :play_back,
    :reload,
  ]
  for aside in asides {
    take_aside(tab, aside)
    expect lit_octave(tab) == "Octave up"
  }
}

type Asides = List<Aside> where it.size <= 3
type Turns = List<(Asides, Pad)> where it.size <= 8

test "the rules hold across any mix of controls" (first: Pad, turns: Turns) {
  set_time_limit(120s)
  tab = open_tab("/")
  var before = press_and_listen(tab, first)
  for (asides, pad) in turns {
    for aside in asides { take_aside(tab, aside) }

    after = press_and_listen(tab, pad)
    expect_rules(before, after)
    before = after
  }
}

test "a replay has the bass that was heard, whatever was done between the presses" (turns: Turns) {
  set_time_limit(5m)
  tab = open_tab("/")
  play(tab, "1")
  var played = copy Speaker.bass_before
  for (asides, pad) in turns {
    for aside in asides { take_aside(tab, aside) }

    // A press would cut a replay short, and this test is about the player's own bass.
    if tab.is_visible("Stop") { tab.click("Stop") }
    play(tab, "{pad + 1}")
    played.push(Speaker.bass_before.last() else "")
  }

  already = Speaker.bass_before.size
  tab.click("Play it back")

  // No aside takes longer than a rest.
  wait(5s * turns.sum(turn => turn.0.size))
  expect Speaker.bass_before[already..] == played
}

type Visits = List<(Asides, Pad)> where it.size <= 3

// All that's shown after each time away, and then the notes in the file. A break doesn't end the
// bass as a reload does, so only its starts are given.
fn outcome_of(visits: Visits, is_reloading: Bool) -> List<Text> {
  tab = open_tab("/", browser: "{is_reloading}")
  tab.set_frame_rate(1)
  var outcome = List<Text>()
  play(tab, "4")
  for (asides, pad) in visits {
    for aside in asides { take_aside(tab, aside) }

    if is_reloading { take_aside(tab, :reload) } else { wait(31s) }
    outcome += [tab.screen()] + choices_shown(tab) + ["{tab.count(css(".pips .used"))}"]
    play(tab, "{pad + 1}")
  }

  file = saved_midi(tab)
  tab.close()
  outcome
    + notes_in(file, :right).map(note => "{note.0} {note.1} {note.2}")
    + notes_in(file, :left).map(note => "{note.0} {note.1}")
}

test "whatever came before it, a reload comes to the same as a break" (visits: Visits) {
  set_time_limit(5m)
  expect outcome_of(visits, true) == outcome_of(visits, false)
}

// What's chosen, and the chord that's sounding or is about to.
fn choices_shown(tab: BrowserTab) -> List<Text> {
  all_chosen(tab) + tab.texts(css(".chord[aria-current=true], .coming"))
}

test "a choice or a pause comes to the same, whether it's before Undo or after it" {
  set_time_limit(120s)
  aside: Aside = each(
    :set_pace(:every_four),
    :set_style(:blocks),
    :choose(:rainfall),
    :type_song(:jazz),
    :tap_chord(4),
    :toggle_jump(:up),
    :rest,
    :leave_window,
  )
  var outcomes = List<List<Text>>()
  for is_before in [true, false] {
    tab = open_tab("/", browser: "{is_before}")
    tab.click("A pause")
    tab.click("G")
    play(tab, "12345")
    tab.click("Start over")
    if is_before { take_aside(tab, aside) }
    tab.click("Undo")
    if not is_before { take_aside(tab, aside) }
    outcomes.push(choices_shown(tab) + on_offer(tab))
    tab.close()
  }

  expect outcomes[0] == outcomes[1]
}

test "no control, and no wait, starts a note at any pace" {
  set_time_limit(120s)
  tab = open_tab("/")
  tab.click(each(Pace.all).label)
  play(tab, "1234")
  tab.key_down("j")
  heard = copy Speaker.heard
  asides: List<Aside> = [
    :rest,
    :space,
    :set_style(:blocks),
    :tap_chord(4),
    :toggle_jump(:down),
    :leave_window,
    :choose(:canon),
    :type_song(:slashes),
    :set_pace(:every_four),
    :undo_start_over,
    :reload,
  ]
  for aside in asides {
    take_aside(tab, aside)
    wait(1m)
    expect Speaker.heard == heard
  }
}

test "an uneven rhythm is sounded as it's played, and nothing comes between its notes" {
  tab = open_tab("/")
  tab.click("Off")
  for played, gap in [1ms, 37ms, 0ms, 499ms, 3ms, 1013ms, 16ms, 250ms, 9s] {
    tab.key_down("d")
    expect Speaker.heard.size == played + 1 and Speaker.held_by(:right) != ""
    tab.key_up("d")
    expect Speaker.held_by(:right) == ""
    wait(gap)
    expect Speaker.heard.size == played + 1
  }
}

test "a mouse that passes over the keys plays nothing, even while its notes are replayed" {
  tab = open_tab("/")
  tab.hover("Key 1")
  tab.pointer_down()
  wait(2s)
  tab.pointer_up()
  tab.hover("Key 3")
  tab.click("Play it back")
  tab.hover("Key 5")
  expect Speaker.played_by(:right) == "C4 C4" and Speaker.held_by(:right) == "C4"
}

test "every chord on offer has a songbook's notes" {
  for chord in each(Preset.all).chords() {
    for note in 21..=108 {
      expect chord.has(note) == songbook(chord.symbol).has(note % 12)
    }
  }
}
