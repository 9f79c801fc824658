// What the page tests share.
import test_tabs { BrowserTab, css, open_blank_tab, wait }
import ./dynamics { Force }
import ./notes { Note }
import ./speaker { Hand, Speaker }

// Writes down the name of each note that's struck, and of each that hasn't been damped. `latest` is
// the tune's last note, and `bass_before` has the bass that was ringing as each of its notes came.
pub data Listener {
  heard: List<(Hand, Text)> = [],
  ringing: List<(Hand, Text)> = [],
  latest: Int = 0,
  bass_before: List<Text> = [],
}

pub Listener is Speaker {
  fn prepare(edit self, _note: Note) {}

  fn strike(edit self, hand: Hand, note: Note, _force: Force) {
    @damp(hand, note, 0s)
    if hand == :right {
      @latest = note
      @bass_before.push(@held_by(:left))
    }

    @heard.push((hand, notes.name(note, :sharps)))
    @ringing.push((hand, notes.name(note, :sharps)))
  }

  fn damp(edit self, hand: Hand, note: Note, _fade: Duration) {
    @ringing.retain(other => other != (hand, notes.name(note, :sharps)))
  }

  fn hush(edit self) { @ringing = [] }
}

pub fn Listener.played_by(self, hand: Hand) -> Text { names_for(@heard, hand) }

pub fn Listener.held_by(self, hand: Hand) -> Text { names_for(@ringing, hand) }

fn names_for(struck: [(Hand, Text)], hand: Hand) -> Text {
  struck.filter(it => it.0 == hand).map(it => it.1).join(" ")
}

pub fn open_touch_screen(width: Int, height: Int, browser: Str = "tab") -> BrowserTab {
  tab = open_blank_tab(browser: browser)
  tab.add_touch_screen()
  tab.resize(width, height)
  tab.visit("/")
  tab
}

pub fn wait_and_reload(tab: BrowserTab) {
  wait(2s)
  tab.reload()
}

// Presses and lets go of each key in turn.
pub fn play(tab: BrowserTab, keys: Str) {
  for key in keys.chars { tab.press("{key}") }
}

// Opens the field, with My song the first time and Edit after that.
pub fn open_field(tab: BrowserTab) {
  tab.click(if tab.is_visible("Edit") { "Edit" } else { "My song" })
}

pub fn use_chords(tab: BrowserTab, text: Str) {
  open_field(tab)
  tab.type(css("textarea"), text)
  tab.click("Use these chords")
}

// The text that Edit opens with, if there's a song.
pub fn song_text(tab: BrowserTab) -> Text? {
  if not tab.is_visible("Edit") { return none }
  tab.click("Edit")
  text = tab.value(css("textarea"))
  tab.click("Cancel")
  text
}

pub fn current_chord(tab: BrowserTab) -> Text {
  tab.texts(css(".chord[aria-current=true]")).join(" ")
}

// All the chords on show, in order.
pub fn chord_strip(tab: BrowserTab) -> Text { tab.texts(css(".chord")).join(" ") }

pub fn chosen_progression(tab: BrowserTab) -> Text {
  tab.texts(css(".chord-bar [aria-pressed=true]")).join(" ")
}

// The progression, any lit octave button, the pace and the bass.
pub fn all_chosen(tab: BrowserTab) -> List<Text> { tab.texts(css("[aria-pressed=true]")) }

// The note that each of the eight keys would play next.
pub fn on_offer(tab: BrowserTab) -> List<Text> { tab.texts(css(".pad small")) }

pub fn bead_count(tab: BrowserTab) -> Int { tab.count(css(".bead")) }

// The one key of the piano that's lit.
pub fn lit_note(tab: BrowserTab) -> Text? { tab.attribute(css(".key.lit"), "data-note") }

// The octave button that's lit, or "" if neither is.
pub fn lit_octave(tab: BrowserTab) -> Text {
  tab.texts(css(".octave [aria-pressed=true]")).join(" ")
}

pub fn all_stored(tab: BrowserTab) -> List<(Text, Text)> {
  tab.stored_keys(:local).map(key => (key, tab.stored(:local, key) else ""))
}

// Presses Save MIDI, and gives the file.
pub fn saved_midi(tab: BrowserTab) -> List<u8> {
  tab.click("Save MIDI")
  tab.downloads().last()?.body else panic("nothing was saved")
}

pub fn saved_tune(tab: BrowserTab) -> Text {
  notes_in(saved_midi(tab), :right).map(note => note.0).join(" ")
}

// The notes of one hand in a saved file, each with the milliseconds at which it starts and ends.
pub fn notes_in(file: [u8], hand: Hand) -> List<(Text, Int, Int)> {
  channel: u8 = if hand == :right { 0 } else { 1 }
  var found = List<(Text, Int, Int)>(), at = 22, now_ms = 0
  while at < file.size {
    var wait_ms = 0
    loop {
      wait_ms = wait_ms * 128 + Int(file[at] & 0x7F)
      at += 1
      if file[at - 1] < 0x80 { break }
    }

    now_ms += wait_ms
    if file[at] == 0x90 + channel { found.push((notes.name(file[at + 1], :sharps), now_ms, -1)) }
    if file[at] == 0x80 + channel {
      name = notes.name(file[at + 1], :sharps)
      found[found.find_last_where(it => it.0 == name) else panic("it never started")].2 = now_ms
    }

    at += 3
  }

  found
}
