// What the page tests share.
import test_tabs { BrowserTab, css }
import ./notes { Note }
import ./speaker { Hand, Speaker }

// Writes down the name of each note that's struck, and of each that hasn't been damped. `latest` is
// the tune's last note, and `bass_before` has the bass that was ringing as each of its notes came.
pub data Listener {
  heard: List<(Hand, Text)> = [],
  ringing: List<(Hand, Text)> = [],
  latest: Int = 0,
  bass_before: List<Text> = [],
}

pub Listener is Speaker {
  fn prepare(edit self, _note: Note) {}

  fn strike(edit self, hand: Hand, note: Note, _force: Int) {
    @damp(hand, note, 0s)
    if hand == :right {
      @latest = note
      @bass_before.push(@held_by(:left))
    }

    @heard.push((hand, notes.name(note, :sharps)))
    @ringing.push((hand, notes.name(note, :sharps)))
  }

  fn damp(edit self, hand: Hand, note: Note, _fade: Duration) {
    @ringing.retain(other => other != (hand, notes.name(note, :sharps)))
  }
}

pub fn Listener.played_by(self, hand: Hand) -> Text { names_for(@heard, hand) }

pub fn Listener.held_by(self, hand: Hand) -> Text { names_for(@ringing, hand) }

fn names_for(struck: [(Hand, Text)], hand: Hand) -> Text {
  struck.filter(it => it.0 == hand).map(it => it.1).join(" ")
}

// Presses and lets go of each key in turn.
pub fn play(tab: BrowserTab, keys: Str) {
  for key in keys.chars { tab.press("{key}") }
}

// The one key of the piano that's lit.
pub fn lit_note(tab: BrowserTab) -> Text? { tab.attribute(css(".key.lit"), "data-note") }
