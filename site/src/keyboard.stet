// The computer's keyboard. Keys are known by their places, so any layout has them in a row.
must not panic

import ./chooser
import ./gestures { Jump, Pad }
import ./player
import ./speaker { Speaker }

pub const letters = ["A", "S", "D", "F", "J", "K", "L", ";"]

const home_row = ["KeyA", "KeyS", "KeyD", "KeyF", "KeyJ", "KeyK", "KeyL", "Semicolon"]

const digits = ["1", "2", "3", "4", "5", "6", "7", "8"]

fn pad_of(code: Str) -> Pad? {
  for place in ["Digit", "Numpad"] {
    if code.strip_prefix(place) is some(digit) { return Pad.of(try digits.find(digit)) }
  }

  Pad.of(try home_row.find(code))
}

table jump_of(code: Str) -> Jump? {
  "KeyZ" => :down
  "KeyX" => :up
  else   => none
}

pub fn key_down(event: KeyEvent) {
  // A key's note has been struck by the time that its handler returns.
  claim if pad_of(event.code) is not none
      and not (event.repeat or event.ctrl or event.meta or event.alt) {
    Speaker.strike(:right) called
  }

  // A Mac reports no key going up while Command is held.
  if event.meta { player.lift_all() }
  if event.ctrl or event.meta or event.alt { return }
  if is_chord_key(event) {
    event.prevent_default()
    if not event.repeat { chooser.skip_to_next_chord() }
  }

  if jump_of(event.code) is some(jump) {
    event.prevent_default()
    if not event.repeat { chooser.toggle_jump(jump) }
  }

  pad = pad_of(event.code) else return
  event.prevent_default()
  take_focus()
  if not event.repeat { player.press(:keyboard(event.code), pad) }
}

pub fn key_up(event: KeyEvent) {
  // A browser clicks a button as Space comes up.
  if is_chord_key(event) { event.prevent_default() }
  player.lift(:keyboard(event.code))
}

// A button that has the focus keeps Space for itself, unless it's a pad, which Enter plays.
fn is_chord_key(event: KeyEvent) -> Bool {
  event.code == "Space" and Window.find("button:focus:not(.pad)", "").is_empty()
}

// Takes the focus off any button, so that Space changes the chord again.
pub fn take_focus() { Window.focus("instrument") }
