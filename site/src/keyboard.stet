// The computer's keyboard. Keys are known by their places, so any layout has them in a row.
import ./gestures { Pad }
import ./player

pub const letters = ["A", "S", "D", "F", "J", "K", "L", ";"]

const home_row = ["KeyA", "KeyS", "KeyD", "KeyF", "KeyJ", "KeyK", "KeyL", "Semicolon"]

fn pad_of(code: Str) -> Pad? {
  if code.strip_prefix("Digit") is some(digit) { return Pad.of((try digit.to_int()) - 1) }
  Pad.of(try home_row.find(code))
}

pub fn key_down(event: KeyEvent) {
  // A Mac reports no key going up while Command is held.
  if event.meta { player.lift_all() }
  if event.ctrl or event.meta or event.alt { return }
  pad = pad_of(event.code) else return
  event.prevent_default()
  if not event.repeat { player.press(:keyboard(event.code), pad) }
}

pub fn key_up(event: KeyEvent) { player.lift(:keyboard(event.code)) }
