// A computer's keys can't tell how hard they're pressed, so this supplies a pianist's touch.
import ./picker { Pick }

// How hard a note is struck, as in MIDI.
pub type Force = Int where 1 <= it <= 127

pub const left_force = 58
pub const damper_time = 500ms

// From 1 to 127. Leaps and chord notes stand out, and a run swells as it rises and eases as it
// falls.
pub fn force(pick: Pick) -> Int {
  claim 1 <= result <= 127

  swell = if pick.gesture.is_rising() { 2 * pick.gesture.run } else { -pick.gesture.run }
  weight = if pick.chord.has(pick.note) { 86 } else { 76 }
  weight + 3 * pick.gesture.size() + swell
}

// How long a note takes to fade once it's let go. Chord notes ring on as if under the pedal, and
// the others are damped before they can muddy it.
pub fn ring_time(pick: Pick) -> Duration {
  if pick.chord.has(pick.note) { 2400ms } else { damper_time }
}
