// How hard a note is struck, and how long it rings. A computer's keys can't tell how hard they're
// pressed, so this decides as a pianist might.
import ./picker { Pick }

// These are MIDI's numbers.
pub const hardest = 127
pub type Force = Int where 1 <= it <= hardest

pub const left_force: Force = 58
pub const damper_time = 500ms

// Leaps and chord notes stand out, and a run swells as it rises and eases as it falls.
pub fn force(pick: Pick) -> Force {
  swell = if pick.gesture.is_rising() { 2 * pick.gesture.run } else { -pick.gesture.run }
  weight = if pick.chord.has(pick.note) { 86 } else { 76 }
  weight + 3 * pick.gesture.size() + swell
}

// How long a note takes to fade once it's let go. Chord notes ring on as if under the pedal, and
// the others are damped before they can muddy it.
pub fn ring_time(pick: Pick) -> Duration {
  if pick.chord.has(pick.note) { 2400ms } else { damper_time }
}
