// What the player's hand did, and how far along the piano that asks the line to move.
import json { Json }
import ./notes { Note, highest, lowest, octave }

// The eight small keys are called pads in the code, to tell them from the piano's keys.
pub const pad_count = 8
pub type Pad = Int where 0 <= it < pad_count

// Whatever is holding a pad down. Several can hold the same one.
pub type Finger = keyboard(code: Text) | pointer(id: Int)
pub Finger is Json { tag = :untagged }

// A jump of an octave, which the player can ask the tune to make.
pub table Jump | label: Str    | semitones: Int {
  down         | "Octave down" | -octave
  up           | "Octave up"   | octave
}

pub Jump is Json

// A move of this many pads or more is a large leap.
const large_leap = 3

// How many semitones a move of 0 to 7 pads asks for.
const semitones_by_size = [0, 2, 4, 5, 7, 9, 12, 15]

// From this move in a row in one direction, a scale opens out into an arpeggio.
const long_run = 3

// A tune sings best from A3 to A5. Outside that, moves are drawn back toward the middle.
const lowest_singing = 57
const highest_singing = 81

// `pads` is how many pads the hand moved, and is negative for a fall. `run` counts the moves in a
// row that have gone this way.
pub data Gesture { pads: Int = 0, run: Int = 0 }
  where -pad_count < pads < pad_count and 0 <= run < pad_count

pub fn Gesture.followed_by(self, from: Pad, to: Pad) -> Gesture {
  pads = to - from
  if pads == 0 { return Gesture {} }
  goes_on = @pads != 0 and (pads > 0) == @is_rising()
  Gesture { pads, run: if goes_on { min(@run + 1, pad_count - 1) } else { 1 } }
}

pub fn Gesture.is_rising(self) -> Bool { @pads > 0 }

pub fn Gesture.size(self) -> Int { @pads.abs() }

pub fn Gesture.is_large_leap(self) -> Bool { @size() >= large_leap }

pub fn Gesture.as_shortest_leap(self) -> Gesture {
  Gesture { pads: if @is_rising() { large_leap } else { -large_leap }, run: @run }
}

pub fn Gesture.is_long_run(self) -> Bool { @run >= long_run }

// How many semitones the gesture would cover on a piano that had no ends.
pub fn Gesture.free_reach(self) -> Int {
  semitones_by_size[@size()] + if @is_long_run() { 1 } else { 0 }
}

// How many of the piano's notes are left in the gesture's direction.
pub fn Gesture.room(self, from: Note) -> Int {
  if @is_rising() { highest - from } else { from - lowest }
}

// How many semitones the gesture asks for from this note. A move toward a near end shrinks, so that
// the piano lasts, and a leap away from one grows by up to two fifths.
pub fn Gesture.reach(self, from: Note) -> Int {
  free = @free_reach()
  if free == 0 { return 0 }
  percent = percent_toward_end(from)
  is_outward = @is_rising() == (from > highest_singing)
  if is_outward { return max(1, (free * (100 - percent) + 50) / 100) }
  if @is_large_leap() { free + free * percent * 2 / 500 } else { free }
}

// The note that the gesture points at, before the chord has its say.
pub fn Gesture.aim(self, from: Note) -> Note {
  if @is_rising() { min(from + @reach(from), highest) } else { max(from - @reach(from), lowest) }
}

// This is 0 wherever a tune sings, and climbs to 100 at each end of the piano.
fn percent_toward_end(note: Note) -> Int {
  if note > highest_singing {
    return 100 * (note - highest_singing) / (highest - highest_singing)
  }

  if note < lowest_singing {
    return 100 * (lowest_singing - note) / (lowest_singing - lowest)
  }

  0
}
