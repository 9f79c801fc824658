// Where the piano's keys are, in percent of its width.
import ./notes { Note, highest, lowest }

const white_width = 100.0 / 52.0
const black_width = white_width * 0.62

const centers: List<F64> = key_centers()

fn key_centers() -> List<F64> {
  var found = List<F64>(), edge = 0.0
  for note in lowest..=highest {
    if notes.is_black(note) {
      found.push(edge)
    } else {
      found.push(edge + white_width / 2.0)
      edge += white_width
    }
  }

  found
}

pub fn center(note: Note) -> F64 { centers[note - lowest].round_to(2) }

pub fn width(note: Note) -> F64 {
  if notes.is_black(note) { black_width } else { white_width }
}

// Middle C is the 24th of 52 white keys, and C♯ sits on its right edge.
expect (center(21), center(60), center(61), center(108)) == (0.96, 45.19, 46.15, 99.04)
