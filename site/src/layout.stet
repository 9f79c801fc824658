// Where the piano's keys, the pads and the threads are, in percent of the piano's width.
import ./gestures { Pad, pad_count }
import ./notes { Note, highest, lowest }

const white_width = 100.0 / 52.0
const black_width = white_width * 0.62

const centers: List<F64> = key_centers()

fn key_centers() -> List<F64> {
  var found = List<F64>(), edge = 0.0
  for note in lowest..=highest {
    if notes.is_black(note) {
      found.push(edge)
    } else {
      found.push(edge + white_width / 2.0)
      edge += white_width
    }
  }

  found
}

pub fn center(note: Note) -> F64 { centers[note - lowest].round_to(2) }

pub fn width(note: Note) -> F64 {
  if notes.is_black(note) { black_width } else { white_width }
}

// Middle C is the 24th of 52 white keys, and C♯ sits on its right edge.
expect (center(21), center(60), center(61), center(108)) == (0.96, 45.19, 46.15, 99.04)

// The row of pads is centered under the piano.
pub fn pad_center(pad: Pad, row_width: F64) -> F64 {
  50.0 + row_width * ((F64(pad) + 0.5) / F64(pad_count) - 0.5)
}

// Threads are drawn in a box this high, with the piano along its top.
pub const thread_length = 300.0

// An S-shaped curve up to the piano. It starts at `height`, which is 0 at the pads and 1 at the
// piano.
pub fn thread_path(from: F64, to: F64, height: F64) -> Text {
  third = (thread_length * (1.0 - height) / 3.0).round()
  "M {from} {3.0 * third} C {from} {2.0 * third} {to} {third} {to} 0"
}

// Where a thread that starts at the pads has got to at this height.
pub fn along_thread(from: F64, to: F64, height: F64) -> F64 {
  (from + (to - from) * height * height * (3.0 - 2.0 * height)).round_to(2)
}

expect along_thread(20.0, 52.0, 0.25) == 25.0 and along_thread(20.0, 52.0, 0.5) == 36.0
