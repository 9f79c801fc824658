// Lays out the latest notes above the piano, with the newest at the bottom.
import ./performance { Stroke }
import ./recording { Cue }

const most_beads = 60

// `height` is in pixels above the newest bead, and `gap` is how far above it the one before is.
pub data Bead { key id: Int, stroke: Stroke, height: Int, gap: Int = 0 }

// Longer waits leave wider gaps, so that the rhythm shows, but a rest doesn't clear the picture.
fn gap_for(wait_ms: Int) -> Int { 6 + min(wait_ms, 600) / 30 }

// The newest bead comes first.
pub fn beads(cues: [Cue]) -> List<Bead> {
  var found = List<Bead>(), wait_ms = 0, height = 0
  for id, cue in reverse cues {
    if cue.act is :press(stroke, _) {
      if not found.is_empty() {
        found[found.size - 1].gap = gap_for(wait_ms)
        height += gap_for(wait_ms)
      }

      if found.size == most_beads { break }
      found.push(Bead { id, stroke, height })
      wait_ms = 0
    }

    wait_ms += cue.wait_ms
  }

  found
}
