// Lays out the latest notes on a strip that scrolls up from the piano.
import ./performance { Stroke }
import ./recording { Cue }

const most_beads = 60

// `depth` is in pixels down the strip, and `gap` is how far above it the bead before is.
pub data Bead { key depth: Int, gap: Int, stroke: Stroke }

// The newest bead comes first. `wait_ms` is the time since it was played.
pub type Trail { pub readonly beads: List<Bead> = [], wait_ms: Int = 0 }

pub fn Trail.new() -> Trail { Trail {} }

pub fn Trail.depth(self) -> Int { @beads.first()?.depth else 0 }

pub fn Trail.add(edit self, cue: Cue) {
  @wait_ms += cue.wait_ms
  :press(stroke, _) = cue.act else return

  // Longer waits leave wider gaps, so that the rhythm shows, but a rest doesn't clear the picture.
  gap = 6 + min(@wait_ms, 600) / 30
  @beads.insert(0, Bead { depth: @depth() + gap, gap, stroke })
  @beads.truncate(most_beads)
  @wait_ms = 0
}
