// Lays out the latest notes on a strip that scrolls up from the piano.
import ./performance { Stroke }
import ./recording { Cue }

const most_beads = 60

// Longer waits leave wider gaps, so that the rhythm shows, but a rest doesn't clear the picture.
const widest_wait_ms = 600

// `depth` is in pixels down the strip, and `gap` is how far above it the bead before is.
pub data Bead { key depth: Size, gap: Size, stroke: Stroke }

// The newest bead comes first. `wait_ms` is the time since it was played, up to the widest.
pub type Trail { pub readonly beads: List<Bead> = [], wait_ms: Size = 0 }

pub fn Trail.new() -> Trail { Trail {} }

pub fn Trail.depth(self) -> Size { @beads.first()?.depth else 0 }

pub fn Trail.add(edit self, cue: Cue) {
  @wait_ms = min(@wait_ms + cue.wait_ms, widest_wait_ms)
  :press(_, stroke, _) = cue.act else return
  gap = 6 + @wait_ms / 30
  @beads.insert(0, Bead { depth: @depth().plus_capped(gap), gap, stroke })
  @beads.truncate(most_beads)
  @wait_ms = 0
}
