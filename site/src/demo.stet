// A few bars that show what to do. They're only presses, and their notes are picked like anyone's.
import ./gestures { Finger }
import ./performance { Performance }
import ./recording { Cue, Recording }

const tick_ms = 165
const finger = Finger.pointer(0)

// A digit presses that pad for one tick, and each dash holds it for another. A bar has eight
// presses, so it lasts for one chord.
const bars = [
  "1234567--8--",
  "7654323--5--",
  "1-35-62-46-8",
  "8-87-76-53-2",
  "1234234--8--",
  "5678567--8--",
  "8765765--2--",
  "8-65-37-65-4",
  "1-----------",
]

// It uses the player's chords and bass.
pub fn cues(take performance: Performance) -> List<Cue> {
  performance.start_over()
  performance.set_pace(:every_eight)
  script = bars.join("")
  var recorded = Recording()
  for tick, mark in script.bytes {
    if mark == '-' { continue }
    if tick > 0 { recorded.add(tick * tick_ms, :lift(finger)) }
    stroke = performance.press(Int(mark - '1'))
    recorded.add(tick * tick_ms, :press(finger, stroke, copy performance))
  }

  recorded.add(script.size * tick_ms, :lift(finger))
  recorded.cues
}

expect bars[..8].all(bar => bar.replace("-", "").size == 8)
