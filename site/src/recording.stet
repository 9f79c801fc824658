// Everything that's been played, with its timing.
import ./gestures { Finger }
import ./performance { Performance, Stroke }
import ./trail { Trail }

// Every note has died away by then, so a longer wait is cut down to this.
const longest_wait_ms = 4000

// A press comes with the performance as it left it, so that a replay can show that too.
pub type Act = press(stroke: Stroke, after: Performance) | lift

// `wait_ms` is the time since the cue before.
pub data Cue { wait_ms: Int, finger: Finger, act: Act } where 0 <= wait_ms <= longest_wait_ms

pub type Recording {
  pub readonly cues: List<Cue> = [],
  pub readonly line: Trail = Trail(),
  last_ms: Int = 0,
}

pub fn Recording.new() -> Recording { Recording {} }

pub fn Recording.add(edit self, now_ms: Int, finger: Finger, act: Act) {
  wait_ms = if @cues.is_empty() {
    0
  } else {
    now_ms.saturating_sub(@last_ms).clamp(0, longest_wait_ms)
  }

  cue = Cue { wait_ms, finger, act }
  @line.add(cue)
  @cues.push(cue)
  @last_ms = now_ms
}

test "a recording starts at its first cue, and keeps every wait but a long one" {
  var recorded = Recording()
  for now_ms in [9000, 9137, 9137, 60000, 60250] { recorded.add(now_ms, :pointer(1), :lift) }

  expect recorded.cues.map(cue => cue.wait_ms) == [0, 137, 0, 4000, 250]
}
