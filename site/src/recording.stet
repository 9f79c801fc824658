// Everything that's been played, with its timing.
import ./gestures { Finger }
import ./performance { Performance, Stroke }
import ./trail { Trail }

// A longer wait than this is a break, which always counts for the same time.
const longest_wait_ms = 30_000
const break_ms = 4000

// A press comes with the performance as it left it, so that a replay can show that too.
pub type Act =
  | press(finger: Finger, stroke: Stroke, after: Performance)
  | lift(Finger)
  | lift_left_hand

// `wait_ms` is the time since the cue before.
pub data Cue { wait_ms: Int, act: Act } where 0 <= wait_ms <= longest_wait_ms

pub type Recording {
  pub readonly cues: List<Cue> = [],
  pub readonly line: Trail = Trail(),
  last_ms: Int = 0,
  left_lifted_ms: Int? = none,
}

pub fn Recording.new() -> Recording { Recording {} }

spec fn length_ms(cues: [Cue]) -> Int { cues.sum(cue => cue.wait_ms) }

pub fn Recording.add(edit self, now_ms: Int, act: Act) {
  // A wait of up to 30 seconds is kept whole, and a longer one counts as four.
  spec waited_ms = now_ms - old @last_ms
  claim if not (old @cues).is_empty() and waited_ms >= 0 {
    length_ms(@cues) - length_ms(old @cues) == if waited_ms <= 30_000 { waited_ms } else { 4000 }
  }

  claim @last_ms == now_ms

  var wait_ms = @wait_until(now_ms)
  if @left_lifted_ms.take() is some(lifted_ms) {
    part_ms = min(@wait_until(lifted_ms), wait_ms)
    @push(Cue { wait_ms: part_ms, act: :lift_left_hand })
    wait_ms -= part_ms
  }

  @push(Cue { wait_ms, act })
  @last_ms = now_ms
}

// This gets its cue along with the next act, as a part of that one's wait. So it never makes a
// recording any longer.
pub fn Recording.lift_left_hand(edit self, now_ms: Int) {
  if not @cues.is_empty() and @left_lifted_ms is none { @left_lifted_ms = now_ms }
}

fn Recording.wait_until(self, now_ms: Int) -> Int {
  if @cues.is_empty() { return 0 }
  wait_ms = max(now_ms.saturating_sub(@last_ms), 0)
  if wait_ms > longest_wait_ms { break_ms } else { wait_ms }
}

fn Recording.push(edit self, cue: Cue) {
  @line.add(cue)
  @cues.push(cue)
}

test "a recording starts at its first cue, and keeps every wait but a long one" {
  var recorded = Recording()
  for now_ms in [9000, 9137, 9137, 60000, 60250] { recorded.add(now_ms, :lift(:pointer(1))) }

  expect recorded.cues.map(cue => cue.wait_ms) == [0, 137, 0, 4000, 250]
}

test "lifting the left hand splits a wait, and adds nothing to either end of a recording" {
  var recorded = Recording()
  recorded.lift_left_hand(0)
  for now_ms in [1000, 2000, 60000] {
    recorded.add(now_ms, :lift(:pointer(1)))
    recorded.lift_left_hand(now_ms + 300)
    recorded.lift_left_hand(now_ms + 400)
  }

  expect recorded.cues.map(cue => cue.wait_ms) == [0, 300, 700, 300, 3700]
}
