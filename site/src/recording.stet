// Everything that's been played, with its timing.
import ./gestures { Finger }
import ./performance { Performance, Stroke }
import ./trail { Trail }

// A longer wait than this is a break, which always counts for the same time.
const longest_wait_ms = 30_000
const break_ms = 4000

// A press comes with the performance as it left it, so that a replay can show that too.
pub type Act =
  | press(finger: Finger, stroke: Stroke, after: Performance)
  | lift(Finger)
  | lift_left_hand

pub type Wait = Int where 0 <= it <= longest_wait_ms

// `wait_ms` is the time since the cue before.
pub data Cue { wait_ms: Wait, act: Act }

// `last_ms` is when the last act came, if that was in this visit. The `endings` get their cues
// along with the next act, as parts of its wait, so they never make a recording any longer. Until
// then they're in order, and each is timed from the last act. `held` has the fingers that the cues
// leave down.
pub type Recording {
  pub readonly cues: List<Cue> = [],
  pub readonly trail: Trail = Trail(),
  last_ms: Int? = none,
  endings: List<Cue> = [],
  held: Set<Finger> = Set(),
}

pub fn Recording.new() -> Recording { Recording {} }

// Takes up an earlier visit's recording. Whatever was still held ends halfway through the break.
pub fn Recording.resumed(take cues: List<Cue>, left_lifted_ms: Wait?) -> Recording {
  claim result.last_ms is none

  var recorded = Recording()
  if cues.is_empty() { return recorded }
  for cue in take cues { recorded.push(cue) }

  for finger in recorded.held {
    recorded.endings.push(Cue { wait_ms: break_ms / 2, act: :lift(finger) })
  }

  recorded.endings.push(Cue { wait_ms: left_lifted_ms else (break_ms / 2), act: :lift_left_hand })
  recorded.endings.sort_by(ending => ending.wait_ms)
  recorded
}

spec fn length_ms(cues: [Cue]) -> Int { cues.sum(cue => cue.wait_ms) }

pub fn Recording.add(edit self, now_ms: Int, act: Act) {
  // A wait of up to 30 seconds is kept whole. A longer one, or one across a reload, counts as four.
  claim if not (old @cues).is_empty() {
    length_ms(@cues) - length_ms(old @cues) == match old @last_ms {
      some(last_ms) if now_ms - last_ms <= 30_000 => max(now_ms - last_ms, 0)
      else => 4000
    }
  }

  claim @last_ms == now_ms

  wait_ms = @wait_until(now_ms)
  spent_ms = @push_endings(wait_ms)
  @push(Cue { wait_ms: wait_ms - spent_ms, act })
  @last_ms = now_ms
}

// Gives the endings their cues within a wait, and says how much of it they've taken.
fn Recording.push_endings(edit self, wait_ms: Wait) -> Wait {
  claim result <= wait_ms and length_ms(@cues) == length_ms(old @cues) + result

  var spent_ms: Wait = 0
  for ending in replace(edit @endings, []) {
    at_ms = ending.wait_ms.clamp(spent_ms, wait_ms)
    @push(Cue { wait_ms: at_ms - spent_ms, act: ending.act })
    spent_ms = at_ms
  }

  spent_ms
}

// The cues to save or play back. A key that's down is let go now, or if it was held in an earlier
// visit, in the break.
pub fn Recording.ended(self, now_ms: Int) -> List<Cue> {
  if @held.is_empty() { return @cues }
  var ended = copy self
  if @last_ms is none {
    _ = ended.push_endings(break_ms)
  } else {
    for finger in @held { ended.add(now_ms, :lift(finger)) }
  }

  ended.cues
}

pub fn Recording.lift_left_hand(edit self, now_ms: Int) {
  if @cues.is_empty() or @left_lifted_ms() is not none { return }
  @endings.push(Cue { wait_ms: @wait_until(now_ms), act: :lift_left_hand })
}

// How long after the last act the left hand was lifted, if it has been.
pub fn Recording.left_lifted_ms(self) -> Wait? {
  @endings.first_where(ending => ending.act is :lift_left_hand)?.wait_ms
}

fn Recording.wait_until(self, now_ms: Int) -> Wait {
  if @cues.is_empty() { return 0 }
  last_ms = @last_ms else return break_ms
  Wait.of(max(now_ms.saturating_sub(last_ms), 0)) else break_ms
}

fn Recording.push(edit self, cue: Cue) {
  match cue.act {
    :press(finger, _, _) => _ = @held.add(finger)
    :lift(finger) => _ = @held.swap_remove(finger)
    :lift_left_hand => {}
  }

  @trail.add(cue)
  @cues.push(cue)
}

test "a recording starts at its first cue, and keeps every wait but a long one" {
  var recorded = Recording()
  for now_ms in [9000, 9137, 9137, 60000, 60250] { recorded.add(now_ms, :lift(:pointer(1))) }

  expect recorded.cues.map(cue => cue.wait_ms) == [0, 137, 0, 4000, 250]
}

test "lifting the left hand splits a wait, and adds nothing to either end of a recording" {
  var recorded = Recording()
  recorded.lift_left_hand(0)
  for now_ms in [1000, 2000, 60000] {
    recorded.add(now_ms, :lift(:pointer(1)))
    recorded.lift_left_hand(now_ms + 300)
    recorded.lift_left_hand(now_ms + 400)
  }

  expect recorded.cues.map(cue => cue.wait_ms) == [0, 300, 700, 300, 3700]
}

test "a resumed recording goes on after a break, in which whatever was held ends" {
  var performance = Performance(), left = Recording()
  for finger in [1, 2] {
    stroke = performance.press(finger)
    left.add(finger * 100, :press(:pointer(finger), stroke, copy performance))
  }

  left.add(250, :lift(:pointer(2)))
  left.lift_left_hand(550)
  var resumed = Recording.resumed(left.cues, left.left_lifted_ms())
  expect resumed.cues == left.cues and resumed.trail == left.trail
  resumed.add(7, :lift(:pointer(3)))
  expect resumed.cues[3..] == [
    Cue { wait_ms: 300, act: :lift_left_hand },
    Cue { wait_ms: 1700, act: :lift(:pointer(1)) },
    Cue { wait_ms: 2000, act: :lift(:pointer(3)) },
  ]
}
