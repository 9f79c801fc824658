// Plays a recording on the stage. The player's own performance is left as it was.
import browser
import ./performance { Performance }
import ./recording { Cue }
import ./stage
import ./trail { Trail }

// A cue that's later than this has been held up, and the rest are timed from it.
const most_made_up = 30ms

// The latest notes that have been played, and the performance as they left it.
pub var trail = Trail()
pub var progress: Performance? = none

pub live is_playing = @progress is not none

var frozen_at = Clock.monotonic()
var frozen_for = 0s

task count_freezes {
  document.on("freeze", _ => @frozen_at = Clock.monotonic())
  document.on("resume", _ => @frozen_for += Clock.monotonic() - @frozen_at)
  await until false
}

// A replay's clock stands still while the tab is frozen.
fn now() -> MonotonicTime { Clock.monotonic() - @frozen_for }

pub fn start(cues: [Cue]) {
  stop()
  run(cues)
}

pub fn stop() {
  run.stop()
  if @is_playing { clear() }
}

action run(cues: List<Cue>) {
  restart if running

  // Each cue is timed from when the last was due, so that slightly late timers don't add up.
  var due = now()
  for cue in cues {
    due += Duration.from_ms(cue.wait_ms)
    while due > now() { await sleep(due - now()) }

    if now() - due > most_made_up { due = now() }
    perform(cue)
  }

  clear()
}

fn perform(cue: Cue) {
  match cue.act {
    :press(finger, stroke, after) => {
      stage.strike(:replay(finger), stroke)
      @progress = after
    }
    :lift(finger) => stage.lift(:replay(finger))
    :lift_left_hand => stage.lift_left_hand()
  }

  @trail.add(cue)
}

fn clear() {
  stage.lift_all()
  @trail = Trail()
  @progress = none
}
