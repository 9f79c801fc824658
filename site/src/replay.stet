// Plays a recording on the stage. The player's own performance is left as it was.
import ./performance { Performance }
import ./recording { Cue }
import ./stage
import ./trail { Trail }

// The notes that have been played so far, and the performance as they left it.
pub var line = Trail()
pub var progress: Performance? = none

pub live is_playing = @progress is not none

pub fn start(cues: [Cue]) {
  stop()
  run(cues)
}

pub fn stop() {
  run.stop()
  if @is_playing { clear() }
}

action run(cues: List<Cue>) {
  restart if running

  // Each cue is timed from the start, so that late timers don't add up.
  var due = Clock.monotonic()
  for cue in cues {
    due += Duration.from_ms(cue.wait_ms)
    now = Clock.monotonic()
    if due > now { await sleep(due - now) }
    perform(cue)
  }

  clear()
}

fn perform(cue: Cue) {
  match cue.act {
    :press(finger, stroke, after) => {
      stage.strike(:replay(finger), stroke)
      @progress = after
    }
    :lift(finger) => stage.lift(:replay(finger))
    :lift_left_hand => stage.lift_left_hand()
  }

  @line.add(cue)
}

fn clear() {
  for holder in stage.held.keys() { stage.lift(holder) }

  stage.lift_left_hand()
  @line = Trail()
  @progress = none
}
