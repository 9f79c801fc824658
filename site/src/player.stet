// The player's presses, and the performance and recording that come of them.
import ./demo
import ./gestures { Finger, Pad }
import ./performance { Performance }
import ./recording { Cue, Recording }
import ./replay
import ./speaker { Speaker }
import ./stage
import ./undo

const shortest_pause = 500ms

pub var progress = Performance()
pub var recorded = Recording()
var opened = Clock.monotonic()

// The next press follows the last note that the player played, whatever has happened since.
tested claim @progress.last == @recorded.trail.beads.first()?.stroke.pick

fn now_ms() -> Int { (Clock.monotonic() - @opened).ms() }

pub fn press(finger: Finger, pad: Pad) {
  claim Speaker.strike(:right) called

  replay.stop()
  undo.forget()
  lift(finger)
  listen_for_pause.stop()
  sound(finger, pad)
}

// This starts and stops no actions, so a claim can count its calls.
fn sound(finger: Finger, pad: Pad) {
  claim stage.strike.calls.size == 1 and Performance.press.calls.size == 1
  claim before stage.strike(_, stroke) { last Performance.press(_, pad) returned stroke }

  stroke = @progress.press(pad)
  stage.strike(:player(finger), stroke)
  @recorded.add(now_ms(), :press(finger, stroke, @progress))
}

pub fn lift(finger: Finger) {
  if not stage.held.has(:player(finger)) { return }
  stage.lift(:player(finger))
  @recorded.add(now_ms(), :lift(finger))
  if stage.held.is_empty() { listen_for_pause() }
}

action listen_for_pause() {
  restart if running

  await sleep(shortest_pause)
  @progress.pause()
}

pub fn lift_all() {
  for holder in stage.held.keys() {
    if holder is :player(finger) { lift(finger) }
  }
}

// The player's bass rings on, as it does whenever their keys are up.
pub fn stop_playing() {
  replay.stop()
  lift_all()
}

// Ends the bass too, and records that, so the line is complete before it's replayed or cleared.
pub fn fall_silent() {
  stop_playing()
  lift_left_hand()
}

pub fn lift_left_hand() {
  stage.lift_left_hand()
  @recorded.lift_left_hand(now_ms())
}

// Any choice takes the page back from a replay, so that it shows.
pub fn make_choice(choice: fn(edit Performance)) {
  replay.stop()
  choice(edit @progress)
}

// Goes on with another line in place of this one.
pub fn switch_to(take progress: Performance, take recorded: Recording) {
  @progress = progress
  @recorded = recorded
}

// Time away is a pause in the performance, and a break in the recording.
pub fn come_back() {
  @progress.pause()
  @recorded = Recording.resumed(@recorded.cues, @recorded.left_lifted_ms())
}

// The line as it would be if the player let go now.
pub fn whole_line() -> List<Cue> { @recorded.ended(now_ms()) }

pub fn play_back() {
  fall_silent()
  replay.start(whole_line())
}

pub fn play_demo() { replay.start(demo.cues(@progress)) }
