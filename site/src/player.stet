// What the player does, and the performance that comes of it.
import ./gestures { Finger, Pad }
import ./left_hand { Style }
import ./performance { Pace, Performance }
import ./progressions { Progression }
import ./recording { Recording }
import ./stage

const shortest_pause = 500ms

pub var progress = Performance()
pub var recorded = Recording()
var opened = Clock.monotonic()

fn now_ms() -> Int { (Clock.monotonic() - @opened).ms() }

pub fn press(finger: Finger, pad: Pad) {
  lift(finger)
  listen_for_pause.stop()
  stroke = @progress.press(pad)
  stage.strike(finger, stroke)
  @recorded.add(now_ms(), finger, :press(stroke, @progress))
}

pub fn lift(finger: Finger) {
  if not stage.held.has(finger) { return }
  stage.lift(finger)
  @recorded.add(now_ms(), finger, :lift)
  if stage.held.is_empty() { listen_for_pause() }
}

pub fn lift_all() {
  for finger in stage.held.keys() { lift(finger) }
}

// A key that's let go in another window is never reported.
task lift_on_leaving {
  loop {
    await Window.wait_for(["blur"])
    lift_all()
  }
}

action listen_for_pause() {
  restart if running

  await sleep(shortest_pause)
  @progress.pause()
}

pub fn choose(progression: Progression) { @progress.choose(progression) }

pub fn set_pace(pace: Pace) { @progress.set_pace(pace) }

pub fn set_style(style: Style) {
  @progress.set_style(style)
  stage.lift_left_hand()
}

pub fn skip_to(position: Int) { @progress.skip_to(position) }

pub fn skip_to_next_chord() { @progress.skip_to_next_chord() }
