// What the player's hands are doing, and the performance that they're giving.
import ./gestures { Pad }
import ./performance { Pace, Performance }
import ./picker { Pick }
import ./progressions { Progression }
import ./speaker { Speaker }
import ./touch

const shortest_pause = 500ms

// Whatever is holding a pad down. Several can hold the same one.
pub type Finger = keyboard(code: Text) | pointer(id: Int)

pub var progress = Performance()
var held = Map<Finger, Pick>()

pub live down = @held.values()

pub fn pad_under(finger: Finger) -> Pad? { @held.get(finger)?.pad }

pub fn press(finger: Finger, pad: Pad) {
  lift(finger)
  listen_for_pause.stop()
  pick = @progress.press(pad)
  Speaker.strike(:right, pick.note, touch.force(pick))
  @held[finger] = pick
}

pub fn lift(finger: Finger) {
  pick = @held.swap_remove(finger) else return
  if @held.is_empty() { listen_for_pause() }
  if @held.any((_, other) => other.note == pick.note) { return }
  Speaker.damp(:right, pick.note, touch.ring_time(pick))
}

pub fn lift_all() {
  for finger in @held.keys() { lift(finger) }
}

// A key that's let go in another window is never reported.
task lift_on_leaving {
  loop {
    await Window.wait_for(["blur"])
    lift_all()
  }
}

action listen_for_pause() {
  restart if running

  await sleep(shortest_pause)
  @progress.pause()
}

pub fn choose(progression: Progression) { @progress.choose(progression) }

pub fn set_pace(pace: Pace) { @progress.set_pace(pace) }

pub fn skip_to(position: Int) { @progress.skip_to(position) }

pub fn skip_to_next_chord() { @progress.skip_to_next_chord() }
