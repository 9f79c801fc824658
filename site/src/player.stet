// What the player does, and the performance that comes of it.
import browser
import ./demo
import ./gestures { Finger, Jump, Pad }
import ./left_hand { Style }
import ./my_song
import ./performance { Pace, Performance }
import ./progressions { Progression }
import ./recording { Cue, Recording }
import ./replay
import ./songs { Song }
import ./speaker { Speaker }
import ./stage
import ./undo

const shortest_pause = 500ms

pub var progress = Performance()
pub var recorded = Recording()
var opened = Clock.monotonic()

// The next press follows the last note that the player played, whatever has happened since.
tested claim @progress.last == @recorded.line.beads.first()?.stroke.pick

// Goes on with another line in place of this one.
pub fn switch_to(take progress: Performance, take recorded: Recording) {
  @progress = progress
  @recorded = recorded
}

fn now_ms() -> Int { (Clock.monotonic() - @opened).ms() }

pub fn press(finger: Finger, pad: Pad) {
  claim Speaker.strike(:right) called

  replay.stop()
  undo.forget()
  lift(finger)
  listen_for_pause.stop()
  sound(finger, pad)
}

// This starts and stops no actions, so a claim can count its calls.
fn sound(finger: Finger, pad: Pad) {
  claim stage.strike.calls.size == 1 and Performance.press.calls.size == 1
  claim before stage.strike(_, stroke) { last Performance.press(_, pad) returned stroke }

  stroke = @progress.press(pad)
  stage.strike(:player(finger), stroke)
  @recorded.add(now_ms(), :press(finger, stroke, @progress))
}

pub fn lift(finger: Finger) {
  if not stage.held.has(:player(finger)) { return }
  stage.lift(:player(finger))
  @recorded.add(now_ms(), :lift(finger))
  if stage.held.is_empty() { listen_for_pause() }
}

pub fn lift_all() {
  for holder in stage.held.keys() {
    if holder is :player(finger) { lift(finger) }
  }
}

// The player's bass rings on, as it does whenever their keys are up.
pub fn stop_playing() {
  replay.stop()
  lift_all()
}

// Ends the bass too, and records that, so the line is complete before it's replayed or cleared.
pub fn fall_silent() {
  stop_playing()
  lift_left_hand()
}

fn lift_left_hand() {
  stage.lift_left_hand()
  @recorded.lift_left_hand(now_ms())
}

// A key that's let go in another window is never reported.
task lift_on_leaving {
  loop {
    await Window.wait_for(["blur"])
    lift_all()
  }
}

// A browser may keep a page that's left, and wake it for Back. It then comes back as it would from
// a reload.
task follow_visits {
  window.on_pagehide(event => if event.persisted { go_away() })
  window.on_pageshow(event => if event.persisted { come_back() })
  await until false
}

// The keys that this lifts aren't recorded as let go, since they end halfway through the break.
fn go_away() {
  replay.stop()
  stage.lift_all()
  Speaker.hush()
}

fn come_back() {
  @progress.pause()
  @recorded = Recording.resumed(@recorded.cues, @recorded.left_lifted_ms())
}

action listen_for_pause() {
  restart if running

  await sleep(shortest_pause)
  @progress.pause()
}

pub fn choose(progression: Progression) {
  replay.stop()
  @progress.choose(progression)
}

// It fails, and changes nothing, unless the text is a song.
pub fn use_song(text: Str) { choose(:song(replace_song(text))) }

// This starts and stops no actions, so a claim can follow its calls.
fn replace_song(text: Str) -> Frozen<Song> {
  claim if fails { my_song.set never called }
  claim before my_song.set(song) { songs.read(text: text) returned song.value }

  song = Frozen.of(songs.read(text))
  my_song.set(song)
  song
}

pub fn set_pace(pace: Pace) {
  replay.stop()
  @progress.set_pace(pace)
}

pub fn set_style(style: Style) {
  replay.stop()
  @progress.set_style(style)
  lift_left_hand()
}

pub fn toggle_jump(jump: Jump) {
  replay.stop()
  @progress.toggle_jump(jump)
}

// A replay shows the chords that it was played over, which may not be the player's any more.
pub fn skip_to(progression: Progression, position: Int) {
  require 0 <= position < progression.chords().size

  replay.stop()
  @progress.choose(progression, position: position)
}

pub fn skip_to_next_chord() {
  if replay.progress is some(shown) { skip_to(shown.progression, shown.position) }
  @progress.skip_to_next_chord()
}

// The line as it would be if the player let go now.
pub fn whole_line() -> List<Cue> { @recorded.ended(now_ms()) }

pub fn play_back() {
  fall_silent()
  replay.start(whole_line())
}

pub fn play_demo() { replay.start(demo.cues(@progress)) }
