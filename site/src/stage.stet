// What's sounding right now.
import ./dynamics
import ./gestures { Finger }
import ./notes { Note }
import ./performance { Stroke }
import ./picker { Pick }
import ./speaker { Hand, Speaker }

// A replay's fingers are told apart from the player's, though they were once the same ones.
pub type Holder = player(Finger) | replay(Finger)

pub var held = Map<Holder, Pick>()

// The left hand holds its notes until the chord ends.
pub var left_notes: List<Note> = []

pub fn strike(holder: Holder, stroke: Stroke) {
  claim Speaker.strike.calls.map(call => (call.args.hand, call.args.note))
    == [(Hand.right, stroke.pick.note)] + stroke.left_notes.map(note => (Hand.left, note))

  if stroke.starts_chord { lift_left_hand() }
  Speaker.strike(:right, stroke.pick.note, dynamics.force(stroke.pick))
  @held[holder] = stroke.pick
  for note in stroke.left_notes {
    Speaker.strike(:left, note, dynamics.left_force)
    if not @left_notes.has(note) { @left_notes.push(note) }
  }
}

pub fn lift(holder: Holder) {
  pick = @held.swap_remove(holder) else return
  if @held.any((_, other) => other.note == pick.note) { return }
  Speaker.damp(:right, pick.note, dynamics.ring_time(pick))
}

pub fn lift_left_hand() {
  for note in @left_notes { Speaker.damp(:left, note, dynamics.damper_time) }

  @left_notes = []
}

pub fn lift_all() {
  for holder in @held.keys() { lift(holder) }

  lift_left_hand()
}
