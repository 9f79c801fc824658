// Writes a recording as a Standard MIDI File, with the tune and the bass on channels of their own.
must not panic

import ./dynamics { Force }
import ./gestures { Finger }
import ./notes { Note }
import ./performance { Stroke }
import ./recording { Cue }

// At MIDI's default tempo, this makes a tick one millisecond.
const ticks_per_beat = 500

// A wait is written in 28 bits at most.
const longest_wait_ms = 0x0FFFFFFF

type Channel = Int where 0 <= it < 16

const tune = 0
const bass = 1

// `wait_ms` is the time since the last event that was written. `sounding` has channels and notes.
type Track {
  bytes: List<u8> = [],
  wait_ms: Size = 0,
  held: Map<Finger, Note> = Map(),
  sounding: List<(Channel, Note)> = [],
}

pub fn file(cues: [Cue]) -> List<u8> {
  events = track_of(cues)

  // The header's six bytes say that this is format 0, with one track.
  var bytes = concat(["MThd", [0, 0, 0, 6, 0, 0, 0, 1]])
  bytes.put_be16(ticks_per_beat)
  bytes.extend("MTrk")
  bytes.put_be32(u32(events.size))
  bytes + events
}

fn track_of(cues: [Cue]) -> List<u8> {
  var track = Track {}
  for cue in cues {
    track.wait_ms = min(track.wait_ms + cue.wait_ms, longest_wait_ms)
    match cue.act {
      :press(finger, stroke, _) => track.press(finger, stroke)
      :lift(finger) => track.lift(finger)
      :lift_left_hand => track.silence(bass)
    }
  }

  track.silence(tune)
  track.silence(bass)
  track.write([0xFF, 0x2F, 0])  // This ends a track.
  track.bytes
}

fn Track.press(edit self, finger: Finger, stroke: Stroke) {
  if stroke.starts_chord { @silence(bass) }
  @held[finger] = stroke.pick.note
  @note_on(tune, stroke.pick.note, dynamics.force(stroke.pick))
  for note in stroke.left_notes { @note_on(bass, note, dynamics.left_force) }
}

fn Track.lift(edit self, finger: Finger) {
  note = @held.swap_remove(finger) else return
  if not @held.any((_, other) => other == note) { @note_off(tune, note) }
}

fn Track.silence(edit self, channel: Channel) {
  for (_, note) in @sounding.filter(it => it.0 == channel) { @note_off(channel, note) }
}

// Programs disagree about a note that's started twice, so one that's sounding is ended first.
fn Track.note_on(edit self, channel: Channel, note: Note, force: Force) {
  @note_off(channel, note)
  @sounding.push((channel, note))
  @write([u8(0x90 + channel), u8(note), u8(force)])
}

fn Track.note_off(edit self, channel: Channel, note: Note) {
  at = @sounding.find((channel, note)) else return
  _ = @sounding.remove(at)
  @write([u8(0x80 + channel), u8(note), 0])
}

// The wait goes before the event, seven bits to a byte. All but its last byte have their top bit
// set.
fn Track.write(edit self, event: [u8]) {
  for shift in [21, 14, 7] {
    if (@wait_ms >> shift) > 0 { @bytes.push(u8.wrap(@wait_ms >> shift) | 0x80) }
  }

  @bytes.push(u8.wrap(@wait_ms) & 0x7F)
  @bytes.extend(event)
  @wait_ms = 0
}
