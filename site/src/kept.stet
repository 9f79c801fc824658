// A line as the browser keeps it, in parts that are each one line of JSON. The earlier parts are
// one text that seldom changes, and the latest is another, so a press writes little however long
// the line is. Notes are written down and not picked again, so a change of taste can't alter a kept
// line.
must not panic

import fnv
import json { Json }
import ./gestures { Finger, Gesture, Pad }
import ./notes { Note }
import ./performance { Performance, Place, Stroke }
import ./picker { Pick }
import ./recording { Act, Cue, Recording, Wait }

const most_cues_in_latest = 200

// A press leaves out its place if that's just one note on from the press before.
type Entry =
  | press(
    wait_ms: Wait,
    finger: Finger,
    pad: Pad,
    note: Note,
    runners_up: List<Note>,
    left_notes: List<Note>,
    place: Place?,
  )
  | lift(wait_ms: Wait, finger: Finger)
  | lift_left_hand(wait_ms: Wait)

Entry is Json {
  press as "p"
  lift as "l"
  lift_left_hand as "b"
}

// `place` and `left_lifted_ms` are how things stood after the last entry. The latest part only
// counts if it has the stamp of the one before it, so two tabs' parts are never joined.
data Part { entries: List<Entry>, place: Place, left_lifted_ms: Wait?, stamp: u32 }
Part is Json { is_saved = true }

// The earlier parts, which hold a line's first `cue_count` cues. The stamp is a hash of them all.
pub type Earlier { pub readonly text: Text = "", stamp: u32 = 0, cue_count: Size = 0 }

pub fn Earlier.new() -> Earlier { Earlier {} }

// The stamp at the end is enough to tell, and comparing all of a long line would slow each press.
pub fn Earlier.is_same_as(self, stored: Str) -> Bool { stored.ends_with(":{@stamp}}\n") }

// Whether a latest part is enough to bring these up to date.
pub fn Earlier.is_close_behind(self, recorded: Recording) -> Bool {
  not @text.is_empty() and 0 <= recorded.cues.size - @cue_count <= most_cues_in_latest
}

// The part that has the rest of the line.
pub fn Earlier.latest(self, progress: Performance, recorded: Recording) -> Text {
  require @cue_count <= recorded.cues.size

  json.encode(Part {
    entries: entries_of(recorded.cues[@cue_count..]),
    place: progress.place(),
    left_lifted_ms: recorded.left_lifted_ms(),
    stamp: @stamp,
  })
}

// Takes in the rest of the line.
pub fn Earlier.catch_up(edit self, progress: Performance, recorded: Recording) {
  has_started_over = recorded.cues.size < @cue_count
  if has_started_over { self = Earlier() }
  @stamp = fnv.hash_32(@latest(progress, recorded))
  @text += "{@latest(progress, recorded)}\n"
  @cue_count = recorded.cues.size
}

fn entries_of(cues: [Cue]) -> List<Entry> {
  var entries = List<Entry>(), expected: Place? = none
  for cue in cues {
    match cue.act {
      :press(finger, Stroke { pick, left_notes, .. }, after) => {
        place = if expected == after.place() { none } else { some(after.place()) }
        entries.push(
          :press(cue.wait_ms, finger, pick.pad, pick.note, pick.runners_up, left_notes, place)
        )
        expected = after.place().one_note_on()
      }
      :lift(finger) => entries.push(:lift(cue.wait_ms, finger))
      :lift_left_hand => entries.push(:lift_left_hand(cue.wait_ms))
    }
  }

  entries
}

pub data Opened { earlier: Earlier, progress: Performance, recorded: Recording }

pub fn read(earlier_text: Str, latest_text: Str?) -> Opened? {
  var parts = List<Part>()
  for line in earlier_text.lines() { parts.push(try json.try_decode<Part>(line)) }

  earlier = Earlier {
    text: earlier_text,
    stamp: try parts.last()?.stamp,
    cue_count: try Size.of(parts.sum(part => part.entries.size)),
  }

  if latest_text is some(text) {
    latest = try json.try_decode<Part>(text)
    if latest.stamp == earlier.stamp { parts.push(latest) }
  }

  (cues, last) = try cues_of(parts.flat_map(part => part.entries))
  final = try parts.last()
  var progress = Performance.at(final.place, last)
  progress.pause()
  Opened { earlier, progress, recorded: Recording.resumed(cues, final.left_lifted_ms) }
}

// It also gives the last note.
fn cues_of(entries: [Entry]) -> (List<Cue>, Pick?)? {
  var cues = List<Cue>(), last: Pick? = none, expected: Place? = none
  for entry in entries {
    match entry {
      :press(wait_ms, finger, pad, note, runners_up, left_notes, given) => {
        place = given else try expected
        gesture = last.map(before => before.gesture.followed_by(before.pad, pad)) else Gesture {}
        pick = Pick { pad, chord: place.chord(), note, from: last?.note, gesture, runners_up }
        stroke = Stroke { pick, left_notes, starts_chord: place.count == 1 }
        cues.push(Cue { wait_ms, act: :press(finger, stroke, Performance.at(place, pick)) })
        last = pick
        expected = place.one_note_on()
      }
      :lift(wait_ms, finger) => cues.push(Cue { wait_ms, act: :lift(finger) })
      :lift_left_hand(wait_ms) => cues.push(Cue { wait_ms, act: :lift_left_hand })
    }
  }

  (cues, last)
}
