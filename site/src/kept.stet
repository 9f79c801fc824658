// A line as the browser keeps it, in parts that are each one line of JSON. The earlier parts are
// one text that seldom changes, and the latest is another, so a press writes little however long
// the line is. Notes are written down and not picked again, so a change of taste can't alter a kept
// line.
must not panic

import fnv
import json { Json }
import ./gestures { Finger, Gesture, Jump, Pad }
import ./left_hand { Style }
import ./notes { Note }
import ./performance { Pace, Performance, Place, Stroke }
import ./picker { Pick }
import ./progressions { Preset, Progression }
import ./recording { Act, Cue, Recording, Wait }
import ./songs { Song }

const most_cues_in_latest = 200

// A place that has no progression is in a version of the player's song. That's the version that the
// part's entries last gave, or else the player's song as the part left it.
data KeptPlace {
  progression: Preset?,
  pace: Pace,
  style: Style,
  position: Int,
  count: Size,
  jump: Jump?,
}

KeptPlace is Json

// A press leaves out its place if that's just one note on from the press before. One that jumped
// comes just after an `instead_of`, which has the note that its pad would have played.
type Entry =
  | press(
    wait_ms: Wait,
    finger: Finger,
    pad: Pad,
    note: Note,
    runners_up: List<Note>,
    left_notes: List<Note>,
    place: KeptPlace?,
  )
  | lift(wait_ms: Wait, finger: Finger)
  | lift_left_hand(wait_ms: Wait)
  | version(text: Text)
  | instead_of(note: Note)

Entry is Json {
  press as "p"
  lift as "l"
  lift_left_hand as "b"
  version as "v"
  instead_of as "i"
}

// `place` and `left_lifted_ms` are how things stood after the last entry. `song` is the text of the
// player's song, if that has changed since the part before. The latest part only counts if it has
// the stamp of the one before it, so two tabs' parts are never joined.
data Part { entries: List<Entry>, place: KeptPlace, left_lifted_ms: Wait?, song: Text?, stamp: u32 }
Part is Json { is_saved = true }

// The earlier parts, which hold a line's first `cue_count` cues. The stamp is a hash of them all.
pub type Earlier {
  pub readonly text: Text = "",
  stamp: u32 = 0,
  cue_count: Size = 0,
  song: Frozen<Song>? = none,
}

pub fn Earlier.new() -> Earlier { Earlier {} }

// The stamp at the end is enough to tell, and comparing all of a long line would slow each press.
pub fn Earlier.is_same_as(self, stored: Str) -> Bool { stored.ends_with(":{@stamp}}\n") }

// Whether a latest part is enough to bring these up to date.
pub fn Earlier.is_close_behind(self, recorded: Recording) -> Bool {
  not @text.is_empty() and 0 <= recorded.cues.size - @cue_count <= most_cues_in_latest
}

// The part that has the rest of the line.
pub fn Earlier.latest(
  self,
  progress: Performance,
  recorded: Recording,
  song: Frozen<Song>?,
) -> Text {
  require @cue_count <= recorded.cues.size

  var writer = Writer { version: song }
  for cue in recorded.cues[@cue_count..] { writer.add(cue) }

  place = writer.kept_place(progress.place())
  json.encode(Part {
    entries: writer.entries,
    place,
    left_lifted_ms: recorded.left_lifted_ms(),
    song: if song == @song { none } else { song?.text },
    stamp: @stamp,
  })
}

// Takes in the rest of the line.
pub fn Earlier.catch_up(
  edit self,
  progress: Performance,
  recorded: Recording,
  song: Frozen<Song>?,
) {
  has_started_over = recorded.cues.size < @cue_count
  if has_started_over { self = Earlier() }
  @stamp = fnv.hash_32(@latest(progress, recorded, song))
  @text += "{@latest(progress, recorded, song)}\n"
  @cue_count = recorded.cues.size
  @song = song
}

// One part's entries so far, and what a reader would take the next place and its song to be.
type Writer { entries: List<Entry> = [], expected: Place? = none, version: Frozen<Song>? }

fn Writer.add(edit self, cue: Cue) {
  match cue.act {
    :press(finger, Stroke { pick, left_notes, .. }, after) => {
      place = if @expected == after.place() { none } else { some(@kept_place(after.place())) }
      if pick.instead_of is some(usual) { @entries.push(:instead_of(usual)) }
      @entries.push(
        :press(cue.wait_ms, finger, pick.pad, pick.note, pick.runners_up, left_notes, place)
      )
      @expected = after.place().one_note_on()
    }
    :lift(finger) => @entries.push(:lift(cue.wait_ms, finger))
    :lift_left_hand => @entries.push(:lift_left_hand(cue.wait_ms))
  }
}

// If the place is in another version of the song than the last, this adds an entry to say so.
fn Writer.kept_place(edit self, place: Place) -> KeptPlace {
  if place.progression is :song(version) and @version != version {
    @entries.push(:version(version.text))
    @version = version
  }

  progression = if place.progression is :preset(preset) { some(preset) } else { none }
  KeptPlace {
    progression,
    pace: place.pace,
    style: place.style,
    position: place.position,
    count: place.count,
    jump: place.jump,
  }
}

pub data Opened {
  earlier: Earlier,
  progress: Performance,
  recorded: Recording,
  song: Frozen<Song>?,
}

pub fn read(earlier_text: Str, latest_text: Str?) -> Opened? {
  var reader = Reader {}, last_part: Part? = none
  for line in earlier_text.lines() {
    part = try json.try_decode<Part>(line)
    if not reader.add(part) { return none }
    last_part = part
  }

  var final = try last_part
  earlier = Earlier {
    text: earlier_text,
    stamp: final.stamp,
    cue_count: reader.cues.size,
    song: reader.song,
  }

  if latest_text is some(text) {
    latest = try json.try_decode<Part>(text)
    if latest.stamp == earlier.stamp {
      if not reader.add(latest) { return none }
      final = latest
    }
  }

  var progress = Performance.at(try reader.place_of(final.place), reader.last)
  progress.pause()
  recorded = Recording.resumed(reader.cues, final.left_lifted_ms)
  Opened { earlier, progress, recorded, song: reader.song }
}

// The line so far, with its last note.
type Reader {
  cues: List<Cue> = [],
  last: Pick? = none,
  expected: Place? = none,
  song: Frozen<Song>? = none,
  version: Frozen<Song>? = none,
}

// Gives whether the part made sense.
fn Reader.add(edit self, part: Part) -> Bool {
  if part.song is some(text) { @song = song_in(text) else return false }
  @version = @song
  var instead_of: Note? = none
  for entry in part.entries {
    match entry {
      :press(wait_ms, finger, pad, note, runners_up, left_notes, given) => {
        found = if given is some(kept) { @place_of(kept) } else { @expected }
        place = found else return false
        gesture = @last.map(before => before.gesture.followed_by(before.pad, pad)) else Gesture {}
        pick = Pick {
          pad,
          chord: place.chord(),
          note,
          from: @last?.note,
          gesture,
          runners_up,
          instead_of: instead_of.take(),
        }

        stroke = Stroke { pick, left_notes, starts_chord: place.count == 1 }
        @cues.push(Cue { wait_ms, act: :press(finger, stroke, Performance.at(place, pick)) })
        @last = pick
        @expected = place.one_note_on()
      }
      :lift(wait_ms, finger) => @cues.push(Cue { wait_ms, act: :lift(finger) })
      :lift_left_hand(wait_ms) => @cues.push(Cue { wait_ms, act: :lift_left_hand })
      :version(text) => @version = song_in(text) else return false
      :instead_of(usual) => instead_of = usual
    }
  }

  true
}

fn Reader.place_of(self, kept: KeptPlace) -> Place? {
  KeptPlace { pace, style, position, count, jump, .. } = kept
  progression: Progression = if kept.progression is some(preset) {
    :preset(preset)
  } else {
    :song(try @version)
  }

  if not (0 <= position < progression.chords().size) { return none }
  Place { progression, pace, style, position, count, jump }
}

fn song_in(text: Str) -> Frozen<Song>? {
  song = songs.read(text) catch _ { return none }
  Frozen.of(song)
}
