// A line as the browser keeps it, in parts that are each a text of JSON. Only the latest part ever
// changes, so a press writes little however long the line is. Notes are written down and not picked
// again, so a change of taste can't alter a kept line. chain.stet says where the parts are stored.
must not panic

import fnv
import json { Json }
import ./chain { Chain, key_of, no_stamp, stamp_in }
import ./gestures { Finger, Gesture, Jump, Pad }
import ./left_hand { Style }
import ./notes { Note }
import ./performance { Pace, Performance, Place, Stroke }
import ./picker { Pick }
import ./progressions { Preset, Progression }
import ./recording { Act, Cue, Recording, Wait }
import ./session { Session }
import ./songs { Song }

const most_cues_in_latest = 200

// A place that has no progression is in a version of the player's song. That's the version that the
// part's entries last gave, or else the player's song as the part left it.
data KeptPlace {
  progression: Preset?,
  pace: Pace,
  style: Style,
  position: Int,
  count: Size,
  jump: Jump?,
}

KeptPlace is Json

// A press leaves out its place if that's just one note on from the press before. One that jumped
// comes just after an `instead_of`, which has the note that its pad would have played.
type Entry =
  | press(
    wait_ms: Wait,
    finger: Finger,
    pad: Pad,
    note: Note,
    runners_up: List<Note>,
    left_notes: List<Note>,
    place: KeptPlace?,
  )
  | lift(wait_ms: Wait, finger: Finger)
  | lift_left_hand(wait_ms: Wait)
  | version(text: Text)
  | instead_of(note: Note)

Entry is Json {
  press as "p"
  lift as "l"
  lift_left_hand as "b"
  version as "v"
  instead_of as "i"
}

// `place` and `left_lifted_ms` are how things stood after the last entry. `song` is the text of the
// player's song, if that has changed since the part before. `stamp` names the part before, or is 0
// if there's none. It's a hash of that part, stamp and all, so two tabs' parts are never joined.
data Part { entries: List<Entry>, place: KeptPlace, left_lifted_ms: Wait?, song: Text?, stamp: u32 }
Part is Json { is_saved = true }

// The earlier parts by their keys, which hold a line's first `cue_count` cues. `stamp` names the
// last of them.
pub type Earlier {
  pub readonly texts: Map<Text, Text> = Map(),
  stamp: u32 = no_stamp,
  cue_count: Size = 0,
  song: Frozen<Song>? = none,
}

pub fn Earlier.new() -> Earlier { Earlier {} }

pub fn Earlier.is_followed_by(self, part: Str) -> Bool { stamp_in(part) == @stamp }

pub fn Earlier.fits(self, session: Session) -> Bool { @cue_count <= session.recorded.cues.size }

// The text of a part that has the rest of the line.
pub fn Earlier.encode_rest(self, session: Session) -> Text {
  require @fits(session)

  var writer = Writer { version: session.song }
  for cue in session.recorded.cues[@cue_count..] { writer.add(cue) }

  place = writer.kept_place(session.progress.place())
  json.encode(Part {
    entries: writer.entries,
    place,
    left_lifted_ms: session.recorded.left_lifted_ms(),
    song: if session.song == @song { none } else { session.song?.text },
    stamp: @stamp,
  })
}

// Takes in the rest of the line once that's too much for a latest part.
pub fn Earlier.add_part_if_due(edit self, session: Session) {
  require @fits(session)
  claim @cue_count <= session.recorded.cues.size <= @cue_count + most_cues_in_latest

  if session.recorded.cues.size - @cue_count > most_cues_in_latest { @add_part(session) }
}

fn Earlier.add_part(edit self, session: Session) {
  require @fits(session)

  text = @encode_rest(session)
  @stamp = fnv.hash_32(text)

  // Two parts of a long line could have the same hash.
  while @stamp == no_stamp or @texts.has(key_of(@stamp)) { @stamp +%= 1 }

  @texts[key_of(@stamp)] = text
  @cue_count = session.recorded.cues.size
  @song = session.song
}

// The only part of a line that has nothing in it.
pub fn empty_line() -> Text { Earlier().encode_rest(Session {}) }

// One part's entries so far, and what a reader would take the next place and its song to be.
type Writer { entries: List<Entry> = [], expected: Place? = none, version: Frozen<Song>? }

fn Writer.add(edit self, cue: Cue) {
  match cue.act {
    :press(finger, Stroke { pick, left_notes, .. }, after) => {
      place = if @expected == after.place() { none } else { some(@kept_place(after.place())) }
      if pick.instead_of is some(usual) { @entries.push(:instead_of(usual)) }
      @entries.push(
        :press(cue.wait_ms, finger, pick.pad, pick.note, pick.runners_up, left_notes, place)
      )
      @expected = after.place().one_note_on()
    }
    :lift(finger) => @entries.push(:lift(cue.wait_ms, finger))
    :lift_left_hand => @entries.push(:lift_left_hand(cue.wait_ms))
  }
}

// If the place is in another version of the song than the last, this adds an entry to say so.
fn Writer.kept_place(edit self, place: Place) -> KeptPlace {
  if place.progression is :song(version) and @version != version {
    @entries.push(:version(version.text))
    @version = version
  }

  progression = if place.progression is :preset(preset) { some(preset) } else { none }
  KeptPlace {
    progression,
    pace: place.pace,
    style: place.style,
    position: place.position,
    count: place.count,
    jump: place.jump,
  }
}

pub data Opened { session: Session, earlier: Earlier }

// It's none if there are no parts, or one of them makes no sense.
pub fn read(found: Chain) -> Opened? {
  var reader = Reader {}, last_part: Part? = none
  for text in found.earlier { last_part = try reader.decode(text) }

  (cue_count, song) = (reader.cues.size, copy reader.song)
  if found.latest is some(text) { last_part = try reader.decode(text) }
  Part { place, left_lifted_ms, stamp, .. } = try last_part
  var progress = Performance.at(try reader.place_of(place), reader.last)
  progress.pause()
  recorded = Recording.resumed(reader.cues, left_lifted_ms)
  texts = Map.of(found.sources, item => (item.key, item.text))
  Opened {
    session: Session { progress, recorded, song: reader.song },
    earlier: Earlier { texts, stamp, cue_count, song },
  }
}

// The line so far, with its last note.
type Reader {
  cues: List<Cue> = [],
  last: Pick? = none,
  expected: Place? = none,
  song: Frozen<Song>? = none,
  version: Frozen<Song>? = none,
}

fn Reader.decode(edit self, text: Str) -> Part? {
  part = try json.try_decode<Part>(text)
  if @add(part) { part } else { none }
}

// Gives whether the part made sense.
fn Reader.add(edit self, part: Part) -> Bool {
  if part.song is some(text) { @song = song_in(text) else return false }
  @version = @song
  var instead_of: Note? = none
  for entry in part.entries {
    match entry {
      :press(wait_ms, finger, pad, note, runners_up, left_notes, given) => {
        found = if given is some(kept) { @place_of(kept) } else { @expected }
        place = found else return false
        gesture = @last.map(before => before.gesture.followed_by(before.pad, pad)) else Gesture {}
        pick = Pick {
          pad,
          chord: place.chord(),
          note,
          from: @last?.note,
          gesture,
          runners_up,
          instead_of: instead_of.take(),
        }

        stroke = Stroke { pick, left_notes, starts_chord: place.count == 1 }
        @cues.push(Cue { wait_ms, act: :press(finger, stroke, Performance.at(place, pick)) })
        @last = pick
        @expected = place.one_note_on()
      }
      :lift(wait_ms, finger) => @cues.push(Cue { wait_ms, act: :lift(finger) })
      :lift_left_hand(wait_ms) => @cues.push(Cue { wait_ms, act: :lift_left_hand })
      :version(text) => @version = song_in(text) else return false
      :instead_of(usual) => instead_of = usual
    }
  }

  true
}

fn Reader.place_of(self, kept: KeptPlace) -> Place? {
  KeptPlace { pace, style, position, count, jump, .. } = kept
  progression: Progression = if kept.progression is some(preset) {
    :preset(preset)
  } else {
    :song(try @version)
  }

  if not (0 <= position < progression.chords().size) { return none }
  Place { progression, pace, style, position, count, jump }
}

fn song_in(text: Str) -> Frozen<Song>? {
  song = songs.read(text) catch _ { return none }
  Frozen.of(song)
}
