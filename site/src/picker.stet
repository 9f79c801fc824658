// Turns a press of a pad into a note. The rules say which notes may be played, and taste picks the
// cheapest of those, so no change to a cost can break a rule.
must not panic

import ./chords { Chord, Fit }
import ./gestures { Gesture, Jump, Pad }
import ./notes { Note, highest, lowest }
import ./rules

// At the start of a line, the pads are the eight notes of the chord above this one, which is A3.
const below_opening = 57

// No chord has more semitones than this from one of its notes to the next.
const widest_gap = 6

// A repeated pad's note moves no further than this to get into a new chord.
const widest_slip = 4

const cost_per_semitone_missed = 4
const most_runners_up = 2

table cost_of_fit(fit: Fit) -> Int {
  :in_chord => 0
  :passing  => 3
  :tense    => 6
  :outside  => 60
}

// A note, with all that went into choosing it. `from` is the note before, and `runners_up` are the
// notes that came closest to being played instead. If it jumped an octave, `instead_of` is the note
// that its pad would have played.
pub data Pick {
  pad: Pad,
  chord: Chord,
  note: Note,
  from: Note? = none,
  gesture: Gesture = Gesture {},
  runners_up: List<Note> = [],
  instead_of: Note? = none,
}

pub fn Pick.name(self) -> Text { @chord.name_of(@note) }

// Whether the line couldn't go the way that the hand did.
pub fn Pick.has_run_out(self) -> Bool {
  from = @from else return false
  @gesture.pads != 0 and not is_ahead(@note, from, @gesture)
}

pub fn pick(last: Pick?, pad: Pad, chord: Chord) -> Pick {
  claim never panics
  claim terminates
  claim result.pad == pad and result.chord == chord and result.instead_of is none
  claim if last is some(before) { rules.are_kept(before, result) } else { chord.has(result.note) }
  claim result.from == last?.note
  claim if last is some(before) { result.gesture.pads == pad - before.pad }

  before = last else return Pick { pad, chord, note: opening_note(pad, chord) }
  if pad != before.pad { return move(before, pad, chord) }
  note = if chord.is_same_as(before.chord) or is_out_of_reach(chord, before.note) {
    before.note
  } else {
    nearest_in_chord(chord, before.note)
  }

  Pick { pad, chord, note, from: before.note }
}

// The same press, an octave away. It's none if the jump has to wait for another.
pub fn Pick.jumped(self, jump: Jump) -> Pick? {
  note = try @landing(@note, jump)
  runners_up = @runners_up.filter_map(other => @landing(other, jump))
  Pick { ..self, note, runners_up, instead_of: @note }
}

// A jump can't leave the piano, move a repeated pad's note, or send the line against the hand.
fn Pick.landing(self, note: Note, jump: Jump) -> Note? {
  landing = try Note.of(note + jump.semitones)
  from = @from else return landing
  if @gesture.pads != 0 and is_ahead(landing, from, @gesture) { landing } else { none }
}

// This only happens over dim, on the piano's very last key.
pub fn is_out_of_reach(chord: Chord, from: Note) -> Bool {
  (nearest_in_chord(chord, from) - from).abs() > widest_slip
}

fn opening_note(pad: Pad, chord: Chord) -> Note {
  var note: Note = below_opening
  for found in 0..=pad {
    invariant note <= below_opening + widest_gap * found and (found == 0 or chord.has(note))

    note = next_in_chord(chord, note)
  }

  note
}

fn next_in_chord(chord: Chord, from: Note) -> Note {
  require from + widest_gap <= highest
  claim chord.has(result) and from < result <= from + widest_gap

  for distance in 1..widest_gap {
    if chord.has(from + distance) { return from + distance }
  }

  from + widest_gap
}

fn move(before: Pick, pad: Pad, chord: Chord) -> Pick {
  require pad != before.pad
  claim result.pad == pad and result.chord == chord and rules.are_kept(before, result)
  claim result.from == before.note and result.gesture.pads == pad - before.pad
  claim result.instead_of is none

  from = before.note
  gesture = before.gesture.followed_by(before.pad, pad)
  var ranked = cheapest_first(before, gesture, chord)

  // A step doesn't pass the note that a leap would land on, or the pads' threads would cross.
  if not gesture.is_large_leap()
      and cheapest_first(before, gesture.as_shortest_leap(), chord).first() is some(limit) {
    ranked.sort_by(note => is_ahead(note, limit, gesture))
  }

  note = ranked.first() else outermost(gesture, chord)
  Pick { pad, chord, note, from, gesture, runners_up: runners_up(ranked, chord) }
}

// What a gesture plays when the piano has run out.
fn outermost(gesture: Gesture, chord: Chord) -> Note {
  end = if gesture.is_rising() { highest } else { lowest }
  if gesture.is_large_leap() { nearest_in_chord(chord, end) } else { end }
}

fn cheapest_first(before: Pick, gesture: Gesture, chord: Chord) -> List<Note> {
  claim every note in result { is_allowed(note, before.note, gesture, chord) }
  claim if result.is_empty() {
    every note in lowest..=highest { not is_allowed(note, before.note, gesture, chord) }
  }

  (from, aim) = (before.note, gesture.aim(before.note))

  // A chord pulls harder when it has just arrived, or when the line has already strayed from it.
  is_new = not chord.is_same_as(before.chord) or chord.scale != before.chord.scale
  pull: u8 = if is_new or not chord.has(from) { 3 } else { 1 }

  // Of two notes that cost the same, the nearer one wins, which saves room.
  var ranked = allowed_notes(from, gesture, chord)
  ranked.sort_by(note => (cost(note, aim, chord, pull), (note - from).abs()))
  ranked
}

fn allowed_notes(from: Note, gesture: Gesture, chord: Chord) -> List<Note> {
  claim every note in result { is_allowed(note, from, gesture, chord) }
  claim if result.is_empty() {
    every note in lowest..=highest { not is_allowed(note, from, gesture, chord) }
  }

  var allowed = List<Note>()
  for note in lowest..=highest {
    if is_allowed(note, from, gesture, chord) { allowed.push(note) }
  }

  allowed
}

fn is_allowed(note: Int, from: Note, gesture: Gesture, chord: Chord) -> Bool {
  is_ahead(note, from, gesture) and (chord.has(note) or not gesture.is_large_leap())
}

fn is_ahead(note: Int, from: Note, gesture: Gesture) -> Bool {
  if gesture.is_rising() { note > from } else { note < from }
}

fn cost(note: Note, aim: Note, chord: Chord, pull: u8) -> Int {
  cost_per_semitone_missed * (note - aim).abs() + pull * cost_of_fit(chord.fit(note))
}

fn runners_up(ranked: [Note], chord: Chord) -> List<Note> {
  if ranked.is_empty() { return [] }
  var others = ranked[1..].filter(note => chord.fit(note) != :outside)
  others.truncate(most_runners_up)
  others
}

// Of two notes that are as near, this takes the one toward the middle of the piano, so that a pad
// that's repeated through many chords doesn't drift to an end.
fn nearest_in_chord(chord: Chord, aim: Note) -> Note {
  claim chord.has(result) and (result - aim).abs() < widest_gap
  claim if (result - aim).abs() > 4 {
    chord.quality == :diminished and (aim == lowest or aim == highest)
  }

  claim every note in lowest..=highest {
    if chord.has(note) { (result - aim).abs() <= (note - aim).abs() }
  }

  inward = if aim > (lowest + highest) / 2 { -1 } else { 1 }
  for distance in 0..widest_gap {
    for side in [inward, -inward] {
      if Note.of(aim + side * distance) is some(note) and chord.has(note) { return note }
    }
  }

  // The loop has tried the six keys from the aim inward, and no chord leaves out six in a row.
  prove not chord.has(aim) and not chord.has(aim + inward) and not chord.has(aim + 2 * inward)
  prove not chord.has(aim + 3 * inward) and not chord.has(aim + 4 * inward)
  prove not chord.has(aim + 5 * inward)
  panic("every chord has a note in any six neighboring keys")
}
