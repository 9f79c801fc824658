// Says in words why a note was picked.
import ./notes { Note }
import ./picker { Pick }

pub table Factor | title: Str {
  direction      | "Direction"
  leap           | "Leap"
  room           | "Room"
  chord          | "Chord"
}

// The tag is short enough to hang on a thread.
pub data Reason { key factor: Factor, tag: Text, sentence: Text }

// There's one for each factor, in the order that they're weighed.
pub fn explain(pick: Pick) -> List<Reason> {
  var reasons = explain_press(pick)

  // The last reason names the note, and a jump comes after all else has been weighed.
  if pick.instead_of is some(usual) { reasons[Int(Factor.chord)] = jump(pick, usual) }
  reasons
}

fn explain_press(pick: Pick) -> List<Reason> {
  from = pick.from else return explain_opening(pick)
  if pick.gesture.pads == 0 { return explain_repeat(pick, from) }
  [direction(pick, from), leap(pick), room(pick, from), harmony(pick, from)]
}

fn reason(factor: Factor, tag: Str, sentence: Str) -> Reason { Reason { factor, tag, sentence } }

fn explain_opening(pick: Pick) -> List<Reason> {
  [
    reason(
      :direction,
      "first note",
      "Nothing came before, so key {pick.pad + 1} of 8 sets the height.",
    ),
    reason(:leap, "no leap", "Your next key will be measured from this one."),
    reason(:room, "all 88", "The whole piano is open."),
    chord_reason(pick, "A line starts inside its chord, so it's {pick.name()}."),
  ]
}

fn explain_repeat(pick: Pick, from: Note) -> List<Reason> {
  outcome = if pick.note != from {
    "{pick.chord.name_of(from)} isn't in the new chord, so it slips to {pick.name()}."
  } else if pick.chord.has(from) {
    "{pick.name()} is in the {pick.chord.symbol} chord, so it's played again."
  } else if picker.is_out_of_reach(pick.chord, from) {
    "The {pick.chord.symbol} chord has no note near enough, so it's {pick.name()} again."
  } else {
    "The chord hasn't changed, so it's {pick.name()} again."
  }

  [
    reason(:direction, "same key", "The same key asks for the same note."),
    reason(:leap, "no leap", "Your hand stayed where it was."),
    reason(:room, "none used", "A repeat needs no room."),
    chord_reason(pick, outcome),
  ]
}

fn side(pick: Pick) -> Text {
  if pick.gesture.is_rising() { "above" } else { "below" }
}

fn direction(pick: Pick, from: Note) -> Reason {
  way = if pick.gesture.is_rising() { "higher" } else { "lower" }
  if pick.has_run_out() {
    return reason(:direction, way, "A {way} key, but the piano has run out.")
  }

  reason(
    :direction,
    way,
    "A {way} key, so the note has to be {side(pick)} {pick.chord.name_of(from)}.",
  )
}

fn leap(pick: Pick) -> Reason {
  gesture = pick.gesture
  kind = if gesture.is_large_leap() { "leap" } else { "step" }
  keys = gesture.size().with_noun("key", "keys")
  momentum = if gesture.is_long_run() { ", with a run behind it," } else { "" }
  sentence = "A {kind} of {keys}{momentum} asks to move {gesture.free_reach()} notes."
  reason(:leap, "{kind} of {gesture.size()}", sentence)
}

fn room(pick: Pick, from: Note) -> Reason {
  left = pick.gesture.room(from)
  if pick.has_run_out() {
    kind = if left == 0 { "note" } else { "note of the chord" }
    return reason(:room, "run out", "No {kind} was left {side(pick)}. Turn around!")
  }

  (reach, free) = (pick.gesture.reach(from), pick.gesture.free_reach())
  effect = if reach == free {
    "keeps its size"
  } else if reach < free {
    "shrinks to {reach}"
  } else {
    "stretches to {reach}"
  }

  sentence = "With {left.with_noun("note", "notes")} left {side(pick)}, the move {effect}."
  reason(:room, "{left} left", sentence)
}

fn harmony(pick: Pick, from: Note) -> Reason {
  (name, chord) = (pick.name(), "the {pick.chord.symbol} chord")
  if pick.has_run_out() {
    limit = if pick.gesture.is_large_leap() { chord } else { "the piano" }
    return chord_reason(pick, "{name} is the last note of {limit}.")
  }

  aim = pick.gesture.aim(from)
  verdict = match pick.chord.fit(pick.note) {
    :outside => "and only clashing notes are left, so it's {name}"
    :in_chord if pick.note == aim => "which is in {chord}"
    :in_chord if pick.gesture.is_large_leap() => "but a leap must land in {chord}, so it's {name}"
    :in_chord => "and {chord} pulls it to {name}"
    _ if pick.note == aim => "a stepping stone between the notes of {chord}"
    else => "but {name} sits better over {chord}"
  }

  chord_reason(pick, "That points at {pick.chord.name_of(aim)}, {verdict}.")
}

fn jump(pick: Pick, usual: Note) -> Reason {
  way = if pick.note > usual { "up" } else { "down" }
  reason(
    :chord,
    "jumped to {against_chord(pick, pick.note)}",
    "That gave {against_chord(pick, usual)}, and it jumped an octave {way} to {pick.name()}.",
  )
}

fn chord_reason(pick: Pick, sentence: Str) -> Reason {
  reason(:chord, against_chord(pick, pick.note), sentence)
}

fn against_chord(pick: Pick, note: Note) -> Text {
  place = if pick.chord.has(note) { "in" } else { "over" }
  "{pick.chord.name_of(note)} {place} {pick.chord.symbol}"
}
