import ./chords { Chord }
import ./gestures { Gesture, Pad }

const c_major = chords.in_mode(:c, :major, :ionian)
const d_major = chords.in_mode(:d, :major, :ionian)

// What's said of a press that follows `from`, which `before` played over C major.
fn said(from: Note, before: Pad, pad: Pad, chord: Chord = c_major) -> List<Text> {
  last = Pick { pad: before, chord: c_major, note: from }
  explain(picker.pick(last, pad, chord)).map(it => it.sentence)
}

test "a leap in the middle of the piano" {
  expect said(60, 0, 3) == [
    "A higher key, so the note has to be above C4.",
    "A leap of 3 keys asks to move 5 notes.",
    "With 48 notes left above, the move keeps its size.",
    "That points at F4, but a leap must land in the C chord, so it's E4.",
  ]
}

test "each way that a chord can treat a step" {
  expect said(62, 0, 1)[3] == "That points at E4, which is in the C chord."
  expect said(64, 0, 1)[3] == "That points at F♯4, and the C chord pulls it to G4."
  expect said(60, 0, 1)[3]
    == "That points at D4, a stepping stone between the notes of the C chord."
  expect said(72, 1, 0)[3] == "That points at A♯4, but B4 sits better over the C chord."
  expect said(107, 0, 1, chord: d_major)[3]
    == "That points at C8, and only clashing notes are left, so it's C8."
}

test "a run's extra reach is put down to the run" {
  last = Pick { pad: 2, chord: c_major, note: 64, gesture: Gesture { pads: 1, run: 2 } }
  expect explain(picker.pick(last, 3, c_major))[1].sentence
    == "A step of 1 key, with a run behind it, asks to move 3 notes."
}

test "near an end, the room changes the move" {
  expect said(39, 6, 0)[2] == "With 18 notes left below, the move shrinks to 6."
  expect said(39, 0, 6)[2] == "With 69 notes left above, the move stretches to 14."
}

test "running out is owned up to" {
  expect said(108, 0, 1)[2..]
    == ["No note was left above. Turn around!", "C8 is the last note of the piano."]
  expect said(23, 7, 0) == [
    "A lower key, but the piano has run out.",
    "A leap of 7 keys asks to move 15 notes.",
    "No note of the chord was left below. Turn around!",
    "C1 is the last note of the C chord.",
  ]
}

test "a repeat says whether the chord moved it" {
  expect said(62, 1, 1)[3] == "The chord hasn't changed, so it's D4 again."
  expect said(62, 1, 1, chord: d_major)[3] == "D4 is in the D chord, so it's played again."
  expect said(67, 1, 1, chord: d_major)[3] == "G4 isn't in the new chord, so it slips to F♯4."
  expect said(108, 1, 1, chord: chords.in_mode(:cs, :diminished, :phrygian))[3]
    == "The C♯dim chord has no note near enough, so it's C8 again."
}

test "a note that jumped says so, and what it would have been" {
  usual = picker.pick(Pick { pad: 7, chord: c_major, note: 88 }, 6, c_major)
  reasons = explain(usual.jumped(:down) else panic("it didn't jump"))
  expect reasons[..3] == explain(usual)[..3] and reasons[3].tag == "jumped to D5 over C"
  expect reasons[3].sentence == "That gave D6 over C, and it jumped an octave down to D5."
  opening = picker.pick(none, 0, c_major).jumped(:up) else panic("it didn't jump")
  expect explain(opening)[3].sentence == "That gave C4 in C, and it jumped an octave up to C5."
}
