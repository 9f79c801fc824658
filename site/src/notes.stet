// The piano's eighty-eight notes. They have MIDI's numbers, so 60 is middle C and a difference of
// one is a semitone.

pub const lowest = 21
pub const middle_c = 60
pub const highest = 108
pub const octave = 12

pub type Note = Int where lowest <= it <= highest

// A note without its octave. An "s" is for sharp.
pub table Pitch | sharp_name: Str | flat_name: Str {
  c             | "C"             | "C"
  cs            | "C♯"            | "D♭"
  d             | "D"             | "D"
  ds            | "D♯"            | "E♭"
  e             | "E"             | "E"
  f             | "F"             | "F"
  fs            | "F♯"            | "G♭"
  g             | "G"             | "G"
  gs            | "G♯"            | "A♭"
  a             | "A"             | "A"
  as            | "A♯"            | "B♭"
  b             | "B"             | "B"
}

pub type Spelling = sharps | flats

pub fn Pitch.spelled(self, spelling: Spelling) -> Text {
  if spelling == :flats { @flat_name } else { @sharp_name }
}

// How many semitones the note is above the nearest of this pitch at or below it.
pub fn Pitch.interval_to(self, note: Int) -> Int {
  (note.floor_mod(octave) - Int(self)).floor_mod(octave)
}

pub fn pitch_of(note: Int) -> Pitch { Pitch.all[note.floor_mod(octave)] }

// A set of pitches, such as a scale. It has a bit for each.
pub type Pitches { bits: u16 }

// It asks about each note of one octave.
pub fn Pitches.those(is_in: fn(Note) -> Bool) -> Pitches {
  var bits: u16 = 0
  for pitch in 0..octave {
    if is_in(middle_c + pitch) { bits |= 1 << pitch }
  }

  Pitches { bits }
}

pub fn Pitches.has(self, note: Int) -> Bool { ((@bits >> note.floor_mod(octave)) & 1) == 1 }

pub fn is_black(note: Note) -> Bool { pitch_of(note) is :cs | :ds | :fs | :gs | :as }

pub fn name(note: Note, spelling: Spelling) -> Text {
  "{pitch_of(note).spelled(spelling)}{note / octave - 1}"
}

expect name(lowest, :sharps) == "A0" and name(highest, :sharps) == "C8"
expect name(61, :sharps) == "C♯4" and name(61, :flats) == "D♭4"
expect name(59, :flats) == "B3"
