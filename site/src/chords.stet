// Chords, and how well each note sits over one.
import ./notes { Note, Pitch, Pitches, Spelling, octave }
import ./rules

// The columns are semitones above the root. A suspended chord has a second or a fourth in place of
// its third, and a chord of three notes doubles its root at the top.
pub table Quality   | suffix: Str | third: Int | fifth: Int | top: Int {
  major             | ""          | 4          | 7          | 12
  minor             | "m"         | 3          | 7          | 12
  seventh           | "7"         | 4          | 7          | 10
  major_seventh     | "maj7"      | 4          | 7          | 11
  minor_seventh     | "m7"        | 3          | 7          | 10
  sixth             | "6"         | 4          | 7          | 9
  added_ninth       | "add9"      | 4          | 7          | 14
  suspended_second  | "sus2"      | 2          | 7          | 12
  suspended_fourth  | "sus4"      | 5          | 7          | 12
  suspended_seventh | "7sus4"     | 5          | 7          | 10
  diminished        | "dim"       | 3          | 6          | 12
  augmented         | "aug"       | 4          | 8          | 12
  half_diminished   | "m7♭5"      | 3          | 6          | 10
}

pub fn Quality.has(self, interval: Int) -> Bool {
  interval == 0 or interval == @third or interval == @fifth or interval == @top % octave
}

// The scale that a line walks along between a chord's notes. `degree` is how far the chord's root
// is above the major key whose sharps or flats it's written with.
pub table Mode | degree: Int | steps: [Int] {
  ionian       | 0           | [0, 2, 4, 5, 7, 9, 11]
  dorian       | 2           | [0, 2, 3, 5, 7, 9, 10]
  phrygian     | 4           | [0, 1, 3, 5, 7, 8, 10]
  spanish      | 4           | [0, 1, 4, 5, 7, 8, 10]
  lydian       | 5           | [0, 2, 4, 6, 7, 9, 11]
  mixolydian   | 7           | [0, 2, 4, 5, 7, 9, 10]
  aeolian      | 9           | [0, 2, 3, 5, 7, 8, 10]
}

pub fn Mode.scale_on(self, root: Pitch) -> Pitches {
  Pitches.those(note => @steps.has(root.interval_to(note)))
}

// While the chord is playing, steps keep to `scale`, and the black notes in `flats` are named as
// flats. `bass` is the root, unless the chord has a slash.
pub data Chord {
  root: Pitch,
  quality: Quality,
  bass: Pitch,
  scale: Pitches,
  flats: Pitches,
  symbol: Text,
}

pub fn in_mode(root: Pitch, quality: Quality, mode: Mode) -> Chord {
  major_key = notes.pitch_of(Int(root) - mode.degree)
  spelling: Spelling = if major_key is :f | :as | :ds | :gs | :cs { :flats } else { :sharps }
  Chord {
    root,
    quality,
    bass: root,
    scale: mode.scale_on(root),
    flats: Pitches.those(_ => spelling == :flats),
    symbol: "{root.spelled(spelling)}{quality.suffix}",
  }
}

// Passing and tense notes are both in the scale. A tense one is a semitone above a note of the
// chord, and rubs against it.
pub type Fit = in_chord | passing | tense | outside

pub fn Chord.has(self, note: Int) -> Bool {
  claim result == rules.is_in_chord(note, self)

  @quality.has(@root.interval_to(note))
}

// One chord may come with different scales, names and basses.
pub fn Chord.is_same_as(self, other: Chord) -> Bool {
  @root == other.root and @quality == other.quality
}

pub fn Chord.fit(self, note: Note) -> Fit {
  if @has(note) { return :in_chord }
  if not @scale.has(note) { return :outside }
  if @has(note - 1) { :tense } else { :passing }
}

// What a note is called while this chord is playing.
pub fn Chord.name_of(self, note: Note) -> Text {
  notes.name(note, if @flats.has(note) { :flats } else { :sharps })
}
