// The accompaniment. It only ever plays along with a press, so the timing stays the player's.
import json { Json }
import ./chords { Chord }
import ./notes { Note, octave }

pub const lowest_bass = 36
const pattern_length = 8

pub table Style | label: Str {
  rolling       | "Rolling"
  blocks        | "Block chords"
  off           | "Off"
}

pub Style is Json

// What goes with a press, if `beat` presses have already been made in this chord.
pub fn Style.notes(self, chord: Chord, beat: Int) -> List<Note> {
  // The bass starts on the chord's bass note, plays nothing lower, and otherwise keeps to the
  // chord.
  spec start = lowest_bass + Int(chord.bass)
  claim if self != :off and beat == 0 {
    result.first() == start and notes.pitch_of(start) == chord.bass
  }

  claim every note in result { note == start or (note > start and chord.has(note)) }
  claim if self == :off { result.is_empty() }

  on_root = @notes_on_root(chord, beat)
  if chord.bass == chord.root { return on_root }
  bass: Note = lowest_bass + Int(chord.bass)
  var played = List<Note>()
  if self != :off and beat % pattern_length == 0 { played.push(bass) }
  for note in on_root {
    raised = clear_of(bass, note)
    if not played.has(raised) { played.push(raised) }
  }

  played
}

fn Style.notes_on_root(self, chord: Chord, beat: Int) -> List<Note> {
  root = lowest_bass + Int(chord.root)
  (fifth, top) = (root + chord.quality.fifth, root + chord.quality.top)

  // The third goes up an octave, since it's muddy next to a low root.
  tenth = root + octave + chord.quality.third
  match (self, beat % pattern_length) {
    (:blocks, 0) => [root, fifth, top, tenth]
    (:rolling, 0) => [root, root + octave]
    (:rolling, 2) => [fifth]
    (:rolling, 4) => [tenth]
    (:rolling, 6) => [top]
    else => []
  }
}

// Raises a note by octaves until it's at least a minor third above the bass.
fn clear_of(bass: Note, note: Note) -> Note {
  require bass < lowest_bass + octave

  least = bass + 3
  if note >= least { note } else { least + (note - least).floor_mod(octave) }
}

const g_minor_seventh = chords.in_mode(:g, :minor_seventh, :dorian)

expect Style.blocks.notes(g_minor_seventh, 8) == [43, 50, 53, 58]
expect Style.rolling.notes(g_minor_seventh, 14) == [53]

const c_over_b = Chord { ..chords.in_mode(:c, :major, :ionian), bass: :b }

expect Style.blocks.notes(c_over_b, 0) == [47, 60, 55, 52]

expect List.filled_by(8, beat => Style.rolling.notes(c_over_b, beat))
  == [[47, 60], [], [55], [], [52], [], [60], []]
