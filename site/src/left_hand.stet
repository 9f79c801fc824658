// The accompaniment. It only ever plays along with a press, so the timing stays the player's.
import json { Json }
import ./chords { Chord }
import ./notes { Note, octave }

const lowest_bass = 36
const pattern_length = 8

pub table Style | label: Str {
  rolling       | "Rolling"
  blocks        | "Block chords"
  off           | "Off"
}

pub Style is Json

// What goes with a press, if `beat` presses have already been made in this chord.
pub fn Style.notes(self, chord: Chord, beat: Int) -> List<Note> {
  claim every note in result { chord.has(note) }
  claim if self == :off { result.is_empty() }
  claim if self != :off and beat == 0 { not result.is_empty() }

  bass = lowest_bass + Int(chord.root)

  // The third goes up an octave, since it's muddy next to a low root.
  tenth = bass + octave + chord.quality.third
  match (self, beat % pattern_length) {
    (:blocks, 0) => [bass, bass + chord.quality.fifth, bass + chord.quality.top, tenth]
    (:rolling, 0) => [bass, bass + octave]
    (:rolling, 2) => [bass + chord.quality.fifth]
    (:rolling, 4) => [tenth]
    (:rolling, 6) => [bass + chord.quality.top]
    else => []
  }
}

const g_minor_seventh = chords.in_mode(:g, :minor_seventh, :dorian)

expect Style.blocks.notes(g_minor_seventh, 8) == [43, 50, 53, 58]
expect Style.rolling.notes(g_minor_seventh, 14) == [53]
