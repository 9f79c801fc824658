// The chord progressions that a player can choose from.
import json { Json }
import ./chords { Chord, Mode, Quality }
import ./notes { Pitch }

pub table Progression | title: Str {
  anthem              | "Anthem"
  canon               | "Canon"
  rainfall            | "Rainfall"
  flamenco            | "Flamenco"
  daydream            | "Daydream"
  late_night          | "Late night"
}

pub Progression is Json

pub fn Progression.chords(self) -> List<Chord> {
  claim result.size >= 1

  match self {
    :anthem => [
      chord(:c, :major, :ionian),
      chord(:g, :major, :mixolydian),
      chord(:a, :minor, :aeolian),
      chord(:f, :major, :lydian),
    ]
    :canon => [
      chord(:d, :major, :ionian),
      chord(:a, :major, :mixolydian),
      chord(:b, :minor, :aeolian),
      chord(:fs, :minor, :phrygian),
      chord(:g, :major, :lydian),
      chord(:d, :major, :ionian),
      chord(:g, :major, :lydian),
      chord(:a, :major, :mixolydian),
    ]
    :rainfall => [
      chord(:c, :minor, :aeolian),
      chord(:gs, :major, :lydian),
      chord(:ds, :major, :ionian),
      chord(:g, :minor, :phrygian),
    ]
    :flamenco => [
      chord(:a, :minor, :aeolian),
      chord(:g, :major, :mixolydian),
      chord(:f, :major, :lydian),
      chord(:e, :major, :spanish),
    ]
    :daydream => [
      chord(:a, :major_seventh, :lydian),
      chord(:gs, :minor_seventh, :phrygian),
      chord(:fs, :minor_seventh, :dorian),
      chord(:e, :major_seventh, :ionian),
    ]
    :late_night => [
      chord(:g, :minor_seventh, :dorian),
      chord(:c, :seventh, :mixolydian),
      chord(:f, :major_seventh, :ionian),
      chord(:d, :minor_seventh, :aeolian),
    ]
  }
}

fn chord(root: Pitch, quality: Quality, mode: Mode) -> Chord { Chord { root, quality, mode } }

test "every chord's scale has all of the chord's notes" {
  for played in each(Progression.all).chords() {
    for note in 60..72 {
      if played.has(note) { expect played.mode.steps.has(played.interval(note)) }
    }
  }
}
