// The chord progressions that a player can choose from.
import json { Json }
import ./chords { Chord, in_mode }
import ./songs { Song }

pub table Preset | title: Str {
  anthem         | "Anthem"
  canon          | "Canon"
  rainfall       | "Rainfall"
  flamenco       | "Flamenco"
  daydream       | "Daydream"
  late_night     | "Late night"
}

pub Preset is Json

// A song is one version of the player's own. Every note that's played over it shares that version.
pub type Progression = preset(Preset) | song(Frozen<Song>)

const anthem = [
  in_mode(:c, :major, :ionian),
  in_mode(:g, :major, :mixolydian),
  in_mode(:a, :minor, :aeolian),
  in_mode(:f, :major, :lydian),
]

const canon = [
  in_mode(:d, :major, :ionian),
  in_mode(:a, :major, :mixolydian),
  in_mode(:b, :minor, :aeolian),
  in_mode(:fs, :minor, :phrygian),
  in_mode(:g, :major, :lydian),
  in_mode(:d, :major, :ionian),
  in_mode(:g, :major, :lydian),
  in_mode(:a, :major, :mixolydian),
]

const rainfall = [
  in_mode(:c, :minor, :aeolian),
  in_mode(:gs, :major, :lydian),
  in_mode(:ds, :major, :ionian),
  in_mode(:g, :minor, :phrygian),
]

const flamenco = [
  in_mode(:a, :minor, :aeolian),
  in_mode(:g, :major, :mixolydian),
  in_mode(:f, :major, :lydian),
  in_mode(:e, :major, :spanish),
]

const daydream = [
  in_mode(:a, :major_seventh, :lydian),
  in_mode(:gs, :minor_seventh, :phrygian),
  in_mode(:fs, :minor_seventh, :dorian),
  in_mode(:e, :major_seventh, :ionian),
]

const late_night = [
  in_mode(:g, :minor_seventh, :dorian),
  in_mode(:c, :seventh, :mixolydian),
  in_mode(:f, :major_seventh, :ionian),
  in_mode(:d, :minor_seventh, :aeolian),
]

pub fn Preset.chords(self) -> [Chord] {
  claim result.size >= 1

  match self {
    :anthem => anthem
    :canon => canon
    :rainfall => rainfall
    :flamenco => flamenco
    :daydream => daydream
    :late_night => late_night
  }
}

pub fn Progression.chords(self) -> [Chord] {
  claim result.size >= 1

  match self {
    :preset(preset) => preset.chords()
    :song(song) => song.chords
  }
}

test "every chord's scale has all of the chord's notes" {
  for played in each(Preset.all).chords() {
    for note in 60..72 {
      if played.has(note) { expect played.scale.has(note) }
    }
  }
}
