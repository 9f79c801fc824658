// The names of the notes from middle C to the B above it that fit in this way.
fn names(chord: Chord, fit: Fit) -> Text {
  var found = List<Text>()
  for note in 60..72 {
    if chord.fit(note) == fit { found.push(chord.name_of(note)) }
  }

  found.join(" ")
}

test "each note of an octave has its place over C major" {
  chord = in_mode(:c, :major, :ionian)
  expect names(chord, :in_chord) == "C4 E4 G4"
  expect names(chord, :passing) == "D4 A4 B4"
  expect names(chord, :tense) == "F4"
  expect names(chord, :outside) == "C♯4 D♯4 F♯4 G♯4 A♯4"
}

test "each kind of chord has the notes that a songbook gives it" {
  (chord, symbol, expected) = each(
    (in_mode(:e, :major, :spanish), "E", "E4 G♯4 B4"),
    (in_mode(:gs, :major, :lydian), "A♭", "C4 E♭4 A♭4"),
    (in_mode(:fs, :minor, :phrygian), "F♯m", "C♯4 F♯4 A4"),
    (in_mode(:c, :seventh, :mixolydian), "C7", "C4 E4 G4 B♭4"),
    (in_mode(:f, :major_seventh, :ionian), "Fmaj7", "C4 E4 F4 A4"),
    (in_mode(:g, :minor_seventh, :dorian), "Gm7", "D4 F4 G4 B♭4"),
    (in_mode(:as, :sixth, :ionian), "B♭6", "D4 F4 G4 B♭4"),
    (in_mode(:c, :added_ninth, :ionian), "Cadd9", "C4 D4 E4 G4"),
    (in_mode(:d, :suspended_second, :ionian), "Dsus2", "D4 E4 A4"),
    (in_mode(:d, :suspended_fourth, :ionian), "Dsus4", "D4 G4 A4"),
    (in_mode(:a, :suspended_seventh, :dorian), "A7sus4", "D4 E4 G4 A4"),
    (in_mode(:b, :diminished, :phrygian), "Bdim", "D4 F4 B4"),
    (in_mode(:c, :augmented, :ionian), "Caug", "C4 E4 G♯4"),
    (in_mode(:fs, :half_diminished, :phrygian), "F♯m7♭5", "C4 E4 F♯4 A4"),
  )
  expect chord.symbol == symbol
  expect names(chord, :in_chord) == expected
}

test "a chord is the same in every octave" (chord: Chord, note: Note) {
  expect chord.has(note) == chord.has(note + 12)
}
