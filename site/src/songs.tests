import ./chords { Quality }
import ./gestures { Gesture }
import ./picker { Pick }
import ./progressions { Preset }

fn shown(text: Str) -> Text { read(text).chords.map(chord => chord.symbol).join(" ") }

test "chords are parted by any mix of white space, commas, hyphens and bars" {
  expect shown("c - g | Am,\nF") == "C G Am F"
  expect shown("|\tbb6--f#m7b5\r\nd/f#\u{a0}e#,,cb\u{2010}G||") == "B♭6 F♯m7♭5 D/F♯ E♯ C♭ G"
}

test "a song has 1 to 64 chords" {
  expect read("C").chords.size == 1 and read("C ".repeat(64)).chords.size == 64
  expect read(each("", " \n", "|-,")) fails Refusal.wrong_count(0)
  expect read("C ".repeat(65)) fails Refusal.wrong_count(65)
}

test "the first bad word is given, even in a song that's too long" {
  expect read("Asus4 D H7 Fx") fails Refusal.not_a_chord("H7")
  expect read("C ".repeat(70) + "C / G") fails Refusal.not_a_chord("/")
}

// What the tune may use over each chord, from C up to B.
fn scales(text: Str) -> List<Text> {
  read(text).chords.map(chord => names_where(chord, note => chord.fit(note) != :outside))
}

fn names_where(chord: Chord, is_wanted: fn(Note) -> Bool) -> Text {
  var names = List<Text>()
  for note in 60..72 {
    if is_wanted(note) { names.push(chord.name_of(note).replace("4", "")) }
  }

  names.join(" ")
}

test "a note that's outside the key takes the place of its neighbors" {
  expect scales("G B C Cm")
    == ["C D E F♯ G A B", "C D♯ F♯ G A B", "C D E F♯ G A B", "C E♭ F♯ G A B"]
}

test "keys that tie keep the notes that they share, and a chord counts each time that it's typed" {
  expect scales("Em7 G Dsus4 A7sus4 Cadd9").all(scale => scale == "C D E G A B")
  expect scales("C G F D")[0] == "C D E G A B" and scales("C/F# G F/F# D")[0] == "C D E G A B"
  expect scales("C G F F D")[0] == "C D E F G A B" and scales("C G F D D")[0] == "C D E F♯ G A B"
  expect scales("Caug") == ["C E G♯"]
}

test "a chord's black notes are named from its root, whatever the key" {
  (word, expected) = each(
    ("Bb", "D F B♭"),
    ("A#", "D F A♯"),
    ("Bbaug", "D F♯ B♭"),
    ("Gm", "D G B♭"),
    ("Cdim", "C E♭ G♭"),
    ("C7", "C E G B♭"),
    ("E6", "C♯ E G♯ B"),
    ("Eadd9", "E F♯ G♯ B"),
    ("Fsus4", "C F B♭"),
    ("Dmaj7", "C♯ D F♯ A"),
    ("Cb", "E♭ G♭ B"),
    ("F#", "C♯ F♯ A♯"),
  )
  for others in ["", "E A B E", "Ab Db Eb Ab"] {
    chord = read("{word} {others}").chords[0]
    expect names_where(chord, note => chord.has(note)) == expected
  }
}

test "the key's other black notes are named as its chords name them" {
  expect scales("F Bb C")[0] == "C D E F G A B♭"
  expect scales("Gb Cb Db")[0] == "D♭ E♭ F G♭ A♭ B♭ B"
  expect scales("F# B C#")[0] == "C♯ D♯ F F♯ G♯ A♯ B"
}

test "Anthem's chords come out as Anthem" {
  expect read("C G Am F").chords == Preset.anthem.chords()
}

// A slow model of README.md's rule for a song's key. Notes are semitones above C.
table semitones(quality: Quality) -> [Int] {
  :major             => [0, 4, 7]
  :minor             => [0, 3, 7]
  :seventh           => [0, 4, 7, 10]
  :major_seventh     => [0, 4, 7, 11]
  :minor_seventh     => [0, 3, 7, 10]
  :sixth             => [0, 4, 7, 9]
  :added_ninth       => [0, 2, 4, 7]
  :suspended_second  => [0, 2, 7]
  :suspended_fourth  => [0, 5, 7]
  :suspended_seventh => [0, 5, 7, 10]
  :diminished        => [0, 3, 6]
  :augmented         => [0, 4, 8]
  :half_diminished   => [0, 3, 6, 10]
}

fn model_notes(symbol: Symbol) -> List<Int> {
  semitones(symbol.quality).map(it => (Int(symbol.root.pitch()) + it) % 12)
}

fn model_steps(song: [Symbol], over: Symbol) -> List<Int> {
  heard = song.flat_map(model_notes)
  var key = List<Int>(), most = -1
  for tonic in 0..12 {
    scale = [0, 2, 4, 5, 7, 9, 11].map(it => (tonic + it) % 12)
    count = heard.count(note => scale.has(note))
    if count == most { key.retain(note => scale.has(note)) }
    if count > most {
      key = scale
      most = count
    }
  }

  own = model_notes(over)
  avoided =
    own.filter(note => not key.has(note)).flat_map(note => [(note + 1) % 12, (note + 11) % 12])
  own + key.filter(note => not avoided.has(note))
}

type Others = List<Symbol> where it.size < 64

test "away from the ends, a step over any song lands where the model allows" (
  first: Symbol,
  others: Others,
) {
  set_time_limit(120s)
  song = [first] + others
  chord = read(song.map(symbol => symbol.text()).join(" ")).chords[0]
  allowed = model_steps(song, first)
  for note in 60..72 {
    expect (chord.fit(note) != :outside) == allowed.has(note % 12)
  }

  for from in 27..=102 by 5 {
    last = Pick { pad: 3, chord, note: from, gesture: Gesture { pads: 1, run: from % 3 } }
    offered = List.filled_by(8, pad => picker.pick(last, pad, chord).note)
    expect offered == offered.sorted()
    for pad in [1, 2, 4, 5] { expect allowed.has(offered[pad] % 12) }
  }
}
