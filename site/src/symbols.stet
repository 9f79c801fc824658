// A chord as it's written, such as B♭m7/F.
import ./chords { Quality }
import ./notes { Pitch, octave }

pub table Letter | capital: Str | pitch: Pitch {
  c              | "C"          | :c
  d              | "D"          | :d
  e              | "E"          | :e
  f              | "F"          | :f
  g              | "G"          | :g
  a              | "A"          | :a
  b              | "B"          | :b
}

pub table Accidental | sign: Str | typed: Str | semitones: Int {
  natural            | ""        | ""         | 0
  sharp              | "♯"       | "#"        | 1
  flat               | "♭"       | "b"        | -1
}

pub data NoteName { letter: Letter, accidental: Accidental }

pub fn NoteName.pitch(self) -> Pitch { notes.pitch_of(Int(@letter.pitch) + @accidental.semitones) }

fn NoteName.text(self) -> Text { "{@letter.capital}{@accidental.sign}" }

pub data Symbol { root: NoteName, quality: Quality, slash: NoteName? }

pub fn Symbol.text(self) -> Text {
  slash = @slash.map(bass => "/{bass.text()}") else ""
  "{@root.text()}{@quality.suffix}{slash}"
}

pub fn Symbol.has(self, note: Int) -> Bool { @quality.has(@root.pitch().interval_to(note)) }

// How many letters above its root a note of a chord is written.
table letters_up(semitones: Int) -> Int {
  0     => 0
  1..=2 => 1
  3..=4 => 2
  5     => 3
  6..=8 => 4
  9     => 5
  else  => 6
}

// Whether a note of this chord is written as a flat, which it is if it's below its letter.
pub fn Symbol.flattens(self, note: Int) -> Bool {
  above_root = @root.pitch().interval_to(note)
  letter = Letter.all[(Int(@root.letter) + letters_up(above_root)) % Letter.all.size]
  letter.pitch.interval_to(note) > octave / 2
}

pub fn read(word: Str) -> Symbol? {
  (chord, after_slash) = word.cut('/')
  (root, kind) = try cut_note(chord)
  quality =
    try Quality.all.first_where(it => kind == it.suffix or kind == it.suffix.replace("♭", "b"))
  bass_text = after_slash else return Symbol { root, quality, slash: none }
  (bass, rest) = try cut_note(bass_text)
  if rest.is_empty() { Symbol { root, quality, slash: bass } } else { none }
}

// The note that the text starts with, and what follows it. No kind starts with a "b".
fn cut_note(text: Str) -> (NoteName, Str)? {
  for letter in Letter.all {
    rest = text.strip_prefix(letter.capital) else text.strip_prefix(letter.name) else continue
    for accidental in [Accidental.sharp, Accidental.flat] {
      after =
        rest.strip_prefix(accidental.sign) else rest.strip_prefix(accidental.typed) else continue
      return (NoteName { letter, accidental }, after)
    }

    return (NoteName { letter, accidental: :natural }, rest)
  }

  none
}
