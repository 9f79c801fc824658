// A player's own song: the chords in the text that they typed, and the key that those are in.
must not panic

import unicode
import ./chords { Chord, Mode }
import ./notes { Note, Pitch, Pitches, middle_c, octave }
import ./symbols { Symbol }

pub const most_chords = 64

pub type Song { pub readonly text: Text, pub readonly chords: List<Chord> }
  claim 1 <= @chords.size <= 64

pub type Refusal = not_a_chord(Text) | wrong_count(Size)

// The last two are Unicode's own hyphens.
fn words_of(text: Str) -> List<Str> {
  unicode
    .split_where(text, c => c.is_space() or c is ',' | '|' | '-' | '\u{2010}' | '\u{2011}')
    .filter(word => not word.is_empty())
}

spec fn is_written_as(chord: Chord, symbol: Symbol) -> Bool {
  chord.root == symbol.root.pitch()
    and chord.quality == symbol.quality
    and chord.bass == (symbol.slash else symbol.root).pitch()
}

pub fn read(text: Str) -> Song {
  // It takes exactly the chords that were typed, or refuses them all.
  spec words = words_of(text)
  claim succeeds
    == (1 <= words.size <= 64 and every word in words { symbols.read(word) is not none })
  claim if succeeds { result.text == text and result.chords.size == words.size }
  claim if succeeds {
    every i, chord in result.chords {
      symbols.read(words[i]) is some(symbol) and is_written_as(chord, symbol)
    }
  }

  var typed = List<Symbol>()
  for word in words_of(text) {
    typed.push(symbols.read(word) else fail Refusal.not_a_chord(word))
  }

  if not (1 <= typed.size <= most_chords) { fail Refusal.wrong_count(typed.size) }
  key = key_of(typed)
  has_flats = is_written_in_flats(key, typed)
  Song { text, chords: typed.map(symbol => chord_of(symbol, key, has_flats)) }
}

// The notes that are shared by the major scales that have the most of the chords' notes.
fn key_of(typed: [Symbol]) -> Pitches {
  scales = Pitch.all.map(tonic => Mode.ionian.scale_on(tonic))
  scored = scales.map(scale => (scale, count_notes(typed, (_, note) => scale.has(note))))
  most = scored.map(it => it.1).max()
  Pitches.those(note => scored.all(((scale, count)) => count != most or scale.has(note)))
}

fn is_written_in_flats(key: Pitches, typed: [Symbol]) -> Bool {
  black = count_notes(typed, (_, note) => key.has(note) and notes.is_black(note))
  flat = count_notes(
    typed,
    (symbol, note) => key.has(note) and notes.is_black(note) and symbol.flattens(note),
  )
  flat > black - flat
}

// Goes through each note of each chord.
fn count_notes(typed: [Symbol], is_counted: fn(Symbol, Note) -> Bool) -> Size {
  var count: Size = 0
  for symbol in typed {
    for note in middle_c..(middle_c + octave) {
      if symbol.has(note) and is_counted(symbol, note) { count.increment_capped() }
    }
  }

  count
}

fn chord_of(symbol: Symbol, key: Pitches, has_flats: Bool) -> Chord {
  claim is_written_as(result, symbol)

  // A note of the chord that's outside the key takes the place of its two neighbors.
  strays = Pitches.those(note => symbol.has(note) and not key.has(note))
  Chord {
    root: symbol.root.pitch(),
    quality: symbol.quality,
    bass: (symbol.slash else symbol.root).pitch(),
    scale: Pitches.those(
      note => symbol.has(note)
        or (key.has(note) and not strays.has(note - 1) and not strays.has(note + 1))
    ),
    flats: Pitches.those(note => if symbol.has(note) { symbol.flattens(note) } else { has_flats }),
    symbol: symbol.text(),
  }
}
