import ./chords { Quality }
import ./notes { Pitch }
import ./progressions { Preset }

const c_major = chords.in_mode(:c, :major, :ionian)
const g_major = chords.in_mode(:g, :major, :mixolydian)

// Plays the keys, which are numbered from 1, over C major.
fn line(keys: Str) -> Text {
  var last: Pick? = none
  var names = List<Text>()
  for key in keys.bytes {
    picked = pick(last, Int(key - '1'), c_major)
    names.push(c_major.name_of(picked.note))
    last = picked
  }

  names.join(" ")
}

// The pick after a move of so many pads from a note.
fn after(from: Note, pads: Int, chord: Chord) -> Pick {
  start = if pads < 0 { 7 } else { 0 }
  pick(Pick { pad: start, chord, note: from }, start + pads, chord)
}

test "each pad starts a line on its own note of the chord" {
  expect List.filled_by(8, pad => pick(none, pad, g_major).name()).join(" ")
    == "B3 D4 G4 B4 D5 G5 B5 D6"
}

test "any chord has an opening note for every pad" (chord: Chord, pad: Pad) {
  expect 57 < pick(none, pad, chord).note < 93
}

test "a run starts as a scale and opens into an arpeggio" {
  expect line("12345678") == "C4 D4 E4 G4 A4 C5 E5 G5"
  expect line("87654321") == "E6 D6 C6 A5 G5 E5 C5 A4"
}

test "a trill stays where it is, and so does a repeated key" {
  expect line("454545") == "C5 D5 C5 D5 C5 D5"
  expect line("1222") == "C4 D4 D4 D4"
}

test "a repeated key moves into a new chord only if it has to" {
  expect pick(Pick { pad: 2, chord: c_major, note: 72 }, 2, g_major).note == 71
  expect pick(Pick { pad: 2, chord: c_major, note: 67 }, 2, g_major).note == 67
}

test "a leap passes over the note that it aimed for, to land in the chord" {
  // Three pads up from C4 aims for F4, and E4 is nearer to that than G4 or C5.
  leap = after(60, 3, c_major)
  expect leap.note == 64 and leap.runners_up == [67, 72]
}

test "a step uses the very last key, even one outside the scale, before the piano runs out" {
  d_major = chords.in_mode(:d, :major, :ionian)
  expect after(107, 1, d_major).note == 108 and not after(107, 1, d_major).has_run_out()
  expect after(108, 1, d_major).note == 108 and after(108, 1, d_major).has_run_out()
  expect after(21, -2, d_major).note == 21 and after(21, -2, d_major).has_run_out()
}

test "a leap with no chord note ahead of it takes the outermost one" {
  expect after(108, 7, g_major).note == 107 and after(108, 7, g_major).has_run_out()
  expect after(22, -3, c_major).note == 24 and after(22, -3, c_major).has_run_out()
}

const c_sharp_dim = chords.in_mode(:cs, :diminished, :phrygian)
const d_dim = chords.in_mode(:d, :diminished, :ionian)

test "over dim, a leap that runs out can go back five semitones" {
  expect after(108, 3, c_sharp_dim).name() == "G7" and after(21, -3, d_dim).name() == "D1"
}

test "a repeated key stays on the last key if it would have to slip five semitones into dim" {
  expect pick(Pick { pad: 2, chord: c_major, note: 108 }, 2, c_sharp_dim).note == 108
  expect pick(Pick { pad: 2, chord: c_major, note: 21 }, 2, d_dim).note == 21
  expect pick(Pick { pad: 2, chord: c_major, note: 107 }, 2, c_sharp_dim).note == 103
}

test "away from the ends, a line stays in the scale and lands near its aim" {
  set_time_limit(120s)
  for chord in each(Preset.all).chords() {
    for from in 26..=103 {
      for pads in [-7, -3, -2, -1, 1, 2, 3, 7] {
        picked = after(from, pads, chord)
        expect chord.fit(picked.note) != :outside
        expect picked.runners_up.all(note => chord.fit(note) != :outside)
        expect ((picked.note - from).abs() - picked.gesture.reach(from)).abs() <= 4
      }
    }
  }
}

test "a player can get to all eighty-eight notes" {
  set_time_limit(120s)
  var heard = Set<Int>()
  for preset in Preset.all {
    for chord in preset.chords() {
      for note in reachable_notes(chord) { heard.add(note) }
    }
  }

  expect heard.size == 88
}

// Tries every pad after every pad and note that's been reached.
fn reachable_notes(chord: Chord) -> List<Int> {
  var seen = Set<(Int, Int)>(), reached = List<Int>()
  var waiting: List<Pick> = [pick(none, 0, chord)]
  while waiting.pop() is some(last) {
    reached.push(last.note)
    for pad in 0..8 {
      picked = pick(last, pad, chord)
      if seen.add((pad, picked.note)) { waiting.push(picked) }
    }
  }

  reached
}

test "away from the ends, the notes on offer from the eight pads are in order" {
  set_time_limit(120s)
  chord = each(Preset.all.flat_map(it => it.chords()))
  gesture = each(Gesture {}, Gesture { pads: 1, run: 2 }, Gesture { pads: -1, run: 2 })
  for from in 26..=103 {
    last = Pick { pad: 3, chord, note: from, gesture }
    offered = List.filled_by(8, pad => pick(last, pad, chord).note)
    expect offered == offered.sorted()
  }
}

test "the tune ignores a chord's bass" (last: Pick, pad: Pad, quality: Quality, bass: Pitch) {
  for plain in [last.chord, Chord { ..last.chord, quality }] {
    expect pick(last, pad, Chord { ..plain, bass }).note == pick(last, pad, plain).note
  }
}

test "a note's runners-up jump with it, unless they'd leave the piano" {
  expect after(60, 3, c_major).jumped(:up)?.runners_up == [79, 84]
  high = after(91, 3, c_major)
  expect high.note == 96 and high.runners_up == [100, 103]
  expect high.jumped(:up) == Pick { ..high, note: 108, runners_up: [], instead_of: 96 }
}
