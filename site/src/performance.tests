// Presses one pad so many times, and gives the chord that each note was played over.
fn chords_heard(edit performance: Performance, presses: Int) -> Text {
  var symbols = List<Text>()
  for _ in 0..presses { symbols.push(performance.press(3).pick.chord.symbol) }

  symbols.join(" ")
}

fn paced(pace: Pace) -> Performance { Performance { pace } }

test "chords change by the count of notes, and go round" {
  var performance = paced(:every_four)
  expect chords_heard(edit performance, 17) == "C C C C G G G G Am Am Am Am F F F F C"
}

test "a pause brings one new chord, however long it is" {
  var performance = paced(:on_pause)
  performance.pause()
  expect chords_heard(edit performance, 2) == "C C"
  performance.pause()
  performance.pause()
  expect chords_heard(edit performance, 2) == "G G"
}

test "at any other pace, a pause changes nothing" {
  var performance = paced(each(:every_four, :by_hand))
  _ = performance.press(0)
  performance.pause()
  expect chords_heard(edit performance, 2) == "C C"
}

test "skipping a chord that's used up doesn't skip the next one too" {
  var performance = paced(:every_four)
  _ = chords_heard(edit performance, 4)
  performance.skip_to_next_chord()
  expect chords_heard(edit performance, 5) == "G G G G Am"
}

test "a quicker pace ends a chord that has already had its share" {
  var performance = paced(:every_sixteen)
  _ = chords_heard(edit performance, 9)
  performance.set_pace(:every_four)
  expect chords_heard(edit performance, 1) == "G"
}

test "a shorter progression starts from its first chord" {
  var performance = Performance { progression: :preset(:canon), position: 7 }
  performance.choose(:preset(:flamenco))
  expect chords_heard(edit performance, 1) == "Am"
}

test "starting over forgets the line and keeps the choices" {
  var performance = Performance { progression: :preset(:canon), pace: :every_four, style: :off }
  _ = chords_heard(edit performance, 6)
  performance.start_over()
  expect performance == Performance { progression: :preset(:canon), pace: :every_four, style: :off }
}

// The lowest and highest notes from playing a shape over and over. Its keys are numbered from 1.
fn range_of(shape: Str, progression: Progression) -> (Int, Int) {
  var performance = Performance { progression }
  var low = 108, high = 21
  for key in shape.repeat(40).bytes {
    note = performance.press(Int(key - '1')).pick.note
    low = min(low, note)
    high = max(high, note)
  }

  (low, high)
}

test "a shape that's played over and over travels for octaves, and stops short of the end" {
  progression = Progression.preset(each(progressions.Preset.all))
  expect 90 < range_of("12345678", progression).1 < 104
  expect 25 < range_of("87654321", progression).0 < 40
}
