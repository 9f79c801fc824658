// Presses one pad so many times, and gives the chord that each note was played over.
fn chords_heard(edit performance: Performance, presses: Int) -> Text {
  var symbols = List<Text>()
  for _ in 0..presses { symbols.push(performance.press(3).pick.chord.symbol) }

  symbols.join(" ")
}

fn paced(pace: Pace) -> Performance { Performance { pace } }

test "chords change by the count of notes, and go round" {
  var performance = paced(:every_four)
  expect chords_heard(edit performance, 17) == "C C C C G G G G Am Am Am Am F F F F C"
}

test "a pause brings one new chord, however long it is" {
  var performance = paced(:on_pause)
  performance.pause()
  expect chords_heard(edit performance, 2) == "C C"
  performance.pause()
  performance.pause()
  expect chords_heard(edit performance, 2) == "G G"
}

test "at any other pace, a pause changes nothing" {
  var performance = paced(each(:every_four, :by_hand))
  _ = performance.press(0)
  performance.pause()
  expect chords_heard(edit performance, 2) == "C C"
}

test "skipping a chord that's used up doesn't skip the next one too" {
  var performance = paced(:every_four)
  _ = chords_heard(edit performance, 4)
  performance.skip_to_next_chord()
  expect chords_heard(edit performance, 5) == "G G G G Am"
}

test "a quicker pace ends a chord that has already had its share" {
  var performance = paced(:every_sixteen)
  _ = chords_heard(edit performance, 9)
  performance.set_pace(:every_four)
  expect chords_heard(edit performance, 1) == "G"
}

test "a shorter progression starts from its first chord" {
  var performance = Performance { progression: :preset(:canon), position: 7 }
  performance.choose(:preset(:flamenco))
  expect chords_heard(edit performance, 1) == "Am"
}

test "starting over forgets the line and keeps the choices" {
  var performance = Performance { progression: :preset(:canon), pace: :every_four, style: :off }
  _ = chords_heard(edit performance, 6)
  performance.start_over()
  expect performance == Performance { progression: :preset(:canon), pace: :every_four, style: :off }
}

// The lowest and highest notes from playing a shape over and over. Its keys are numbered from 1.
fn range_of(shape: Str, progression: Progression) -> (Int, Int) {
  var performance = Performance { progression }
  var low = 108, high = 21
  for key in shape.repeat(40).bytes {
    note = performance.press(Int(key - '1')).pick.note
    low = min(low, note)
    high = max(high, note)
  }

  (low, high)
}

test "a shape that's played over and over travels for octaves, and stops short of the end" {
  progression = Progression.preset(each(progressions.Preset.all))
  expect 90 < range_of("12345678", progression).1 < 104
  expect 25 < range_of("87654321", progression).0 < 40
}

// Plays keys that are numbered from 1, where z and x ask for jumps. It gives the tune, and the jump
// that's left waiting.
fn tune_of(script: Str) -> (Text, Jump?) {
  var performance = Performance(), names = List<Text>()
  for mark in script.bytes {
    match mark {
      'z' => performance.toggle_jump(:down)
      'x' => performance.toggle_jump(:up)
      ' ' => performance.skip_to_next_chord()
      else => names.push(performance.press(Int(mark - '1')).pick.name())
    }
  }

  (names.join(" "), performance.jump)
}

test "a jump is made once, and the line carries on from there" {
  expect tune_of("1x34") == ("C4 E5 G5", none) and tune_of("8z76") == ("E6 D5 C5", none)
  expect tune_of("x11") == ("C5 C5", none) and tune_of("z12") == ("C3 D3", none)
}

test "asking again takes a jump back, and asking for the other replaces it" {
  expect tune_of("1xx3") == ("C4 E4", none) and tune_of("xz") == ("", :down)
}

test "a jump waits while it would leave the piano" {
  expect tune_of("x5x6x7") == ("E6 G7 A7", :up)
  expect tune_of("z5z4z3z2") == ("E4 D3 C2 B0", none)
  expect tune_of("z5z4z3z2z1") == ("E4 D3 C2 B0 A0", :down)
}

test "a jump waits while it would send the line against the hand" {
  expect tune_of("13x2") == ("C4 E4 D4", :up) and tune_of("13x23") == ("C4 E4 D4 E5", none)
  expect tune_of("1z3") == ("C4 E4", :down) and tune_of("1z32") == ("C4 E4 D3", none)
}

test "a repeated key doesn't jump, even into a new chord" {
  expect tune_of("1x1") == ("C4 C4", :up) and tune_of("1z 1") == ("C4 B3", :down)
}

test "a move the other way jumps only if it's wider than an octave" {
  expect tune_of("17") == ("C4 C5", none) and tune_of("1z7") == ("C4 C5", :down)
  expect tune_of("18") == ("C4 E5", none) and tune_of("1z8") == ("C4 E4", none)
}

type Presses = List<(Jump?, Pad)> where it.size <= 40

test "jumps leave the chords and the bass alone" (presses: Presses, pace: Pace, style: Style) {
  var plain = Performance { pace, style }, jumping = Performance { pace, style }
  for (asked, pad) in presses {
    if asked is some(jump) { jumping.toggle_jump(jump) }
    (usual, stroke) = (plain.press(pad), jumping.press(pad))
    expect stroke.left_notes == usual.left_notes and stroke.pick.chord == usual.pick.chord
    expect (jumping.position, jumping.count) == (plain.position, plain.count)
  }
}
