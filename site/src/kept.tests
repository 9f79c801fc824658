import ./chain { latest_key }
import ./kept_texts {
  canon_place, keyed_first_part, latest_after_41, one_text_plain, one_text_with_jump,
  one_text_with_song,
}
import ./one_text
import ./shelf
import ./symbols { Symbol }

fn read_stored(stored: Map<Text, Text>) -> Opened? {
  match shelf.contents_of(stored) {
    :nothing => panic("no line was found")
    :unreadable => none
    :line(opened) => opened
  }
}

type Step =
  | press(Finger, Pad)
  | lift(Finger)
  | lift_left_hand
  | choose(Preset)
  | use_song(Symbol, Symbol)
  | choose_version(u8)
  | set_pace(Pace)
  | set_style(Style)
  | toggle_jump(Jump)
  | skip
  | pause
  | add_part

test "any line reads back as it was, wherever its parts divide" (steps: List<(u16, Step)>) {
  var progress = Performance(), recorded = Recording(), earlier = Earlier(), now_ms = 0
  var versions = List<Frozen<Song>>()
  for (wait_ms, step) in steps {
    now_ms += wait_ms
    match step {
      :press(finger, pad) => {
        stroke = progress.press(pad)
        recorded.add(now_ms, :press(finger, stroke, copy progress))
      }
      :lift(finger) => recorded.add(now_ms, :lift(finger))
      :lift_left_hand => recorded.lift_left_hand(now_ms)
      :choose(preset) => progress.choose(:preset(preset))
      :use_song(first, second) => {
        song = Frozen.of(songs.read("{first.text()},\n{second.text()}"))
        versions.push(song)
        progress.choose(:song(song))
      }
      :choose_version(n) => if not versions.is_empty() {
        progress.choose(:song(versions[n % versions.size]))
      }
      :set_pace(pace) => progress.set_pace(pace)
      :set_style(style) => progress.set_style(style)
      :toggle_jump(jump) => progress.toggle_jump(jump)
      :skip => progress.skip_to_next_chord()
      :pause => progress.pause()
      :add_part => earlier.add_part(Session { progress, recorded, song: versions.last() })
    }
  }

  left = Session { progress, recorded, song: versions.last() }
  latest = earlier.encode_rest(left)
  var stored = copy earlier.texts
  stored[latest_key] = latest
  opened = read_stored(stored)
  progress.pause()
  resumed = Recording.resumed(recorded.cues, recorded.left_lifted_ms())
  expect opened == Opened { session: Session { ..left, progress, recorded: resumed }, earlier }
  expect earlier.is_followed_by(latest)
  earlier.add_part(left)
  expect not earlier.is_followed_by(latest)
}

// Reads a line whose earlier parts are all in one text.
fn read_one_text(earlier_text: Str, latest_text: Str?) -> Opened? {
  var stored = Map<Text, Text>()
  stored[one_text.key] = earlier_text
  if latest_text is some(text) { stored[latest_key] = text }
  read_stored(stored)
}

test "a latest part only follows the earlier ones that it was written for" {
  waits =
    read_one_text(one_text_plain, latest_after_41)?.session.recorded.cues.map(cue => cue.wait_ms)
  expect waits == [0, 90, 5]
    and read_one_text(one_text_plain, none)?.session.progress.last?.note == 62
  expect read_one_text(one_text_plain, latest_after_41.replace("41", "42"))
    == read_one_text(one_text_plain, none)
}

test "a part gives the player's song, and each version that was played over" {
  opened = read_one_text(one_text_with_song, none)?.session else panic("it wasn't read")
  expect opened.progress.last?.chord.symbol == "F" and opened.progress.chord().symbol == "G"
  expect opened.song?.text == "d, g"
}

test "a part gives each note that jumped, and the jump that's waiting" {
  opened = read_one_text(one_text_with_jump, none)?.session else panic("it wasn't read")
  expect opened.recorded.trail.beads.reversed().map(bead => bead.stroke.pick.instead_of)
    == [some(62), none]
  expect opened.progress.jump == :down
}

test "a song's text is written once, however long the line gets" {
  song = Frozen.of(songs.read("C G Am F"))
  var progress = Performance(), recorded = Recording(), earlier = Earlier()
  progress.choose(:song(song))
  for i in 0..100 {
    stroke = progress.press(i % 8)
    recorded.add(i, :press(:pointer(1), stroke, copy progress))
    if i % 30 == 0 { earlier.add_part(Session { progress, recorded, song }) }
  }

  texts = earlier.texts.values() + [earlier.encode_rest(Session { progress, recorded, song })]
  expect texts.join("").split_text(song.text).list().size == 2
}

test "nonsense in either text is refused" {
  nonsense = each(
    "",
    "null",
    "\{}",
    "[]",
    "la la la",
    one_text_plain[..60],
    one_text_plain.replace("62", "109"),
    one_text_plain.replace("[0,", "[30001,"),
    one_text_plain.replace(`"position":0`, `"position":8`),
    one_text_plain.replace(`"progression":"canon",`, ""),
    one_text_with_song.replace("Am F", "Am"),
    one_text_with_song.replace("Am F", "Am H"),
    one_text_with_song.replace(`"song":"d, g"`, `"song":""`),
    one_text_with_jump.replace("62", "109"),
    one_text_with_jump.replace("down", "sideways"),
  )
  expect read_one_text(nonsense, none) is none and read_one_text(one_text_plain, nonsense) is none
}

expect read_one_text(one_text_plain.replace("[],{canon_place}", "[],null"), none) is none

fn stored_as(parts: [(Str, Str)]) -> Map<Text, Text> {
  Map.of(parts, it => (Text(it.0), Text(it.1)))
}

test "a line's parts are found by their stamps, and a missing part or a ring of them is refused" {
  opened = read_stored(stored_as([
    ("eight-keys.part.41", keyed_first_part),
    ("eight-keys.latest", latest_after_41),
  ]))
  expect opened?.session.recorded.cues.map(cue => cue.wait_ms) == [0, 90, 5]
  expect read_stored(stored_as([
    ("eight-keys.part.42", keyed_first_part),
    (latest_key, latest_after_41),
  ])) is none
  expect read_stored(stored_as([
    ("eight-keys.part.41", one_text_plain),
    (latest_key, latest_after_41),
  ])) is none
}

test "a line that started over doesn't follow the old text that's still there" {
  expect read_one_text(one_text_plain, empty_line())?.session.recorded.cues.size == 0
}

test "a part never takes the key of another in its line" {
  var first = Earlier()
  first.add_part(Session {})
  var clashing = Earlier { texts: first.texts }
  clashing.add_part(Session {})
  expect clashing.texts.size == 2
}
