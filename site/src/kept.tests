import ./left_hand { Style }
import ./performance { Pace }
import ./progressions { Progression }

type Step =
  | press(Finger, Pad)
  | lift(Finger)
  | lift_left_hand
  | choose(Progression)
  | set_pace(Pace)
  | set_style(Style)
  | skip
  | pause
  | catch_up

test "any line reads back as it was, wherever its parts divide" (steps: List<(u16, Step)>) {
  var progress = Performance(), recorded = Recording(), earlier = Earlier(), now_ms = 0
  earlier.catch_up(progress, recorded)
  for (wait_ms, step) in steps {
    now_ms += wait_ms
    match step {
      :press(finger, pad) => {
        stroke = progress.press(pad)
        recorded.add(now_ms, :press(finger, stroke, copy progress))
      }
      :lift(finger) => recorded.add(now_ms, :lift(finger))
      :lift_left_hand => recorded.lift_left_hand(now_ms)
      :choose(progression) => progress.choose(progression)
      :set_pace(pace) => progress.set_pace(pace)
      :set_style(style) => progress.set_style(style)
      :skip => progress.skip_to_next_chord()
      :pause => progress.pause()
      :catch_up => earlier.catch_up(progress, recorded)
    }
  }

  opened = read(earlier.text, earlier.latest(progress, recorded))
  progress.pause()
  resumed = Recording.resumed(recorded.cues, recorded.left_lifted_ms())
  expect opened == Opened { earlier, progress, recorded: resumed }
  before = copy earlier
  earlier.catch_up(progress, recorded)
  expect earlier.is_same_as(earlier.text) and not earlier.is_same_as(before.text)
}

// Players' browsers hold texts like these, so every later version has to read them.
const canon = `{"progression":"canon","pace":"every_four","style":"off","position":0,"count":1}`

const first_part =
  `{"entries":[{"p":[0,"KeyA",0,62,[],[],` + canon + `]}],"place":` + canon + `,"stamp":41}` + "\n"

const second_part = `{"entries":[{"l":[90,"KeyA"]},{"b":5}],"place":` + canon + `,"stamp":41}`

test "a latest part only follows the earlier ones that it was written for" {
  waits = read(first_part, second_part)?.recorded.cues.map(cue => cue.wait_ms)
  expect waits == [0, 90, 5] and read(first_part, none)?.progress.last?.note == 62
  expect read(first_part, second_part.replace("41", "42")) == read(first_part, none)
}

test "nonsense in either text is refused" {
  nonsense = each(
    "",
    "null",
    "\{}",
    "[]",
    "la la la",
    first_part[..60],
    first_part.replace("62", "109"),
    first_part.replace("[0,", "[30001,"),
    first_part.replace(`"position":0`, `"position":8`),
  )
  expect read(nonsense, none) is none and read(first_part, nonsense) is none
}

expect read(first_part.replace("[],{canon}", "[],null"), none) is none
