test "a run is counted until the hand turns round or stays put" {
  third = Gesture {}.followed_by(0, 1).followed_by(1, 2).followed_by(2, 5)
  expect third == Gesture { pads: 3, run: 3 }
  expect third.followed_by(5, 4) == Gesture { pads: -1, run: 1 }
  expect third.followed_by(5, 5).followed_by(5, 6) == Gesture { pads: 1, run: 1 }
}

test "the third step of a run reaches further" {
  expect Gesture { pads: 1, run: 2 }.reach(70) == 2
  expect Gesture { pads: 1, run: 3 }.reach(70) == 3
}

test "a leap shrinks toward a near end, and grows away from it" {
  (up, down) = (Gesture { pads: 6, run: 1 }, Gesture { pads: -6, run: 1 })
  expect (up.reach(70), down.reach(70)) == (12, 12)
  expect (up.reach(90), down.reach(90)) == (8, 13)
  expect (up.reach(39), down.reach(39)) == (14, 6)
  expect (up.room(97), down.room(97)) == (11, 76)
}

test "a bigger move never asks for less" (from: Note) {
  sign = each(1, -1)
  for size in 1..7 {
    smaller = Gesture { pads: sign * size, run: 1 }
    bigger = Gesture { pads: sign * (size + 1), run: 1 }
    expect 1 <= smaller.reach(from) <= bigger.reach(from)
  }
}
