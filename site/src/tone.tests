// How much of one frequency there is in the first two seconds. A shorter stretch, or one that
// began abruptly, would blur bass notes together, since they're only 3 Hz apart.
fn strength_at(wave: [F32], frequency: F64) -> F64 {
  var along = 0.0, across = 0.0
  for i in 0..88200 {
    angle = tau * frequency * F64(i) / 44100.0
    sample = F64(wave[i]) * (pi * F64(i) / 88200.0).sin()
    along += sample * angle.cos()
    across += sample * angle.sin()
  }

  along.hypot(across)
}

fn peak_of(wave: [F32]) -> F64 { wave.map(sample => F64(sample).abs()).max() else 0.0 }

test "a string sounds at its own pitch, and not at its neighbors'" {
  (note, frequency) = each((33, 55.0), (60, 261.63), (69, 440.0), (108, 4186.01))
  wave = string(note)
  expect strength_at(wave, frequency) > 5.0 * strength_at(wave, frequency * 1.0595)
  expect strength_at(wave, frequency) > 5.0 * strength_at(wave, frequency / 1.0595)
}

test "a string starts at once, dies away, and neither clips nor clicks" {
  wave = string(each(21, 60, 108))
  expect 0.7 < peak_of(wave[..2205]) and peak_of(wave) <= 1.0
  expect peak_of(wave[88200..]) < 0.25
  expect wave[0] == 0.0 and peak_of(wave[wave.size - 100..]) < 0.001
}

test "the hall's echo dies away, and differs between the ears" {
  left = echo(0, 8000)
  expect peak_of(left[15000..]) < peak_of(left) / 100.0
  expect left != echo(1, 8000)
}
