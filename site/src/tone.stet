// Works out the sound of a struck piano string, and of a room, a sample at a time.
import math { pi, tau }
import random
import ./notes { Note }

pub const sample_rate = 44100
const length = 4 * sample_rate

const most_partials = 24
const highest_hertz = 9000.0
const inaudible = 0.0003

// The hammer hits about an eighth of the way along the string, which weakens every eighth partial.
const strike_point = 0.12

pub fn hertz(note: Note) -> F64 { 440.0 * (F64(note - 69) / 12.0).exp2() }

pub fn string(note: Note) -> List<F32> {
  var wave = List.filled(length, 0.0)
  for number in 1..=most_partials {
    frequency = partial_hertz(note, F64(number))
    if frequency > highest_hertz { break }
    strength = partial_strength(frequency, F64(number))

    // A note has a bright sound that dies quickly, and a quiet one that lingers. They're slightly
    // out of tune with each other, as a real note's strings are, so they shimmer.
    add_ring(edit wave, frequency * 1.0005, strength * 0.65, 1.5 + frequency / 300.0)
    add_ring(edit wave, frequency * 0.9997, strength * 0.35, 0.4 + frequency / 1100.0)
  }

  add_knock(edit wave, note)
  finished(wave)
}

// A stiff string's partials are sharper than whole multiples, and more so in the treble.
fn partial_hertz(note: Note, number: F64) -> F64 {
  stiffness = max(0.0001, 0.00035 * (F64(note - 60) / 9.0).exp2())
  hertz(note) * number * ((1.0 + stiffness * number * number) / (1.0 + stiffness)).sqrt()
}

// Felt softens the highest partials, and a soundboard is too small to carry the lowest.
fn partial_strength(frequency: F64, number: F64) -> F64 {
  felt = 1.0 / (1.0 + (frequency / 2800.0).powi(2))
  soundboard = frequency / (frequency + 120.0)
  (pi * number * strike_point).sin() / number.pow(1.5) * felt * soundboard
}

// Adds a sine wave that fades by a factor of e, `decay` times a second. Each sample follows from
// the two before it, which is far quicker than calling sin.
fn add_ring(edit wave: [F64], frequency: F64, strength: F64, decay: F64) {
  turn = tau * frequency / F64(sample_rate)
  fade = (-decay / F64(sample_rate)).exp()
  (push, drag) = (2.0 * fade * turn.cos(), fade * fade)
  seconds = (strength.abs() / inaudible).ln() / decay
  var sample = 0.0, following = strength * fade * turn.sin()
  for i in 0..(seconds * F64(sample_rate)).to_int_clamped(0, wave.size) {
    wave[i] += sample
    sample = replace(edit following, push * following - drag * sample)
  }
}

// The hammer's thud is a short burst of muffled noise.
fn add_knock(edit wave: [F64], note: Note) {
  require wave.size == length

  var noise = random.new(note), muffled = 0.0
  for i in 0..sample_rate / 12 {
    muffled += 0.08 * (noise.float() - 0.5 - muffled)
    wave[i] += 0.5 * muffled * (-70.0 * F64(i) / F64(sample_rate)).exp()
  }
}

// Gives every note the same peak, and eases it in and out so that it doesn't click.
fn finished(wave: [F64]) -> List<F32> {
  var peak = inaudible
  for sample in wave { peak = max(peak, sample.abs()) }

  List.filled_by(wave.size, i => {
    ease = min(1.0, min(F64(i) / 90.0, F64(wave.size - i) / F64(sample_rate)))
    F32(wave[i] * ease / peak)
  })
}

// What one ear hears of a clap in a hall. It's noise that gets quieter and duller.
pub fn echo(ear: Int, rate: Size) -> List<F32> {
  var noise = random.new(ear), muffled = 0.0
  var wave = List<F32>()
  for i in 0..2 * rate {
    seconds = F64(i) / F64(rate)
    muffled += (0.5 - 0.2 * seconds) * (noise.float() - 0.5 - muffled)
    wave.push(F32(muffled * min(1.0, seconds * 40.0) * (-3.2 * seconds).exp()))
  }

  wave
}
