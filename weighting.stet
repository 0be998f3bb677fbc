// The filter that approximates hearing: it discounts deep bass, and favors the treble by 4 dB.

must not panic

import math { tau }

// Much below this range, the treble shelf wouldn't fit under half the sample rate. The top is the
// fastest rate that audio hardware uses, and keeps a wrong number from asking for a huge buffer.
export const min_sample_rate = 8_000
export const max_sample_rate = 768_000
pub type SampleRate = Int where min_sample_rate <= it <= max_sample_rate

const bass_cutoff_hz = 38.0
const shelf_hz = 1500.0
const shelf_db = 4.0

// A tone of this pitch keeps its power, at every sample rate.
const reference_hz = 1000.0

// Syllables are looked for above this pitch, in slices of 20 ms.
const voice_cutoff_hz = 180.0
pub const slices = 5

// A second-order filter section, with its two values of memory.
type Biquad { b0: F64, b1: F64, b2: F64, a1: F64, a2: F64, z1: F64 = 0.0, z2: F64 = 0.0 }

// Makes a digital section from an analog one, by the bilinear transform. `top` and `bottom` hold
// the coefficients of s², s and 1, where s = j at `corner_hz`.
fn Biquad.new(top: [F64; 3], bottom: [F64; 3], corner_hz: F64, rate: SampleRate) -> Biquad {
  k = (tau / 2.0 * corner_hz / F64(rate)).tan()
  b = bilinear(top, k)
  a = bilinear(bottom, k)
  Biquad { b0: b[0] / a[0], b1: b[1] / a[0], b2: b[2] / a[0], a1: a[1] / a[0], a2: a[2] / a[0] }
}

fn bilinear(analog: [F64; 3], k: F64) -> [F64; 3] {
  (square, linear, constant) = (analog[0], analog[1] * k, analog[2] * k * k)
  [square + linear + constant, 2.0 * (constant - square), square - linear + constant]
}

inline fn Biquad.filter(edit self, input: F64) -> F64 {
  output = @b0 * input + @z1
  @z1 = (@b1 * input + @z2) - @a1 * output
  @z2 = @b2 * input - @a2 * output
  output
}

// In silence the memory would decay into subnormal numbers, which processors handle very slowly.
fn Biquad.forget_the_inaudible(edit self) {
  if @z1.abs() + @z2.abs() < 1e-30 { (@z1, @z2) = (0.0, 0.0) }
}

// Returns what the section multiplies a tone's power by. `angle` is in radians per sample.
fn Biquad.power_gain(self, angle: F64) -> F64 {
  squared_magnitude(@b0, @b1, @b2, angle) / squared_magnitude(1.0, @a1, @a2, angle)
}

fn squared_magnitude(c0: F64, c1: F64, c2: F64, angle: F64) -> F64 {
  real = (c0 + c2) * angle.cos() + c1
  imaginary = (c0 - c2) * angle.sin()
  real * real + imaginary * imaginary
}

// What's heard in 100 ms.
pub data Step {
  power: F64 = 0.0,

  // The power over voice_cutoff_hz that all but one of its slices reach. A syllable raises this,
  // but a lone click is too brief to, and most rumble is too deep. Dense crackle does raise it.
  held: F64 = 0.0,
}

pub fn Step.plus(self, other: Step) -> Step {
  Step { power: @power + other.power, held: @held + other.held }
}

pub fn Step.times(self, factor: F64) -> Step {
  Step { power: factor * @power, held: factor * @held }
}

// The filter for one channel.
pub type Weighting { high_pass: Biquad, shelf: Biquad, voice_band: Biquad, calibration: F64 }

pub fn Weighting.new(rate: SampleRate) -> Weighting {
  high_pass = Biquad.new([1.0, 0.0, 0.0], [1.0, 2.0, 1.0], bass_cutoff_hz, rate)

  half_lift = F64(10).pow(shelf_db / 40.0)
  damping = (2.0 * half_lift).sqrt()
  shelf = Biquad.new([half_lift, damping, 1.0], [1.0, damping, half_lift], shelf_hz, rate)

  voice_band = Biquad.new([1.0, 0.0, 0.0], [1.0, F64(2).sqrt(), 1.0], voice_cutoff_hz, rate)

  angle = tau * reference_hz / F64(rate)
  calibration = 1.0 / (high_pass.power_gain(angle) * shelf.power_gain(angle))
  Weighting { high_pass, shelf, voice_band, calibration }
}

// Filters the channel's next 100 ms of samples.
pub fn Weighting.hear(edit self, samples: [F32]) -> Step {
  require samples.size >= slices

  var energy = 0.0, lowest = F64.infinity(), second_lowest = F64.infinity()
  for index in 0..slices {
    slice = samples[index * samples.size / slices..(index + 1) * samples.size / slices]
    var voice_energy = 0.0
    for sample in slice {
      heard = @shelf.filter(@high_pass.filter(F64(sample)))
      voice = @voice_band.filter(heard)
      energy += heard * heard
      voice_energy += voice * voice
    }

    voice_power = voice_energy / F64(slice.size)
    second_lowest = min(second_lowest, max(lowest, voice_power))
    lowest = min(lowest, voice_power)
  }

  @high_pass.forget_the_inaudible()
  @shelf.forget_the_inaudible()
  @voice_band.forget_the_inaudible()
  Step { power: @calibration * energy / F64(samples.size), held: @calibration * second_lowest }
}
