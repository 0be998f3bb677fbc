// Synthesized audio for the tests. A level is in dB, where 0 is a sine that reaches full scale.

import math { tau }
import random
import ./weighting { SampleRate, Weighting }

pub fn amplitude(level: F64) -> F64 { F64(10).pow(level / 20.0) }

pub fn frames(seconds: F64, rate: Int) -> Int {
  (seconds * F64(rate)).round().to_int() else panic("a test's audio has a finite length")
}

pub fn tone(hz: F64, level: F64, seconds: F64, rate: Int, phase: F64 = 0.0) -> List<F32> {
  height = amplitude(level)
  List.filled_by(
    frames(seconds, rate),
    i => F32(height * (tau * hz * F64(i) / F64(rate) + phase).sin()),
  )
}

pub fn silence(seconds: F64, rate: Int) -> List<F32> { List.filled(frames(seconds, rate), F32(0)) }

// White noise, whose samples reach up to `level`.
pub fn noise(level: F64, seconds: F64, rate: Int, seed: u64 = 1) -> List<F32> {
  var rng = random.new(seed)
  height = amplitude(level)
  List.filled_by(frames(seconds, rate), _ => F32(height * (2.0 * rng.float() - 1.0)))
}

// A buzzing voice at 140 Hz, in four syllables a second whose strength varies.
pub fn voice(level: F64, seconds: F64, rate: Int) -> List<F32> {
  height = amplitude(level)
  List.filled_by(frames(seconds, rate), i => {
    time = F64(i) / F64(rate)
    strength = (tau * 2.0 * time).sin().abs() * (0.7 + 0.3 * (tau * 0.3 * time).sin())
    F32(height * strength * (2.0 * (140.0 * time).floor_mod(1.0) - 1.0))
  })
}

pub fn interleave(channels: [List<F32>]) -> List<F32> {
  List.filled_by(
    channels.size * channels[0].size,
    i => channels[i % channels.size][i / channels.size],
  )
}

// Returns the power that's heard in each 100 ms of one channel.
pub fn step_powers(samples: [F32], rate: SampleRate) -> List<F64> {
  var weighting = Weighting.new(rate), powers = List<F64>()
  for step in samples.chunks(rate / 10) { powers.push(weighting.power(step)) }
  powers
}

pub fn is_about(level: F64?, expected: F64, tolerance: F64) -> Bool {
  level is some(found) and found.is_near(expected, tolerance)
}
