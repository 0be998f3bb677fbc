// Synthesized audio for the tests. A level is in dB, where 0 is a sine that reaches full scale.

import math { tau }
import random
import ./weighting { SampleRate, Step, Weighting }

pub fn amplitude(level: F64) -> F64 { F64(10).pow(level / 20.0) }

pub fn frames(seconds: F64, rate: Int) -> Int {
  (seconds * F64(rate)).round().to_int() else panic("a test's audio has a finite length")
}

pub fn tone(hz: F64, level: F64, seconds: F64, rate: Int, phase: F64 = 0.0) -> List<F32> {
  height = amplitude(level)
  List.filled_by(
    frames(seconds, rate),
    i => F32(height * (tau * hz * F64(i) / F64(rate) + phase).sin()),
  )
}

pub fn silence(seconds: F64, rate: Int) -> List<F32> { List.filled(frames(seconds, rate), F32(0)) }

// White noise, whose samples reach up to `level`.
pub fn noise(level: F64, seconds: F64, rate: Int, seed: u64 = 1) -> List<F32> {
  var rng = random.new(seed)
  height = amplitude(level)
  List.filled_by(frames(seconds, rate), _ => F32(height * (2.0 * rng.float() - 1.0)))
}

// A buzzing voice at 140 Hz, in four syllables a second whose strength varies.
pub fn voice(level: F64, seconds: F64, rate: Int) -> List<F32> {
  height = amplitude(level)
  List.filled_by(frames(seconds, rate), i => {
    time = F64(i) / F64(rate)
    strength = (tau * 2.0 * time).sin().abs() * (0.7 + 0.3 * (tau * 0.3 * time).sin())
    F32(height * strength * (2.0 * (140.0 * time).floor_mod(1.0) - 1.0))
  })
}

// `syllable` is the average length of one, in seconds. `hiss` is the share that have no pitch.
pub table Talker | pitch: F64 | syllable: F64 | hiss: F64 {
  slow_and_deep  | 95.0       | 0.33          | 0.1
  ordinary       | 130.0      | 0.22          | 0.2
  quick_and_high | 220.0      | 0.16          | 0.2
  whispering     | 180.0      | 0.22          | 1.0
}

// Uneven talk, in phrases of 3 to 14 syllables with a breath after each. Every syllable has its own
// length, pitch and stress.
pub fn uneven_talk(talker: Talker, seconds: F64, rate: Int, seed: u64) -> List<F32> {
  var rng = random.new(seed), samples = List<F32>()
  while samples.size < frames(seconds, rate) {
    for _ in 0..3 + rng.below(12) {
      size = frames(talker.syllable * (0.5 + rng.float()), rate)
      cycles_per_frame = talker.pitch * (0.8 + 0.4 * rng.float()) / F64(rate)
      height = amplitude(-10.0 * rng.float())
      is_hiss = rng.float() < talker.hiss
      for i in 0..size {
        wave = if is_hiss { rng.float() } else { (cycles_per_frame * F64(i)).floor_mod(1.0) }
        through = F64(i) / F64(size)
        samples.push(F32(height * 4.0 * through * (1.0 - through) * (2.0 * wave - 1.0)))
      }
    }

    samples.extend(silence(0.15 + 0.5 * rng.float(), rate))
  }

  samples[..frames(seconds, rate)]
}

pub type Background = ventilation | rumble | traffic | fridge | clock | sparse_clicks

// What a pause may have in it, besides white noise and hum.
pub fn background_of(kind: Background, seconds: F64, rate: Int, seed: u64) -> List<F32> {
  var rng = random.new(seed), samples = List<F32>()
  var dull = 0.0, deep = 0.0, deeper = 0.0
  for i in 0..frames(seconds, rate) {
    time = F64(i) / F64(rate)
    white = 2.0 * rng.float() - 1.0
    dull += (white - dull) * tau * 200.0 / F64(rate)
    deep += (white - deep) * tau * 30.0 / F64(rate)
    deeper += (deep - deeper) * tau * 30.0 / F64(rate)
    sample = match kind {
      :ventilation => dull
      :rumble => deeper
      :traffic => dull * amplitude(5.0 * (tau * time / 7.0).sin())
      :fridge => 0.3 * dull
        + if time.floor_mod(10.0) < 6.0 { 0.2 * (tau * 100.0 * time).sin() } else { 0.0 }
      :clock => 0.1 * dull + if i % rate < rate / 200 { white } else { 0.0 }
      :sparse_clicks => 0.1 * dull + if rng.below(2 * rate) == 0 { 1.0 } else { 0.0 }
    }

    samples.push(F32(sample))
  }

  samples
}

pub fn overlaid(a: [F32], b: [F32]) -> List<F32> { List.filled_by(a.size, i => a[i] + b[i]) }

pub fn interleave(channels: [List<F32>]) -> List<F32> {
  List.filled_by(
    channels.size * channels[0].size,
    i => channels[i % channels.size][i / channels.size],
  )
}

// Returns what's heard in each whole 100 ms of one channel.
pub fn steps_of(samples: [F32], rate: SampleRate) -> List<Step> {
  var weighting = Weighting.new(rate), steps = List<Step>()
  for step in samples.chunks(rate / 10) {
    if step.size == rate / 10 { steps.push(weighting.hear(step)) }
  }

  steps
}

pub fn is_about(level: F64?, expected: F64, tolerance: F64) -> Bool {
  level is some(found) and found.is_near(expected, tolerance)
}
