// Synthesized audio for the tests. A level is in dB, where 0 is a sine that reaches full scale.

import math { tau }

pub fn amplitude(level: F64) -> F64 { F64(10).pow(level / 20.0) }

pub fn frames(seconds: F64, rate: Int) -> Int {
  (seconds * F64(rate)).round().to_int() else panic("a test's audio has a finite length")
}

pub fn tone(hz: F64, level: F64, seconds: F64, rate: Int, phase: F64 = 0.0) -> List<F32> {
  height = amplitude(level)
  List.filled_by(
    frames(seconds, rate),
    i => F32(height * (tau * hz * F64(i) / F64(rate) + phase).sin()),
  )
}

pub fn silence(seconds: F64, rate: Int) -> List<F32> { List.filled(frames(seconds, rate), F32(0)) }

pub fn is_about(level: F64?, expected: F64, tolerance: F64) -> Bool {
  level is some(found) and found.is_near(expected, tolerance)
}
