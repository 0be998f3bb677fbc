// Finds a channel's highest sample, and the highest point of the wave that its samples stand for.

must only panic explicitly

import math { pi }

const oversampling = 8

// A point between two samples is worked out from the 16 on each side, by a sinc under a Kaiser
// window. These give a flat response up to 0.44 of the sample rate.
const taps = 32
const kaiser_beta = 5.5
const history = taps - 1

// How many samples are interpolated side by side.
const lanes = 64

// A sample under this, which is -400 dB, is interpolated as 0. A reverb's tail can linger among the
// subnormal numbers, and multiplying those takes some sixty times as long.
const negligible: F32 = 1e-20

// There's one filter for each point between two samples.
const filters: List<[F32; taps]> =
  List.filled_by(oversampling - 1, i => filter_for(F64(i + 1) / F64(oversampling)))

fn filter_for(fraction: F64) -> [F32; taps] {
  var filter = [F32(0); taps]
  for tap in 0..taps {
    distance = F64(taps / 2 - 1 - tap) + fraction
    sinc = (pi * distance).sin() / (pi * distance)
    filter[tap] = F32(sinc * kaiser(distance / F64(taps / 2)))
  }

  filter
}

// `position` runs from -1 to 1 across the window.
fn kaiser(position: F64) -> F64 {
  bessel_i0(kaiser_beta * (1.0 - position * position).sqrt()) / bessel_i0(kaiser_beta)
}

fn bessel_i0(x: F64) -> F64 {
  var sum = 1.0, term = 1.0
  for k in 1..25 {
    term *= x * x / F64(4 * k * k)
    sum += term
  }

  sum
}

// Two heights, where full scale is 1. `wave` includes the samples themselves.
pub data Heights { sample: F32 = 0.0, wave: F32 = 0.0 }

pub fn Heights.highest(self, other: Heights) -> Heights {
  Heights { sample: max(@sample, other.sample), wave: max(@wave, other.wave) }
}

// The audio is taken to have silence before it.
pub type Peaks { recent: [F32; history] = [0.0; history], found: Heights = Heights {} }

pub fn Peaks.new() -> Peaks { Peaks {} }

pub simd fn Peaks.add(edit self, samples: [F32]) {
  var row = [F32(0); history + lanes]
  var highest_sample = [F32(0); lanes], highest_between = [F32(0); lanes]

  for chunk in samples.chunks(lanes) {
    row[..history].copy_from(@recent)
    for k, sample in chunk {
      highest_sample[k] = max(highest_sample[k], sample.abs())
      row[history + k] = if sample.abs() < negligible { 0.0 } else { sample }
    }

    @recent.copy_from(row[chunk.size..chunk.size + history])

    // The lanes that a short chunk doesn't fill have stale samples, and mustn't count.
    var mask = [F32(0); lanes]
    mask[..chunk.size].fill(1.0)

    for filter in filters {
      var point = [F32(0); lanes]
      for tap in 0..taps {
        for k in 0..lanes { point[k] += filter[tap] * row[tap + k] }
      }

      for k in 0..lanes {
        highest_between[k] = max(highest_between[k], mask[k] * point[k].abs())
      }
    }
  }

  for k in 0..lanes {
    @found.sample = max(@found.sample, highest_sample[k])
    @found.wave = max(@found.wave, max(highest_sample[k], highest_between[k]))
  }
}

// Returns the peaks that the channel has if it ends after `last_samples`.
pub fn Peaks.ending_with(self, last_samples: [F32]) -> Heights {
  var peaks = copy self
  peaks.add(last_samples)

  // The filters lag behind the samples, so silence has to push the last ones through.
  peaks.add([F32(0); history])
  peaks.found
}
