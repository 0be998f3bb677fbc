// Finds a channel's highest sample, and the highest point of the wave that its samples stand for.

must not panic

import math { pi }

const oversampling = 8

// A point between two samples is worked out from the 16 on each side, by a sinc under a Kaiser
// window. These give a flat response up to 0.44 of the sample rate.
const taps = 32
const kaiser_beta = 5.5
const history = taps - 1

// So a point isn't found until this many samples after it have been added.
const lag = taps / 2

// How many samples are interpolated side by side.
const lanes = 64

// A sample under this, which is -400 dB, is interpolated as 0. A reverb's tail can linger among the
// subnormal numbers, and multiplying those takes some sixty times as long.
const negligible: F32 = 1e-20

// There's one filter for each point between two samples.
const filters: List<[F32; taps]> =
  List.filled_by(oversampling - 1, i => filter_for(F64(i + 1) / F64(oversampling)))

fn filter_for(fraction: F64) -> [F32; taps] {
  var filter = [F32(0); taps]
  for tap in 0..taps {
    distance = F64(taps / 2 - 1 - tap) + fraction
    sinc = (pi * distance).sin() / (pi * distance)
    filter[tap] = F32(sinc * kaiser(distance / F64(taps / 2)))
  }

  filter
}

// `position` runs from -1 to 1 across the window.
fn kaiser(position: F64) -> F64 {
  bessel_i0(kaiser_beta * (1.0 - position * position).sqrt()) / bessel_i0(kaiser_beta)
}

fn bessel_i0(x: F64) -> F64 {
  var sum = 1.0, term = 1.0
  for k in 1..25 {
    term *= x * x / F64(4 * k * k)
    sum += term
  }

  sum
}

// Two heights, where full scale is 1. `wave` includes the samples themselves.
pub data Heights { sample: F32 = 0.0, wave: F32 = 0.0 }

pub fn Heights.highest(self, other: Heights) -> Heights {
  Heights { sample: max(@sample, other.sample), wave: max(@wave, other.wave) }
}

// The audio is taken to have silence before it.
pub type Peaks { recent: [F32; history] = [0.0; history], pub readonly found: Heights = Heights {} }
  claim are_within(@recent, 1000.0)
  claim 0.0 <= @found.sample <= @found.wave

// Says that no sample is NaN, or further from 0 than `limit`.
pub spec fn are_within(samples: [F32], limit: F32) -> Bool {
  every sample in samples { sample.abs() <= limit }
}

// How far from 0 the furthest sample is.
pub spec fn height_of(samples: [F32]) -> F32 {
  claim if are_within(samples, 1000.0) {
    result >= 0.0
      and are_within(samples, result)
      and (result == 0.0 or any sample in samples { sample.abs() == result })
  }

  last = samples.last() else return 0.0
  max(height_of(samples[..samples.size - 1]), last.abs())
}

pub fn Peaks.new() -> Peaks {
  claim result.found.sample == 0.0

  Peaks {}
}

// Returns the highest of these samples, and of the points between samples that they complete.
pub simd fn Peaks.add(edit self, samples: [F32]) -> F32 {
  proved require are_within(samples, 1000.0)

  claim @found.sample == max(old @found.sample, height_of(samples))
  claim @found.wave == max(old @found.wave, result)
  claim result >= height_of(samples)

  var row = [F32(0); history + lanes]
  var highest_sample = [F32(0); lanes], highest_between = [F32(0); lanes]

  var done: Size = 0
  while done < samples.size {
    invariant done == samples.size or (done < samples.size and done % lanes == 0)
    invariant are_within(@recent, 1000.0) and are_within(row, 1000.0)
    invariant every height in highest_between { height >= 0.0 }
    invariant every height in highest_sample { 0.0 <= height <= height_of(samples) }
    invariant every i in 0..done { samples[i].abs() <= highest_sample[i % lanes] }

    chunk = samples[done..].first_items(lanes)
    row[..history].copy_from(@recent)
    for k, sample in chunk {
      invariant are_within(row, 1000.0)
      invariant every height in highest_sample { 0.0 <= height <= height_of(samples) }
      invariant every i in 0..done + k { samples[i].abs() <= highest_sample[i % lanes] }

      highest_sample[k] = max(highest_sample[k], sample.abs())
      row[history + k] = if sample.abs() < negligible { 0.0 } else { sample }
    }

    done += chunk.size
    @recent.copy_from(row[chunk.size..chunk.size + history])

    // The lanes that a short chunk doesn't fill have stale samples, and mustn't count.
    var mask = [F32(0); lanes]
    mask[..chunk.size].fill(1.0)

    for filter in filters {
      invariant every height in highest_between { height >= 0.0 }

      prove are_within(filter, 1.0)
      var point = [F32(0); lanes]
      for tap in 0..taps {
        invariant every i in 0..lanes { point[i].abs() <= 1024.0 * F32(tap) }

        for k in 0..lanes {
          invariant every i in 0..k { point[i].abs() <= 1024.0 * F32(tap + 1) }
          invariant every i in k..lanes { point[i].abs() <= 1024.0 * F32(tap) }

          proof sum_stays_finite(point[k], filter[tap], row[tap + k], tap)
          point[k] += filter[tap] * row[tap + k]
        }
      }

      for k in 0..lanes {
        invariant every height in highest_between { height >= 0.0 }

        highest_between[k] = max(highest_between[k], mask[k] * point[k].abs())
      }
    }
  }

  var added = Heights {}
  for k in 0..lanes {
    invariant 0.0 <= added.sample <= added.wave and added.sample <= height_of(samples)
    invariant every i in 0..k { highest_sample[i] <= added.sample }

    added.sample = max(added.sample, highest_sample[k])
    added.wave = max(added.wave, max(highest_sample[k], highest_between[k]))
  }

  @found = @found.highest(added)
  added.wave
}

// A point that overflowed could become NaN, and then there'd be no peak.
proof fn sum_stays_finite(sum: F32, weight: F32, sample: F32, tap: Size) {
  require tap < taps, sum.abs() <= 1024.0 * F32(tap), weight.abs() <= 1.0, sample.abs() <= 1000.0

  claim (sum + weight * sample).abs() <= 1024.0 * F32(tap + 1)

  prove (weight * sample).abs() <= 1001.0
}

// Returns the peaks that the channel has if it ends after `last_samples`.
pub fn Peaks.ending_with(self, last_samples: [F32]) -> Heights {
  proved require are_within(last_samples, 1000.0)

  claim result.sample == max(@found.sample, height_of(last_samples))
  claim result.wave >= result.sample and result.wave >= @found.wave

  var peaks = copy self
  _ = peaks.add(last_samples)

  // The filters lag behind the samples, so silence has to push the last ones through.
  _ = peaks.add([F32(0); history])
  peaks.found
}

// Returns the highest peak that's still to be found, if the channel ends after `last_samples`.
pub fn Peaks.still_to_come(self, last_samples: [F32]) -> F32 {
  proved require are_within(last_samples, 1000.0)

  claim result >= height_of(last_samples)

  Peaks { recent: @recent }.ending_with(last_samples).wave
}

// Returns the highest peak within `lag` samples of what's been added that isn't found yet. `next`
// is what follows, and after that there's silence.
pub fn Peaks.at_the_join(self, next: [F32]) -> F32 {
  proved require are_within(next, 1000.0)

  first = next.first_items(lag)
  var padded = [F32(0); lag], peaks = copy self
  padded[..first.size].copy_from(first)
  peaks.add(padded)
}
