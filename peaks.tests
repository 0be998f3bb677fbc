import math { tau }
import ./signals { tone }

fn heights_of(samples: [F32]) -> Heights { Peaks.new().ending_with(samples) }

fn decibels(height: F32) -> F64 { 20.0 * F64(height).log10() }

// A full-scale tone that fades in and out, since a sudden start has a peak of its own.
fn faded_tone(hz: F64, phase: F64) -> List<F32> {
  samples = tone(hz, 0.0, 0.0125, 48_000, phase)
  List.filled_by(samples.size, i => {
    fade = min(1.0, F64(min(i, samples.size - i)) / 200.0)
    samples[i] * F32(0.5 - 0.5 * (pi * fade).cos())
  })
}

test "a peak that's hidden between samples is found" {
  heights = heights_of(faded_tone(12_000.0, tau / 8.0))
  expect decibels(heights.sample).is_near(-3.01, 0.01)
  expect decibels(heights.wave).is_near(0.0, 0.02)
}

test "a tone up to 0.44 of the sample rate reads at most 0.15 dB low or 0.03 dB high" {
  hz = each(100.0, 997.0, 6_000.0, 12_000.0, 16_000.0, 19_200.0, 20_000.0, 21_120.0)
  for step in 0..40 {
    expect -0.15 <= decibels(heights_of(faded_tone(hz, tau * F64(step) / 80.0)).wave) <= 0.03
  }
}

test "a peak between the first two samples or the last two is found" {
  pair = List.filled(2, F32(0.5))
  gap = List.filled(each(0, 1, 31, 62, 63, 64, 200), F32(0))
  expect decibels(heights_of(pair + gap).wave).is_near(-3.94, 0.02)
  expect decibels(heights_of(gap + pair).wave).is_near(-3.94, 0.02)
}

// These heights come from README.md's formula for the filter, and not from the code.
test "each of the seven points between two samples has its right height" {
  (other, height) = each((0.35, 1.02271), (0.6, 1.07885), (0.8, 1.15814), (1.0, 1.27015))
  pair: List<F32> = [1.0, F32(other)]
  expect F64(heights_of(each(pair, pair.reversed())).wave).is_near(height, 1e-5)
}

// So does this one, which half of the taps add to.
test "a tone at half the sample rate overshoots where it stops" {
  samples = List.filled_by(40, i => F32(if i % 2 == 0 { 1 } else { -1 }))
  expect F64(heights_of(samples).wave).is_near(1.39665, 1e-5)
}

// Works out every point, one at a time.
fn plain_heights(samples: [F32]) -> Heights {
  quiet = List.filled(31, F32(0))
  padded = quiet + samples + quiet
  sample = samples.map(value => value.abs()).max() else 0.0
  var wave = sample
  for start in 0..=padded.size - 32 {
    for filter in filters {
      var point = F32(0)
      for tap, weight in filter { point += weight * padded[start + tap] }
      wave = max(wave, point.abs())
    }
  }

  Heights { sample, wave }
}

test "the vector code agrees with a plain loop, wherever the samples are cut" (
  values: List<i16>,
  cut: u8,
) {
  samples = List.filled_by(
    5 * values.size,
    i => F32(values[i % values.size]) / F32(32_768 + 1_000 * (i % 7)),
  )
  at = min(Int(cut), samples.size)
  var peaks = Peaks.new()
  _ = peaks.add(samples[..at])
  expect peaks.ending_with(samples[at..]) == plain_heights(samples)
}

test "adding samples returns their own peak, and not an earlier one" {
  var peaks = Peaks.new()
  expect peaks.add([F32(1)] + List.filled(40, F32(0))) == 1.0
  expect decibels(peaks.add([F32(0.5), F32(0.5)] + List.filled(40, F32(0)))).is_near(-3.94, 0.02)
  expect decibels(peaks.still_to_come([0.25, 0.25])).is_near(-9.96, 0.02)
  expect peaks.still_to_come([]) == 0.0
}

test "a peak just before a join is found by the samples before it, or else at the join" {
  early = each(0..40)
  samples = List.filled(99 - early, F32(0)) + [F32(0.5), F32(0.5)] + List.filled(100, F32(0))
  var peaks = Peaks.new()
  found = peaks.add(samples[..100])
  next = samples[100..].first_items(each(1, 16, 100))
  expect decibels(max(found, peaks.at_the_join(next))).is_near(-3.94, 0.02)
}

test "a peak that's over 16 samples after a join isn't found there" {
  expect Peaks.new().at_the_join(List.filled(16, F32(0)) + [F32(1)]) == 0.0
}
