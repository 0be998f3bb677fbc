import math { tau }
import ./signals { tone }

fn heights_of(samples: [F32]) -> Heights { Peaks.new().ending_with(samples) }

fn decibels(height: F32) -> F64 { 20.0 * F64(height).log10() }

// A full-scale tone that fades in and out, since a sudden start has a peak of its own.
fn faded_tone(hz: F64, phase: F64) -> List<F32> {
  samples = tone(hz, 0.0, 0.0125, 48_000, phase)
  List.filled_by(samples.size, i => {
    fade = min(1.0, F64(min(i, samples.size - i)) / 200.0)
    samples[i] * F32(0.5 - 0.5 * (pi * fade).cos())
  })
}

test "a peak that's hidden between samples is found" {
  heights = heights_of(faded_tone(12_000.0, tau / 8.0))
  expect decibels(heights.sample).is_near(-3.01, 0.01)
  expect decibels(heights.wave).is_near(0.0, 0.02)
}

test "a tone up to 0.44 of the sample rate reads at most 0.15 dB low or 0.03 dB high" {
  hz = each(100.0, 997.0, 6_000.0, 12_000.0, 16_000.0, 19_200.0, 20_000.0, 21_120.0)
  for step in 0..40 {
    expect -0.15 <= decibels(heights_of(faded_tone(hz, tau * F64(step) / 80.0)).wave) <= 0.03
  }
}

test "a peak between the first two samples or the last two is found" {
  pair = List.filled(2, F32(0.5))
  gap = List.filled(each(0, 1, 31, 62, 63, 64, 200), F32(0))
  expect decibels(heights_of(pair + gap).wave).is_near(-3.94, 0.02)
  expect decibels(heights_of(gap + pair).wave).is_near(-3.94, 0.02)
}

// Works out every point, one at a time.
fn plain_heights(samples: [F32]) -> Heights {
  quiet = List.filled(31, F32(0))
  padded = quiet + samples + quiet
  sample = samples.map(value => value.abs()).max() else 0.0
  var wave = sample
  for start in 0..=padded.size - 32 {
    for filter in filters {
      var point = F32(0)
      for tap, weight in filter { point += weight * padded[start + tap] }
      wave = max(wave, point.abs())
    }
  }

  Heights { sample, wave }
}

test "the vector code agrees with a plain loop, wherever the samples are cut" (
  values: List<i16>,
  cut: u8,
) {
  samples = List.filled_by(
    5 * values.size,
    i => F32(values[i % values.size]) / F32(32_768 + 1_000 * (i % 7)),
  )
  at = min(Int(cut), samples.size)
  var peaks = Peaks.new()
  peaks.add(samples[..at])
  expect peaks.ending_with(samples[at..]) == plain_heights(samples)
}
