import ./signals { silence, tone }

// Returns how much the filter changes a tone, in dB, once it has settled.
fn response(hz: F64, rate: SampleRate) -> F64 {
  var weighting = Weighting.new(rate)
  samples = tone(hz, 0.0, 0.4, rate)
  _ = weighting.hear(samples[..samples.size / 2])
  10.0 * (2.0 * weighting.hear(samples[samples.size / 2..]).power).log10()
}

test "1 kHz keeps its level at every sample rate" {
  rate = each(8_000, 11_025, 44_100, 48_000, 192_000, 768_000)
  expect response(1000.0, rate).is_near(0.0, 0.01)
}

// These come from the analog filters' formulas, and not from the code.
test "bass is discounted and treble is favored" {
  (hz, expected) =
    each((20.0, -13.9), (40.0, -6.2), (100.0, -1.8), (500.0, -0.7), (2000.0, 2.4), (10_000.0, 3.3))
  expect response(hz, each(32_000, 44_100, 96_000)).is_near(expected, 0.1)
}

test "a constant offset isn't heard" {
  var weighting = Weighting.new(8_000)
  _ = weighting.hear(List.filled(8_000, F32(0.5)))
  expect weighting.hear(List.filled(800, F32(0.5))).power < 1e-20
}

test "silence brings the filter fully to rest" {
  var weighting = Weighting.new(8_000)
  _ = weighting.hear(tone(100.0, 0.0, 0.1, 8_000))
  _ = weighting.hear(silence(0.5, 8_000))
  expect weighting.hear(silence(0.1, 8_000)) == Step {}
}

test "a steady tone holds its power, less what the voice's band leaves out" {
  (hz, expected) = each((50.0, -22.3), (100.0, -10.6), (200.0, -2.2), (1000.0, 0.0))
  rate = each(8_000, 11_025, 48_000)
  var weighting = Weighting.new(rate)
  _ = weighting.hear(tone(hz, 0.0, 0.2, rate))
  step = weighting.hear(tone(hz, 0.0, 0.1, rate))
  expect (10.0 * (step.held / step.power).log10()).is_near(expected, 0.1)
}

test "a step holds the power of its second quietest slice, wherever that is" {
  levels: List<F64> = [-10.0, -25.0, -15.0, -20.0, -12.0]
  first = each(0..5)
  samples = (levels[first..] + levels[..first]).flat_map(level => tone(1000.0, level, 0.02, 8_000))
  var weighting = Weighting.new(8_000)
  expect (10.0 * (2.0 * weighting.hear(samples).held).log10()).is_near(-20.0, 0.1)
}
