import ./fixtures { reading_with, station }
import ./loudness { Meter, Speaker }
import ./signals { amplitude, is_about, noise, silence, tone, voice }

test "an item with room is taken to the target" {
  expect suggest_gain(reading_with(-30.0, -12.0), station)
    == Suggestion { gain: 7.0, outcome: :on_target }
  expect suggest_gain(reading_with(-9.0, 1.5), station)
    == Suggestion { gain: -14.0, outcome: :on_target }
}

test "the ceiling holds a quiet item back, and may even turn it down" {
  (peak, gain) = each((-4.0, 2.99), (1.0, -2.01))
  suggestion = suggest_gain(reading_with(-30.0, peak), station)
  expect suggestion.gain.is_near(gain, 1e-9)
  expect suggestion.outcome is :short_of_target(shortfall) and shortfall.is_near(7.0 - gain, 1e-9)
}

test "an item with no loudness is only ever turned down" {
  untouched = Suggestion { gain: 0.0, outcome: :unmeasured }
  expect suggest_gain(reading_with(none, none), station) == untouched
  expect suggest_gain(reading_with(none, -80.0), station) == untouched
  expect suggest_gain(reading_with(none, 0.0), station)
    == Suggestion { gain: -1.01, outcome: :unmeasured }
}

fn is_too_quiet(suggestion: Suggestion, gain: F64, shortfall: F64) -> Bool {
  suggestion.gain.is_near(gain, 1e-9)
    and suggestion.outcome is :too_quiet(by)
    and by.is_near(shortfall, 0.01)
}

test "an item at exactly -50 dB is turned up, and one under that is too quiet" {
  expect suggest_gain(reading_with(-50.0, -35.0), station)
    == Suggestion { gain: 27.0, outcome: :on_target }
  expect is_too_quiet(suggest_gain(reading_with(-50.1, -35.0), station), 0.0, 27.1)
}

test "an item that's too quiet is still turned down if its peak needs that" {
  expect is_too_quiet(suggest_gain(reading_with(-55.0, 0.0), station), -1.01, 33.01)
}

test "an item under -50 dB isn't too quiet if it's at or over the target" {
  faint = reading_with(-55.0, -40.0)
  expect suggest_gain(faint, Goal { ..station, target: -60.0 })
    == Suggestion { gain: -5.0, outcome: :on_target }
  expect suggest_gain(faint, Goal { ..station, target: -55.0 })
    == Suggestion { gain: 0.0, outcome: :on_target }
  expect is_too_quiet(suggest_gain(faint, Goal { ..station, target: -54.0 }), 0.0, 1.0)

  // It's the ceiling that takes this one under the target.
  clicked = suggest_gain(reading_with(-55.0, 0.0), Goal { ..station, target: -55.0 })
  expect clicked.gain == -1.01
  expect clicked.outcome is :short_of_target(shortfall) and shortfall.is_near(1.01, 1e-9)
}

test "bad settings and impossible readings are refused" {
  good = reading_with(-30.0, -12.0)
  bad_setting = each(F64.nan(), 23.0, 0.01, -70.01)
  expect suggest_gain(good, Goal { ..station, target: bad_setting }) fails :target
  expect suggest_gain(good, Goal { ..station, ceiling: bad_setting }) fails :ceiling

  bad_level = each(F64.nan(), -F64.infinity(), 1001.0)
  expect suggest_gain(reading_with(bad_level, -12.0), station) fails :reading
  expect suggest_gain(reading_with(-30.0, bad_level), station) fails :reading
  expect suggest_gain(reading_with(-30.0, none), station) fails :reading
}

// Every channel gets the same samples.
fn measure(samples: [F32], layout: [Speaker] = [:mono]) -> Reading {
  var meter = Meter.new(8_000, layout.map(speaker => u8(Int(speaker))))
  for sample in samples { meter.add(List.filled(layout.size, sample)) }
  meter.reading()
}

test "a minute of a dead input's offset or hum isn't turned up" {
  (samples, loudness) =
    each((List.filled(60 * 8_000, F32(0.01)), -63.15), (tone(50.0, -50.525, 60.0, 8_000), -55.0))
  reading = measure(samples)
  expect is_about(reading.loudness, loudness, 0.01)
  expect is_too_quiet(suggest_gain(reading, station), 0.0, station.target - loudness)
}

test "a minute of digital silence is unmeasured, and not too quiet" {
  expect suggest_gain(measure(silence(60.0, 8_000)), station)
    == Suggestion { gain: 0.0, outcome: :unmeasured }
}

test "the faintest and the loudest audio get a suggestion" {
  height = each(F32.from_bits(1), F32(1000))
  samples = List.filled_by(4_000, i => if i % 2 == 0 { height } else { -height })
  expect suggest_gain(measure(samples), station) succeeds
}

test "the loudest audio in the widest layout gets a suggestion" {
  samples = List.filled_by(3_200, i => F32(if i % 2 == 0 { 1000 } else { -1000 }))
  reading = measure(samples, List.filled(64, Speaker.mono))

  // That's 60 dB, 21.1 dB for 128 speakers and 3.4 dB for the treble.
  expect is_about(reading.loudness, 84.5, 0.1)
  expect suggest_gain(reading, station).outcome is :on_target
}

type Layout = List<Speaker> where 1 <= it.size <= 4

// These are the bits of every float from 0 to 1000.
type HeightBits = u32 where it <= 0x447a_0000

test "a meter's own reading always gets a suggestion" (
  layout: Layout,
  pattern: List<(HeightBits, Bool)>,
  repeats: u8,
  has_pause: Bool,
) {
  once = pattern.map(((bits, is_up)) => F32.from_bits(bits) * if is_up { 1.0 } else { -1.0 })
  samples = List.filled(repeats, once).flat_map(each => each)
    + silence(if has_pause { 0.4 } else { 0.0 }, 8_000)
  expect suggest_gain(measure(samples, layout), station) succeeds
}

type Sound = speech | hiss | hidden_peaks | click
type Setting = Int where -40 <= it <= 0

test "measured again after its gain, an item is where it was said to be" (
  sound: Sound,
  level: Setting,
  target: Setting,
  ceiling: Setting,
) {
  samples = match sound {
    :speech => voice(F64(level), 0.75, 8_000)
    :hiss => noise(F64(level), 0.75, 8_000)
    :hidden_peaks => tone(2_000.0, F64(level), 0.75, 8_000, phase: 0.785)
    :click => tone(1_000.0, F64(level) - 20.0, 0.75, 8_000) + [F32(1)]
  }

  goal = Goal { target: F64(target), ceiling: F64(ceiling) / 4.0 }
  suggestion = suggest_gain(measure(samples), goal)
  factor = F32(amplitude(suggestion.gain))
  after = measure(samples.map(sample => sample * factor))

  shortfall = if suggestion.outcome is :short_of_target(by) | :too_quiet(by) { by } else { 0.0 }
  expect after.peak is some(peak) and peak <= goal.ceiling
  expect is_about(after.loudness, goal.target - shortfall, 0.001)
}
